// A proof that nothing which came before can tilt a knock to one side. Nothing calls it.
part of herd

// Two herds that share only their seed and their date may differ in every bump, antler and choice.
// If the same animal is knocked in both this week, it's on the same side.
pub fn luck_alone_picks_the_side(take herd: Herd, take other: Herd, id: Id) -> Bool {
  proved require (herd.seed, herd.year, herd.season) == (other.seed, other.year, other.season)
  proved require id < herd.members.size and id < other.members.size
  claim result

  (had, other_had) = (herd.members[id].animal.bumps.size, other.members[id].animal.bumps.size)
  herd.pass_week()
  other.pass_week()
  bump = herd.members[id].animal.bumps.get(had) else return true
  other_bump = other.members[id].animal.bumps.get(other_had) else return true
  bump.side == other_bump.side
}
