// Proofs that a bump is never inherited, which compare two herds. Nothing calls these.
part of herd

// Two herds that differ in nothing but their bumps and their antlers, worn or shed.
spec fn are_alike_but_for_bumps(herd: Herd, bumped: Herd) -> Bool {
  (herd.seed, herd.year, herd.season) == (bumped.seed, bumped.year, bumped.season)
    and herd.members.size == bumped.members.size
    and every id, member in herd.members {
      twin = bumped.members[id]
      member.name == twin.name
        and member.care == twin.care
        and member.is_home == twin.is_home
        and member.animal.nature == twin.animal.nature
        and member.animal.year == twin.animal.year
    }
}

// Spring brings the very same calves and wanderers, whatever bumps the herd has had.
pub fn bumps_are_not_inherited(take herd: Herd, take bumped: Herd) -> Bool {
  proved require are_alike_but_for_bumps(herd, bumped)
  claim result

  prove spring.profiles(herd.members) == spring.profiles(bumped.members)
  elders = herd.members.size
  herd.begin_spring()
  bumped.begin_spring()
  herd.members[elders..] == bumped.members[elders..]
}

// Nor do its parents' bumps, or anyone's, change what an animal eats and needs or the risk it runs.
pub proof fn only_its_own_bumps_matter(herd: Herd, bumped: Herd, id: Id, week: Week) {
  require are_alike_but_for_bumps(herd, bumped) and id < herd.members.size
  require herd.members[id].animal.bumps == bumped.members[id].animal.bumps
  claim herd.knock_risk(id) == bumped.knock_risk(id)
  claim herd.budget(id, week) == bumped.budget(id, week)
}

// A week does the very same to an animal, whatever bumps the others have had or get in that week.
pub fn its_week_is_its_own(take herd: Herd, take bumped: Herd, id: Id) -> Bool {
  proved require are_alike_but_for_bumps(herd, bumped) and id < herd.members.size
  proved require herd.members[id].animal == bumped.members[id].animal
  claim result

  if herd.season is :summer(week) {
    proof only_its_own_bumps_matter(herd, bumped, id, week)
  }

  herd.pass_week()
  bumped.pass_week()
  herd.members[id].animal == bumped.members[id].animal
}
