// Proofs that a forecast comes true, and that it gives no knock away. No code calls these.
part of forecast

// Two herds that differ only in their luck, and so in the knocks to come, have the same forecast.
pub proof fn luck_is_not_foreseen(herd: Herd, other: Herd) {
  require (herd.members, herd.year, herd.season) == (other.members, other.year, other.season)
  claim forecasts(herd) == forecasts(other)
}

// The same animals, with the same care, whatever their antlers and their bumps.
spec fn are_kept_alike(members: [Member], others: [Member]) -> Bool {
  members.size == others.size and every id, member in members {
    twin = others[id]
    (member.care, member.is_home) == (twin.care, twin.is_home)
      and (member.animal.nature, member.animal.year) == (twin.animal.nature, twin.animal.year)
  }
}

spec fn have_the_same_bone(animal: Reindeer, twin: Reindeer) -> Bool {
  (animal.left.branches, animal.right.branches) == (twin.left.branches, twin.right.branches)
    and (animal.left.diary, animal.nature) == (twin.left.diary, twin.nature)
}

// Knocks change nothing that an animal eats or needs.
proof fn eat_alike(members: [Member], others: [Member], year: Int, id: Id, week: Week) {
  require are_kept_alike(members, others) and care.are_in_pairs(members) and id < members.size
  claim weekly.budget(members, year, id, week) == weekly.budget(others, year, id, week)

  Care { pasture, lick, .. } = members[id].care
  prove members.count(it => it.is_home and it.care.pasture == pasture)
    == others.count(it => it.is_home and it.care.pasture == pasture)
  prove members.count(it => it.is_home and it.care.lick == lick)
    == others.count(it => it.is_home and it.care.lick == lick)
}

// The same bone grows the same way on the same minerals, whatever its quirks.
proof fn grow_alike(
  later: Reindeer,
  animal: Reindeer,
  twin_later: Reindeer,
  twin: Reindeer,
  budget: Budget,
  diet: Diet,
) {
  require have_the_same_bone(animal, twin) and later.nature == twin_later.nature
  require later.has_grazed(animal, budget, diet) and twin_later.has_grazed(twin, budget, diet)
  claim have_the_same_bone(later, twin_later)
}

// `later` is `members` once `week` has passed, with the plans followed if a part has begun.
spec fn have_moved_on(later: [Member], members: [Member], week: Week) -> Bool {
  care.are_in_pairs(later) and later.size == members.size and every id, before in members {
    after = later[id]
    (after.animal.nature, after.animal.year) == (before.animal.nature, before.animal.year)
      and after.is_home == before.is_home
      and after.care == match week {
        3 => as_planned(later, id, :high, before.care)
        7 => as_planned(later, id, :late, before.care)
        else => before.care
      }
  }
}

// The same plans take the herd and its forecast to the same places.
proof fn stay_alike(
  later: [Member],
  members: [Member],
  others_later: [Member],
  others: [Member],
  week: Week,
) {
  require are_kept_alike(members, others) and care.are_in_pairs(members)
  require have_moved_on(later, members, week) and have_moved_on(others_later, others, week)
  claim are_kept_alike(later, others_later)

  prove every id in 0..later.size {
    (later[id].care.companion, later[id].care.plan)
        == (others_later[id].care.companion, others_later[id].care.plan)
      and later[id].animal.nature == others_later[id].animal.nature
  }
}

// If only weeks pass, each pair hardens at the weight and the points that were forecast, whatever
// knocks the herd gets.
pub fn comes_true(take herd: Herd, row: Size) -> Bool {
  claim result

  :summer(now) = herd.season else return true
  told = forecasts(herd).get(row) else return true
  (id, year) = (told.id, herd.year)
  spec start = herd.members
  prove herd.is_home(id) and told == foresee(start, year, now, id)

  // The herd and the forecast go through the summer side by side.
  for week in now..summer_weeks {
    invariant herd.year == year and herd.is_home(id) and weeks_before(herd.season) == week
    invariant are_kept_alike(
      herd.members,
      foresee.given(start, year, now, id).after(week - now).members,
    )
    invariant have_the_same_bone(
      herd.members[id].animal,
      foresee.given(start, year, now, id).after(week - now).finished,
    )

    spec real = herd.members
    spec foreseen = foresee.given(start, year, now, id).after(week - now).members
    spec foreseen_later = foresee.given(start, year, now, id).after(week - now + 1).members
    spec twin = foresee.given(start, year, now, id).after(week - now).finished
    spec twin_later = foresee.given(start, year, now, id).after(week - now + 1).finished
    prove foresee.given(start, year, now, id).reaches(week - now + 1)
    prove have_moved_on(foreseen_later, foreseen, week)
    prove twin_later.has_grazed(
      twin,
      weekly.budget(foreseen, year, id, week),
      foreseen[id].care.diet(),
    )
    proof eat_alike(real, foreseen, year, id, week)
    herd.pass_week()
    prove have_moved_on(herd.members, real, week)
    proof grow_alike(
      herd.members[id].animal,
      real[id].animal,
      twin_later,
      twin,
      weekly.budget(real, year, id, week),
      real[id].care.diet(),
    )
    proof stay_alike(herd.members, real, foreseen_later, foreseen, week)
  }

  grown = herd.members[id].animal
  grown.weight() == told.finished.weight() and grown.points() == told.finished.points()
}
