// One animal's week of summer: its budget among the rest of the herd, and how it lives through it.
import random { Rng }
import ./care { Member, companion_temper }
import ./grazing { Conditions, Week }
import ./knocks { coin_toss }
import ./minerals { Budget, most_in_a_week }
import ./reindeer { Id }

pub fn is_nursing(members: [Member], year: Int, id: Id) -> Bool {
  members.any(
    member => member.animal.nature.born == year and member.animal.nature.parents?.mother == id
  )
}

// What an animal would eat and need in `week`, with everyone where they are now.
pub fn budget(members: [Member], year: Int, id: Id, week: Week) -> Budget {
  Member { animal, care, .. } = members[id]
  Conditions {
    sex: animal.nature.sex,
    age: animal.age(),
    week,
    pasture: care.pasture,
    lick: care.lick,
    companion: companion_temper(members, id),
    is_nursing: is_nursing(members, year, id),
    on_pasture: members.count(other => other.is_home and other.care.pasture == care.pasture),
    at_lick: members.count(other => other.is_home and other.care.lick == care.lick),
  }.budget()
}

pub fn live_through(edit member: Member, week: Week, budget: Budget, risk: Int, luck: Rng) {
  proved require member.animal.weeks_grown() == week and budget.spare() <= most_in_a_week
  proved require risk == 0 or not member.animal.is_wary()
  claim member.animal.bone() == old member.animal.bone() + budget.spare()
    and member.animal.weeks_grown() == week + 1
  claim member.animal.continues(old member.animal)
    and member.animal.has_grown_evenly(old member.animal)
  claim member.animal.has_grazed(old member.animal, budget, member.care.diet())
  claim member.animal.bumps == old member.animal.bumps
    or (risk > 0 and member.animal.was_knocked(old member.animal, week))
  claim member.animal.bumps == old member.animal.bumps
    or member.animal.bumps.last()?.side == coin_toss(luck)

  knocks.roll_for(edit member.animal, week, risk, member.care.pasture, luck)
  member.animal.graze(budget, member.care.diet())
}

pub spec fn after_week(member: Member, week: Week, budget: Budget, risk: Int, luck: Rng) -> Member {
  var after = member
  live_through(edit after, week, budget, risk, luck)
  after
}
