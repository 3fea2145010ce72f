// The animals as their keeper sees them, each with a name, a pasture, a lick, a companion and a
// plan.
import json { Json }
import random { Rng }
import ./antler { Diet }
import ./bumps { Cause, Kind, Side }
import ./grazing { Conditions, Lick, Pasture, Temper, Week }
import ./minerals { Budget, most_in_a_week }
import ./plan { Part, Plan }
import ./reindeer { Id, Reindeer }

pub const longest_name = 16

pub type Name = Text where 1 <= it.char_count() <= longest_name

pub data Care { pasture: Pasture, lick: Lick = :bare, companion: Id? = none, plan: Plan = Plan {} }

// An animal that has gone back to the wild herd stays on the list, since its antlers are still on
// the wall.
pub data Member { name: Name, animal: Reindeer, care: Care, is_home: Bool = true }

// All of a member that the keeper's choices can change.
pub data Standing { name: Name, care: Care, is_home: Bool }

Care is Json
Member is Json

pub fn Member.standing(self) -> Standing {
  Standing { name: @name, care: @care, is_home: @is_home }
}

// Companions have each other, are both at home and graze in the same pasture.
pub fn are_in_pairs(members: [Member]) -> Bool {
  every id, member in members {
    match member.care.companion {
      none => true
      some(other) => member.is_home
        and other != id
        and other < members.size
        and members[other].care.companion == id
        and members[other].care.pasture == member.care.pasture
    }
  }
}

// The same rule, for one animal of a herd that's to stand so.
pub fn is_paired_well(standings: [Standing], id: Id) -> Bool {
  Standing { care, is_home, .. } = standings[id]
  other = care.companion else return true
  theirs = standings.get(other)?.care else return false
  is_home and other != id and theirs.companion == id and theirs.pasture == care.pasture
}

// An animal still has the companion that it had, unless one of the two has left.
pub spec fn keeps_company(members: [Member], id: Id, had: Id?) -> Bool {
  are_both_home =
    had is some(other) and other < members.size and members[id].is_home and members[other].is_home
  members[id].care.companion == (if are_both_home { had } else { none })
}

// An animal takes its companion along.
pub fn move(edit members: List<Member>, id: Id, pasture: Pasture) {
  members[id].care.pasture = pasture
  if members[id].care.companion is some(other) { members[other].care.pasture = pasture }
}

pub fn part(edit members: List<Member>, id: Id) {
  other = members[id].care.companion else return
  members[other].care.companion = none
  members[id].care.companion = none
}

// Each leaves any companion that it had, and `other` walks over to join `id`.
pub fn pair(edit members: List<Member>, id: Id, other: Id) {
  part(edit members, id)
  part(edit members, other)
  members[id].care.companion = other
  members[other].care.companion = id
  members[other].care.pasture = members[id].care.pasture
}

pub fn send_off(edit members: List<Member>, id: Id) {
  part(edit members, id)
  members[id].is_home = false
}

// The companion whose planned pasture wins over a different one of this animal's. That's the elder,
// or at the same age the one that's listed first.
pub fn overruled_by(members: [Member], id: Id, part: Part) -> Id? {
  // An animal is marked just when it won't get the pasture that's planned for it.
  spec wish = members[id].care.plan.entry(part).pasture
  spec is_lost = wish is not none and planned_pasture(members, id, part) != wish
  claim result == (if is_lost { members[id].care.companion } else { none })

  other = try members[id].care.companion
  own = try members[id].care.plan.entry(part).pasture
  theirs = try members[other].care.plan.entry(part).pasture
  is_junior = (members[other].animal.nature.born, other) < (members[id].animal.nature.born, id)
  if own != theirs and is_junior { other } else { none }
}

// The pasture that the plans give an animal. Two companions go by the elder's plan, or at the same
// age by that of the one listed first, and by the other's if that's blank.
pub spec fn planned_pasture(members: [Member], id: Id, part: Part) -> Pasture? {
  other = members[id].care.companion else id
  (born, other_born) = (members[id].animal.nature.born, members[other].animal.nature.born)
  is_senior = born < other_born or (born == other_born and id < other)
  (senior, junior) = if is_senior { (id, other) } else { (other, id) }
  first = members[senior].care.plan.entry(part).pasture
  if first is none { members[junior].care.plan.entry(part).pasture } else { first }
}

// What the plans for `part` make of the care that an animal `had`. A blank changes nothing, and nor
// does the plan of an animal that has left.
pub spec fn as_planned(members: [Member], id: Id, part: Part, had: Care) -> Care {
  if not members[id].is_home { return had }
  Care {
    ..had,
    pasture: planned_pasture(members, id, part) else had.pasture,
    lick: had.plan.entry(part).lick else had.lick,
  }
}

// Makes the choices that are planned for a part of the summer, just as the keeper would by hand.
pub fn follow_plans(edit members: List<Member>, part: Part) {
  proved require are_in_pairs(members)
  claim are_in_pairs(members) and members.size == old members.size
  claim every id, before in old members {
    members[id] == Member { ..before, care: as_planned(members, id, part, before.care) }
  }

  // So with blank plans, the herd is just as it would be if there were no such thing.
  claim if old members.all(member => member.care.plan == Plan {}) { members == old members }

  for id in 0..members.size {
    invariant are_in_pairs(members)

    // Those before `id` have their licks, and each animal is where it was or where it's planned.
    invariant every at, before in old members {
      planned = as_planned(old members, at, part, before.care)
      pasture = members[at].care.pasture
      lick = if at < id { planned.lick } else { before.care.lick }
      members[at] == Member { ..before, care: Care { ..before.care, pasture, lick } }
        and (pasture == before.care.pasture or pasture == planned.pasture)
    }

    // Those before `id` whose own plans count have gone there.
    invariant every at in 0..id {
      wish = (old members)[at].care.plan.entry(part).pasture
      if (old members)[at].is_home
          and wish is some(pasture)
          and planned_pasture(old members, at, part) == wish {
        members[at].care.pasture == pasture
      }
    }

    if not members[id].is_home { continue }
    entry = members[id].care.plan.entry(part)
    if entry.lick is some(lick) { members[id].care.lick = lick }
    if entry.pasture is some(pasture) and overruled_by(members, id, part) is none {
      move(edit members, id, pasture)
    }
  }
}

pub fn companion_temper(members: [Member], id: Id) -> Temper? {
  members[try members[id].care.companion].animal.nature.temper
}

pub fn is_nursing(members: [Member], year: Int, id: Id) -> Bool {
  members.any(
    member => member.animal.nature.born == year and member.animal.nature.parents?.mother == id
  )
}

// What an animal would eat and need in `week`, with everyone where they are now.
pub fn budget(members: [Member], year: Int, id: Id, week: Week) -> Budget {
  Member { animal, care, .. } = members[id]
  Conditions {
    sex: animal.nature.sex,
    age: animal.age(),
    week,
    pasture: care.pasture,
    lick: care.lick,
    companion: companion_temper(members, id),
    is_nursing: is_nursing(members, year, id),
    on_pasture: members.count(other => other.is_home and other.care.pasture == care.pasture),
    at_lick: members.count(other => other.is_home and other.care.lick == care.lick),
  }.budget()
}

// An animal's chance of a knock in one week of the summer.
pub fn knock_risk(members: [Member], id: Id) -> Int {
  if members[id].animal.is_wary() { return 0 }
  members[id].care.pasture.knock_risk + (companion_temper(members, id)?.knock_risk else 0)
}

pub fn Care.diet(self) -> Diet { Diet { pasture: @pasture, lick: @lick } }

pub fn Member.live_through(edit self, week: Week, budget: Budget, risk: Int, luck: Rng) {
  proved require @animal.weeks_grown() == week and budget.spare() <= most_in_a_week
  proved require risk == 0 or not @animal.is_wary()
  claim @animal.bone() == old @animal.bone() + budget.spare() and @animal.weeks_grown() == week + 1
  claim @animal.continues(old @animal) and @animal.has_grown_evenly(old @animal)
  claim @animal.has_grazed(old @animal, budget, @care.diet())
  claim @animal.bumps == old @animal.bumps or (risk > 0 and @animal.was_knocked(old @animal, week))
  claim @animal.bumps == old @animal.bumps or @animal.bumps.last()?.side == coin_toss(luck)

  var rng = copy luck
  roll = rng.below(100)
  if roll < risk {
    side: Side = if rng.chance(0.5) { :left } else { :right }
    kind = Kind.all[rng.below(Kind.all.size)]
    @animal.knock(week, side, kind, cause_of(roll, @care.pasture))
  }

  @animal.graze(budget, @care.diet())
}

// A knock's side is an even toss, which knows nothing of the animal or its past.
pub spec fn coin_toss(luck: Rng) -> Side {
  var rng = luck
  _ = rng.below(100)
  is_heads = rng.chance(0.5)
  if is_heads { :left } else { :right }
}

pub spec fn Member.after_week(self, week: Week, budget: Budget, risk: Int, luck: Rng) -> Member {
  var after = self
  after.live_through(week, budget, risk, luck)
  after
}

// The lowest rolls are the pasture's share of the risk, and the rest are the companion's.
fn cause_of(roll: Int, pasture: Pasture) -> Cause {
  if roll >= pasture.knock_risk { return :sparring }
  if pasture == :birch { :bough } else { :driftwood }
}
