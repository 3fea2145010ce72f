// What the keeper has planned for each animal in each part of the summer, and how those plans act.
import json { Json }
import ./care { Care, Member }
import ./grazing { Lick, Pasture, Week }
import ./reindeer { Id }

const part_weeks = 4

pub table Part | first_week: Week {
  early        | 0
  high         | 4
  late         | 8
}

// A blank leaves the animal's pasture, or its lick, as it is.
pub data Entry { pasture: Pasture? = none, lick: Lick? = none }

pub data Plan { early: Entry = Entry {}, high: Entry = Entry {}, late: Entry = Entry {} }

Entry is Json
Plan is Json

pub table part_of(week: Week) -> Part {
  0..=3 => :early
  4..=7 => :high
  _     => :late
}

// The first week that comes after a part.
pub fn Part.end(self) -> Int { @first_week + part_weeks }

// The part that begins as soon as `week` has passed, if one does.
pub fn part_after(week: Week) -> Part? { Part.all.first_where(part => part.first_week == week + 1) }

pub fn Plan.entry(self, part: Part) -> edit Entry {
  match part {
    :early => @early
    :high => @high
    :late => @late
  }
}

// The companion whose planned pasture wins over a different one of this animal's. That's the elder,
// or at the same age the one that's listed first.
pub fn overruled_by(members: [Member], id: Id, part: Part) -> Id? {
  // An animal is marked just when it won't get the pasture that's planned for it.
  spec wish = members[id].care.plan.entry(part).pasture
  spec is_lost = wish is not none and planned_pasture(members, id, part) != wish
  claim result == (if is_lost { members[id].care.companion } else { none })

  other = try members[id].care.companion
  own = try members[id].care.plan.entry(part).pasture
  theirs = try members[other].care.plan.entry(part).pasture
  is_junior = (members[other].animal.nature.born, other) < (members[id].animal.nature.born, id)
  if own != theirs and is_junior { other } else { none }
}

// The pasture that the plans give an animal. Two companions go by the elder's plan, or at the same
// age by that of the one listed first, and by the other's if that's blank.
pub spec fn planned_pasture(members: [Member], id: Id, part: Part) -> Pasture? {
  other = members[id].care.companion else id
  (born, other_born) = (members[id].animal.nature.born, members[other].animal.nature.born)
  is_senior = born < other_born or (born == other_born and id < other)
  (senior, junior) = if is_senior { (id, other) } else { (other, id) }
  first = members[senior].care.plan.entry(part).pasture
  if first is none { members[junior].care.plan.entry(part).pasture } else { first }
}

// What the plans for `part` make of the care that an animal `had`. A blank changes nothing, and nor
// does the plan of an animal that has left.
pub spec fn as_planned(members: [Member], id: Id, part: Part, had: Care) -> Care {
  if not members[id].is_home { return had }
  Care {
    ..had,
    pasture: planned_pasture(members, id, part) else had.pasture,
    lick: had.plan.entry(part).lick else had.lick,
  }
}

// Makes the choices that are planned for a part of the summer, just as the keeper would by hand.
pub fn follow_plans(edit members: List<Member>, part: Part) {
  proved require care.are_in_pairs(members)
  claim care.are_in_pairs(members) and members.size == old members.size
  claim every id, before in old members {
    members[id] == Member { ..before, care: as_planned(members, id, part, before.care) }
  }

  // So with blank plans, the herd is just as it would be if there were no such thing.
  claim if old members.all(member => member.care.plan == Plan {}) { members == old members }

  for id in 0..members.size {
    invariant care.are_in_pairs(members)

    // Those before `id` have their licks, and each animal is where it was or where it's planned.
    invariant every at, before in old members {
      planned = as_planned(old members, at, part, before.care)
      pasture = members[at].care.pasture
      lick = if at < id { planned.lick } else { before.care.lick }
      members[at] == Member { ..before, care: Care { ..before.care, pasture, lick } }
        and (pasture == before.care.pasture or pasture == planned.pasture)
    }

    // Those before `id` whose own plans count have gone there.
    invariant every at in 0..id {
      wish = (old members)[at].care.plan.entry(part).pasture
      if (old members)[at].is_home
          and wish is some(pasture)
          and planned_pasture(old members, at, part) == wish {
        members[at].care.pasture == pasture
      }
    }

    if not members[id].is_home { continue }
    entry = members[id].care.plan.entry(part)
    if entry.lick is some(lick) { members[id].care.lick = lick }
    if entry.pasture is some(pasture) and overruled_by(members, id, part) is none {
      care.move(edit members, id, pasture)
    }
  }
}
