// The members of the herd, each with its name and its care, and how they're moved and paired.
import json { Json }
import ./antler { Diet }
import ./grazing { Lick, Pasture, Temper }
import ./plan { Plan }
import ./reindeer { Id, Reindeer }

pub const longest_name = 16

pub type Name = Text where 1 <= it.char_count() <= longest_name

pub data Care { pasture: Pasture, lick: Lick = :bare, companion: Id? = none, plan: Plan = Plan {} }

// An animal that has gone back to the wild herd stays on the list, since its antlers are still on
// the wall.
pub data Member { name: Name, animal: Reindeer, care: Care, is_home: Bool = true }

// All of a member that the keeper's choices can change.
pub data Standing { name: Name, care: Care, is_home: Bool }

Care is Json
Member is Json

pub fn Care.diet(self) -> Diet { Diet { pasture: @pasture, lick: @lick } }

pub fn Member.standing(self) -> Standing {
  Standing { name: @name, care: @care, is_home: @is_home }
}

// Companions have each other, are both at home and graze in the same pasture.
pub fn are_in_pairs(members: [Member]) -> Bool {
  every id, member in members {
    match member.care.companion {
      none => true
      some(other) => member.is_home
        and other != id
        and other < members.size
        and members[other].care.companion == id
        and members[other].care.pasture == member.care.pasture
    }
  }
}

// The same rule, for one animal of a herd that's to stand so.
pub fn is_paired_well(standings: [Standing], id: Id) -> Bool {
  Standing { care, is_home, .. } = standings[id]
  other = care.companion else return true
  theirs = standings.get(other)?.care else return false
  is_home and other != id and theirs.companion == id and theirs.pasture == care.pasture
}

// An animal still has the companion that it had, unless one of the two has left.
pub spec fn keeps_company(members: [Member], id: Id, had: Id?) -> Bool {
  are_both_home =
    had is some(other) and other < members.size and members[id].is_home and members[other].is_home
  members[id].care.companion == (if are_both_home { had } else { none })
}

// An animal takes its companion along.
pub fn move(edit members: List<Member>, id: Id, pasture: Pasture) {
  members[id].care.pasture = pasture
  if members[id].care.companion is some(other) { members[other].care.pasture = pasture }
}

pub fn separate(edit members: List<Member>, id: Id) {
  other = members[id].care.companion else return
  members[other].care.companion = none
  members[id].care.companion = none
}

// Each leaves any companion that it had, and `other` walks over to join `id`.
pub fn pair(edit members: List<Member>, id: Id, other: Id) {
  separate(edit members, id)
  separate(edit members, other)
  members[id].care.companion = other
  members[other].care.companion = id
  members[other].care.pasture = members[id].care.pasture
}

pub fn send_off(edit members: List<Member>, id: Id) {
  separate(edit members, id)
  members[id].is_home = false
}

pub fn companion_temper(members: [Member], id: Id) -> Temper? {
  members[try members[id].care.companion].animal.nature.temper
}
