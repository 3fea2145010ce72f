// Who leaves the herd in spring, and who joins it.
import random { Rng }
import unicode
import ./care { Care, Member, Name }
import ./grazing { Sex }
import ./plan { Plan }
import ./reindeer { Id, Nature, Parents, last_age }

pub const most_at_home = 6

// A herd that's smaller than this is joined by a wanderer.
const fewest_at_home = 4

const breeding_age = 2

const names: List<Name> = [
  "Lumi", "Tuuli", "Sammal", "Varpu", "Pihka", "Usva", "Kaarna", "Hilla", "Naava", "Ruska",
  "Routa", "Halla", "Kuura", "Puro", "Pilvi", "Taika", "Kivi", "Sumu", "Tuisku", "Kajo", "Loimu",
  "Suvi", "Aamu", "Ilta", "Pyry", "Viima", "Paju", "Kanerva", "Korpi", "Salo",
]

// Whether an animal and its companion would have a calf if there were room, and if not, why.
pub type Prospect = alone | same_sex | close_kin | too_young | leaving | calf

// What one animal's keeper is told of next spring's calves.
pub data Outlook {
  // This is none if the animal is in one of the pairs below, so a calf here is one that will come.
  own: Prospect?,
  // Each pair in the herd that will have no calf, only for want of room.
  crowded_out: List<Parents>,
}

// All that spring is told about an animal. Its bumps and its antlers are left out, so that no calf
// can get anything from them.
pub data Profile { name: Name, nature: Nature, age: Int, care: Care, is_home: Bool }

pub fn profile_of(member: Member) -> Profile {
  Member { name, animal, care, is_home } = member
  Profile { name, nature: animal.nature, age: animal.age(), care, is_home }
}

pub fn profiles(members: [Member]) -> List<Profile> { members.map(profile_of) }

pub fn Profile.is_staying(self) -> Bool { @is_home and @age < last_age }

pub fn outlook(members: [Member], id: Id) -> Outlook {
  herd = profiles(members)
  pairs = crowded_out(herd)
  is_among_them = pairs.any(parents => parents.mother == id or parents.father == id)
  Outlook { own: if is_among_them { none } else { prospect(herd, id) }, crowded_out: pairs }
}

fn prospect(herd: [Profile], id: Id) -> Prospect {
  other = herd[id].care.companion else return :alone
  one = herd[id]
  two = herd[other]
  if one.nature.sex == two.nature.sex { return :same_sex }
  if reindeer.are_close_kin(id, one.nature.parents, other, two.nature.parents) { return :close_kin }
  if min(one.age, two.age) < breeding_age { return :too_young }
  if max(one.age, two.age) >= last_age { return :leaving }
  :calf
}

// The pairs that would have a calf if there were room for all, in the order that the cows joined.
fn ready_pairs(herd: [Profile]) -> List<Parents> {
  claim every parents: Parents { result.has(parents) == may_breed(parents, herd) }

  var found = List<Parents>()
  for mother, one in herd {
    invariant every parents: Parents {
      found.has(parents) == (parents.mother < mother and may_breed(parents, herd))
    }

    father = one.care.companion else continue
    is_ready = one.nature.sex == :cow and prospect(herd, mother) == :calf
    if is_ready { found.push(Parents { mother, father }) }
  }

  found
}

// If there isn't room for every pair's calf, the cows who have been here longest go first.
fn expecting(herd: [Profile]) -> List<Parents> {
  claim every parents in result { may_breed(parents, herd) }

  room = most_at_home - herd.count(one => one.is_staying())
  var found = ready_pairs(herd)
  found.truncate(max(0, room))
  found
}

// The pairs that will have no calf, only for want of room.
fn crowded_out(herd: [Profile]) -> List<Parents> {
  claim every parents: Parents {
    result.has(parents) == (may_breed(parents, herd) and not expecting(herd).has(parents))
  }

  with_room = expecting(herd)
  ready_pairs(herd).filter(parents => not with_room.has(parents))
}

// A cow and a bull who are companions, are both aged 2 to 8 and aren't close kin.
spec fn may_breed(parents: Parents, herd: [Profile]) -> Bool {
  Parents { mother, father } = parents
  if mother >= herd.size or father >= herd.size { return false }
  (cow, bull) = (herd[mother], herd[father])
  (cow.nature.sex == :cow and 2 <= cow.age <= 8)
    and (bull.nature.sex == :bull and 2 <= bull.age <= 8)
    and cow.care.companion == father
    and not reindeer.are_close_kin(mother, cow.nature.parents, father, bull.nature.parents)
}

// A calf is from a pair that may breed, and has its habits from those two. A wanderer has no
// parents.
pub spec fn takes_after_its_parents(nature: Nature, herd: [Profile]) -> Bool {
  parents = nature.parents else return true
  may_breed(parents, herd)
    and nature.habits.are_from(
      herd[parents.mother].nature.habits,
      herd[parents.father].nature.habits,
    )
}

pub spec fn is_fresh(member: Member, year: Int) -> Bool {
  member.is_home
    and member.animal.bumps.is_empty()
    and member.animal.bone() == 0
    and member.animal.weeks_grown() == 0
    and member.animal.year == year
    and member.care.companion is none
}

// The old leave, and the rest start their sets for `year`.
pub fn renew(edit members: List<Member>, year: Int, edit rng: Rng) {
  proved require care.are_in_pairs(members)
  proved require every member in members { not member.is_home or member.animal.year + 1 == year }
  claim care.are_in_pairs(members) and members.size == old members.size
  claim every id, before in old members { is_renewed(before, members[id], year) }
  claim every id, before in old members { care.keeps_company(members, id, before.care.companion) }

  for id in 0..members.size {
    // Those before `id` are done, and the rest have at most lost a companion.
    invariant every at in 0..id { is_renewed((old members)[at], members[at], year) }
    invariant every at in id..members.size {
      members[at].animal == (old members)[at].animal
        and members[at].is_home == (old members)[at].is_home
    }

    if profile_of(members[id]).is_staying() {
      members[id].animal.regrow(year, edit rng)
    } else {
      care.send_off(edit members, id)
    }
  }
}

spec fn is_renewed(before: Member, after: Member, year: Int) -> Bool {
  (was, now) = (before.animal, after.animal)
  if before.is_home and was.year - was.nature.born < last_age {
    after.is_home
      and (now.nature == was.nature and now.bumps == was.bumps)
      and (now.year == year and now.weeks_grown() == 0 and now.bone() == 0)
  } else {
    not after.is_home and now == was
  }
}

// The calves of `year`, and a wanderer if the herd needs one.
pub fn newcomers(herd: [Profile], year: Int, edit rng: Rng) -> List<Member> {
  claim every member in result { is_fresh(member, year) }
  claim result.size > 0 or any one in herd { one.is_staying() }
  claim every member in result { takes_after_its_parents(member.animal.nature, herd) }

  // No calf is lost without a word. A pair that may breed either has one or is listed, not both.
  claim every parents: Parents {
    has_calf = any member in result { member.animal.nature.parents == parents }
    if may_breed(parents, herd) { has_calf != crowded_out(herd).has(parents) }
  }

  // A calf starts with its mother's plan, and a wanderer with a blank one.
  claim every member in result {
    member.care.plan
      == (if member.animal.nature.parents is some(parents) {
        herd[parents.mother].care.plan
      } else {
        Plan {}
      })
  }

  var joining = List<Member>()
  var taken = Set.of(herd.map(one => one.name))
  for at, parents in expecting(herd) {
    invariant joining.size == at
      and every done in 0..at { joining[done].animal.nature.parents == expecting(herd)[done] }

    mother = herd[parents.mother]
    animal = reindeer.calf_of(mother.nature, herd[parents.father].nature, parents, year, rng.next())
    name = fresh_name(edit taken, edit rng)
    Care { pasture, plan, .. } = mother.care
    joining.push(Member { name, animal, care: Care { pasture, plan } })
  }

  if wanted(herd.filter(one => one.is_staying()) + profiles(joining)) is some(sex) {
    animal = reindeer.wanderer(sex, rng.between(2, 3), year, edit rng)
    name = fresh_name(edit taken, edit rng)
    joining.push(Member { name, animal, care: Care { pasture: :fell } })
  }

  prove every at, member in joining { member.animal.nature.parents == expecting(herd).get(at) }
  prove every parents: Parents {
    (any member in joining { member.animal.nature.parents == parents })
      == expecting(herd).has(parents)
  }

  joining
}

// A wanderer joins a herd that's small or all of one sex, and is of the sex that's scarcer.
fn wanted(herd: [Profile]) -> Sex? {
  cows = herd.count(one => one.nature.sex == :cow)
  bulls = herd.size - cows
  is_lacking = herd.size < fewest_at_home or min(cows, bulls) == 0
  if not is_lacking or herd.size >= most_at_home { return none }
  if cows <= bulls { :cow } else { :bull }
}

// Once every name has been used, they come round again with a number.
pub fn fresh_name(edit taken: Set<Name>, edit rng: Rng) -> Name {
  keys = Set.of(taken.keys().map(name => unicode.name_key(name)))
  var round = 1
  loop {
    offered = names.map(name => if round == 1 { "{name}" } else { "{name} {round}" })
    unused = offered.filter(name => not keys.has(unicode.name_key(name)))
    if rng.choice(unused) is some(name) {
      taken.add(name)
      return name
    }

    round += 1
  }
}
