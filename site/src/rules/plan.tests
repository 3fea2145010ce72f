import random
import ./founding
import ./herd { Herd }
import ./samples {
  any_step, first_herd, hilla, ilta, kuura, member, paju, pass_to_winter, pass_year, ruska,
}
import ./steps { Step }

fn diet(herd: Herd, id: Id) -> (Pasture, Lick) {
  (herd.members[id].care.pasture, herd.members[id].care.lick)
}

test "a plan acts once a year, as its part begins, and a choice by hand holds until then" {
  var herd = first_herd()
  herd.plan_pasture(paju, :late, :shore)
  herd.plan_lick(paju, :late, :ash)
  expect diet(herd, paju) == (:fell, :chalk)
  herd.pass_week()
  expect diet(herd, paju) == (:shore, :ash) and herd.budget(paju, 8).spare() == 150

  herd.move(paju, :fell)
  pass_year(edit herd)
  for _ in 0..7 { herd.pass_week() }
  expect diet(herd, paju) == (:fell, :ash)
  herd.pass_week()
  expect diet(herd, paju) == (:shore, :ash)
}

test "an edit for the part under way makes that one choice, and no other edit makes any" {
  var herd = first_herd()
  herd.plan_pasture(hilla, :high, :birch)
  expect diet(herd, hilla) == (:birch, :chalk)
  herd.move(hilla, :fell)
  herd.plan_lick(hilla, :high, :bare)
  expect diet(herd, hilla) == (:fell, :bare)

  herd.set_lick(hilla, :salt)
  herd.plan_pasture(hilla, :high, :shore)
  herd.plan_pasture(hilla, :high, none)
  herd.plan_lick(hilla, :high, none)
  herd.plan_pasture(hilla, :early, :mire)
  herd.plan_lick(hilla, :late, :ash)
  expect diet(herd, hilla) == (:shore, :salt)
}

test "the elder companion's pasture wins, though it's listed second, and each keeps its lick" {
  var herd = Herd(1, [member("Aila", :cow, :fell, age: 3), member("Biera", :bull, :fell)])
  herd.set_companion(0, 1)
  herd.plan_pasture(1, :early, :mire)
  herd.plan_pasture(0, :early, :shore)
  herd.plan_lick(0, :early, :salt)
  expect diet(herd, 0) == (:mire, :salt) and diet(herd, 1) == (:mire, :bare)
  expect [0, 1].map(id => overruled_by(herd.members, Size(id), :early)) == [1, none]

  // Neither clearing the winner nor parting them moves her, but her plan counts next time.
  herd.plan_pasture(1, :early, none)
  herd.set_companion(0, none)
  expect diet(herd, 0) == (:mire, :salt)
  pass_year(edit herd)
  expect diet(herd, 0) == (:shore, :salt) and diet(herd, 1) == (:mire, :bare)
}

test "of two companions of one age the first wins, and the same pasture overrules nobody" {
  var herd = first_herd()
  herd.plan_pasture(ruska, :late, :shore)
  for (hers, mark) in [(some(Pasture.fell), some(ilta)), (:shore, none), (none, none)] {
    herd.plan_pasture(ilta, :late, hers)
    expect overruled_by(herd.members, ruska, :late) == mark
    expect overruled_by(herd.members, ilta, :late) is none
  }
}

test "spring's plans act after the old have left, so a leaving elder overrules nobody" {
  var herd = Herd(1, [member("Old", :cow, :fell, age: 9), member("Biera", :bull, :fell)])
  herd.set_companion(0, 1)
  pass_to_winter(edit herd)
  herd.plan_pasture(0, :early, :birch)
  herd.plan_lick(0, :early, :salt)
  herd.plan_pasture(1, :early, :shore)
  herd.begin_spring()
  expect diet(herd, 0) == (:fell, :bare) and diet(herd, 1) == (:shore, :bare)

  // The one that has left can't be planned for, and the wanderer's plan is blank.
  before = copy herd
  herd.plan_pasture(0, :early, :mire)
  herd.plan_lick(0, :late, :ash)
  expect herd == before and herd.members[2].care.plan == Plan {}
}

test "a calf follows a copy of its mother's plan from its first week" {
  var herd = first_herd()
  pass_to_winter(edit herd)
  herd.plan_pasture(ilta, :early, :mire)
  herd.plan_lick(ilta, :early, :salt)
  herd.plan_lick(ruska, :late, :ash)
  herd.move(ilta, :shore)
  herd.begin_spring()
  expect [ilta, ruska, kuura].all(id => diet(herd, id) == (:mire, :salt))
  herd.plan_pasture(ilta, :early, none)
  expect herd.members[kuura].care.plan == Plan { early: Entry { pasture: :mire, lick: :salt } }
}

// A keeper who has the plans on paper, and makes each choice by hand. This calls none of the rules
// for plans, so its herd's stay blank.
data ByHand {
  herd: Herd,
  pastures: Map<(Id, Int), Pasture?> = Map(),
  licks: Map<(Id, Int), Lick?> = Map(),
}

fn ByHand.lead(edit self, id: Id, part: Int) {
  pasture = (@pastures.get((id, part)) else none) else return
  if @herd.members[id].care.companion is some(other)
      and (@pastures.get((other, part)) else none) is some(theirs) {
    (age, their_age) = (@herd.members[id].animal.age(), @herd.members[other].animal.age())
    if theirs != pasture and (their_age > age or (their_age == age and other < id)) { return }
  }

  @herd.move(id, pasture)
}

fn ByHand.begin_part(edit self, part: Int) {
  for id in @herd.at_home() {
    @lead(id, part)
    if (@licks.get((id, part)) else none) is some(lick) { @herd.set_lick(id, lick) }
  }
}

fn ByHand.take_step(edit self, step: Step) {
  now = if @herd.season is :summer(week) { week / 4 } else { -1 }
  match step {
    :choice(:plan_pasture(id, part, pasture)) => if @herd.is_home(id) {
      @pastures[(id, Int(part))] = pasture
      if Int(part) == now { @lead(id, now) }
    }
    :choice(:plan_lick(id, part, lick)) => if @herd.is_home(id) {
      @licks[(id, Int(part))] = lick
      if Int(part) == now and lick is some(chosen) { @herd.set_lick(id, chosen) }
    }
    :time(:pass_week) => {
      @herd.pass_week()
      if @herd.season is :summer(week) and week % 4 == 0 { @begin_part(week / 4) }
    }
    :time(:begin_spring) => {
      elders = @herd.members.size
      @herd.begin_spring()
      for id in elders..@herd.members.size {
        mother = @herd.members[id].animal.nature.parents?.mother else continue
        for part in 0..3 {
          @pastures[(id, part)] = @pastures.get((mother, part)) else none
          @licks[(id, part)] = @licks.get((mother, part)) else none
        }
      }

      @begin_part(0)
    }
    else => steps.apply(edit @herd, step)
  }
}

// All that there is to a herd's animals, apart from their plans.
fn unplanned(herd: Herd) -> List<Member> {
  herd.members.map(it => Member { ..it, care: Care { ..it.care, plan: Plan {} } })
}

test "over many years, plans grow the same antlers and knocks as the same choices by hand" {
  set_time_limit(120s)
  var overruled = 0
  for seed in 0..20 {
    var herd = founding.founded(u32(seed)), rng = random.new(seed)
    var by_hand = ByHand { herd }
    for _ in 0..300 {
      step = any_step(herd, edit rng)
      steps.apply(edit herd, step)
      by_hand.take_step(step)
      expect unplanned(herd) == by_hand.herd.members
      overruled += herd.at_home().count(id => overruled_by(herd.members, id, :late) is not none)
    }

    expect herd.wall == by_hand.herd.wall
  }

  expect overruled > 100
}
