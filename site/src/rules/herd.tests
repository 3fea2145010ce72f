import ./antler { Antler, Diet }
import ./founding
import ./samples { member, pass_summer, pass_to_winter, steps_from, trio }
import ./steps

fn weights(herd: Herd) -> List<Int> {
  herd.members.map(it => it.animal.left.weight() + it.animal.right.weight())
}

test "a summer adds up each week's spare minerals, and then growth stops" {
  var herd = trio()
  herd.pass_week()
  expect herd.season == :summer(1) and weights(herd) == [120, 52, 20]

  // Aila has 120, 30 and 30 a week to spare in the three parts of the summer. Biera has 52, 156
  // and 104, and Cuoika has 20, 100 and 60.
  pass_summer(edit herd)
  expect herd.season == :autumn and weights(herd) == [720, 1248, 720]
}

test "antlers drop once, in autumn, and hang as they grew" {
  var herd = trio()
  herd.shed()
  expect herd.wall.sheds.is_empty() and herd.season == :summer(0)

  pass_summer(edit herd)
  biera = copy herd.members[1].animal
  herd.shed()
  herd.shed()
  expect herd.season == :winter and herd.wall.sheds.size == 6
  expect herd.wall.find(Label { animal: 1, side: :left, year: 1 }) == biera.left
  expect herd.wall.find(Label { animal: 1, side: :right, year: 1 }) == biera.right
  expect herd.wall.find(Label { animal: 1, side: :left, year: 2 }) is none
}

// A plain model of what an animal's antlers gain in a week. It has its own figures, and calls none
// of the rules.
fn modeled_gain(herd: Herd, id: Size, week: Int) -> Int {
  Member { animal, care: own, .. } = herd.members[id]
  here = herd.members.filter(other => other.is_home)
  age = herd.year - animal.nature.born
  is_cow = animal.nature.sex == :cow
  (by_part, mosquitoes) = match own.pasture {
    :shore => ([190, 170, 240], 0)
    :mire => ([240, 220, 150], 70)
    :birch => ([230, 270, 210], 30)
    :fell => ([140, 220, 180], 0)
  }

  var found = by_part[week / 4]
  found -= 15 * max(0, here.count(other => other.care.pasture == own.pasture) - 2)
  if own.companion is some(other) {
    temper = herd.members[other].animal.nature.temper
    if temper == :playful { found += 30 }
    if temper == :pushy { found -= 15 }
  }

  cow_percents = [45, 70, 90, 100, 100, 100, 100, 100, 85, 85]
  bull_percents = [45, 70, 105, 130, 130, 130, 130, 130, 110, 110]
  var left = found * (if is_cow { cow_percents[age] } else { bull_percents[age] }) / 100
  if own.lick != :bare {
    left += 60 / here.count(other => other.care.lick == own.lick)
  }

  left -= if age < 2 { 90 } else if is_cow { 100 } else { 110 }
  if week / 4 == 1 { left -= mosquitoes }
  if own.companion is none { left -= 20 }
  for calf in herd.members {
    if calf.animal.nature.born == herd.year and calf.animal.nature.parents?.mother == id {
      left -= 60
    }
  }

  max(0, left)
}

// Each tip that's still growing has to be within a gram of its share. This has its own figures too.
fn expect_fair_shares(antler: Antler, week: Int) {
  pulls = antler.branches.map(branch => {
    (pull, weeks) = match branch.role {
      :beam => (9 + antler.habits.reach, 12)
      :brow => (4, 4)
      :bez | :crown => (8, 6)
      :back => (3, 3)
      :point => (3, 4)
    }

    if branch.first_week <= week < branch.first_week + weeks { pull } else { 0 }
  })

  for index, branch in antler.branches {
    grams = branch.growth.get(week - branch.first_week) else 0
    expect (grams * pulls.sum() - antler.gain_in(week) * pulls[index]).abs() < pulls.sum()
  }
}

// Passes a week, and compares each animal's growth with the model's.
fn follow_week(edit herd: Herd) {
  before = copy herd
  herd.pass_week()
  :summer(week) = before.season else return
  for id in before.at_home() {
    (animal, own) = (herd.members[id].animal, before.members[id].care)
    expect weights(herd)[id] - weights(before)[id] == modeled_gain(before, id, week)
    expect animal.left.diary[week] == Diet { pasture: own.pasture, lick: own.lick }
    expect_fair_shares(animal.left, week)
    expect_fair_shares(animal.right, week)
  }
}

fn follow_summer(edit herd: Herd) {
  while herd.season is :summer(_) { follow_week(edit herd) }
}

test "whatever the keeper does, antlers gain what a plain model leaves them" (
  seed: u32,
  draws: List<u32>,
) {
  // This herd has a bull who has left, and who mustn't count toward a pasture or a lick.
  var herd = founding.founded(seed)
  for step in steps_from(draws) {
    if step == :time(:pass_week) { follow_week(edit herd) } else { steps.apply(edit herd, step) }
  }

  follow_summer(edit herd)
}

test "antlers gain what the model leaves them at every age, on every pasture" {
  for pasture in Pasture.all {
    var herd =
      Herd(1, [member("Aila", :cow, pasture, age: 0), member("Biera", :bull, pasture, age: 0)])
    herd.set_lick(0, :salt)
    herd.set_lick(1, :ash)
    herd.set_companion(0, 1)
    for _ in 0..=10 {
      follow_summer(edit herd)
      herd.shed()
      herd.begin_spring()
    }
  }
}

test "restoring how the animals stood undoes a pairing, a plan, a name and a release together" {
  var herd = samples.first_herd()
  pass_to_winter(edit herd)
  earlier = herd
  herd.set_companion(samples.hilla, samples.ruska)
  herd.plan_lick(samples.paju, :late, :salt)
  herd.rename(samples.routa, "Tuisku")
  herd.release(samples.ilta)
  herd.restore(earlier.standings())
  expect herd == earlier
}

test "restoring sends nobody off, and brings nobody back from an earlier winter" {
  var herd = Herd(1, List.filled(5, member("Aila", :cow, :mire)) + [member("Biera", :bull, :fell)])
  pass_to_winter(edit herd)
  var with_all = copy herd
  herd.release(0)
  with_all.restore(herd.standings())
  expect with_all.is_home(0)

  herd.begin_spring()
  expect herd.members.size == 6 and not herd.can_restore(with_all.standings())
  pass_to_winter(edit herd)
  expect herd.members.size == 6 and not herd.can_restore(with_all.standings())
}

test "restoring is refused for another number of animals, or for half of a pair" {
  var herd = trio()
  var standings = herd.standings()
  herd.restore(standings[..2])
  for companion in [0, 1, 3] {
    standings[0].care.companion = Size(companion)
    herd.restore(standings)
  }

  expect herd == trio()
}
