import ./antler { Antler, Diet }
import ./bumps { Side }
import ./founding
import ./samples { member, pass_summer, pass_to_winter, pass_year, steps_from, trio }
import ./steps

fn weights(herd: Herd) -> List<Int> {
  herd.members.map(it => it.animal.left.weight() + it.animal.right.weight())
}

test "a summer adds up each week's spare minerals, and then growth stops" {
  var herd = trio()
  herd.pass_week()
  expect herd.season == :summer(1) and weights(herd) == [120, 52, 20]

  // Aila has 120, 30 and 30 a week to spare in the three parts of the summer. Biera has 52, 156
  // and 104, and Cuoika has 20, 100 and 60.
  pass_summer(edit herd)
  expect herd.season == :autumn and weights(herd) == [720, 1248, 720]
}

test "antlers drop once, in autumn, and hang as they grew" {
  var herd = trio()
  herd.shed()
  expect herd.wall.sheds.is_empty() and herd.season == :summer(0)

  pass_summer(edit herd)
  biera = copy herd.members[1].animal
  herd.shed()
  herd.shed()
  expect herd.season == :winter and herd.wall.sheds.size == 6
  expect herd.wall.find(Label { animal: 1, side: :left, year: 1 }) == biera.left
  expect herd.wall.find(Label { animal: 1, side: :right, year: 1 }) == biera.right
  expect herd.wall.find(Label { animal: 1, side: :left, year: 2 }) is none
}

test "the birch wood knocks most animals, but only once a summer, and the fell knocks none" {
  var knocked = 0
  for seed in 0..200 {
    var herd = Herd(u32(seed), [member("Aila", :cow, :birch), member("Biera", :bull, :fell)])
    pass_summer(edit herd)
    knocks = herd.members[0].animal.bumps
    expect knocks.size <= 1 and knocks.all(bump => bump.cause == :bough)
    expect herd.members[1].animal.bumps.is_empty()
    knocked += knocks.size
  }

  // Twelve weeks at 10% give a chance of 72%, or 144 of the 200.
  expect 125 <= knocked <= 163
}

test "two animals in the birch wood are knocked in the same week no more often than by chance" {
  var together = 0
  for seed in 0..200 {
    var herd = Herd(u32(seed), [member("Aila", :cow, :birch), member("Biera", :bull, :birch)])
    pass_summer(edit herd)
    weeks = herd.members.map(it => it.animal.bumps.first()?.week)
    if weeks[0] is not none and weeks[0] == weeks[1] { together += 1 }
  }

  // The chance is 1% in the first week, and 81% of that in each next one, or 10 of the 200 in all.
  expect 3 <= together <= 19
}

test "a playful companion knocks its partner, and not itself" {
  var knocked = 0
  for seed in 0..50 {
    var herd = trio(seed: u32(seed))
    herd.set_companion(1, 2)
    pass_summer(edit herd)
    knocks = herd.members[1].animal.bumps
    expect knocks.all(bump => bump.cause == :sparring) and herd.members[2].animal.bumps.is_empty()
    expect herd.knock_risk(1) == (if knocks.is_empty() { 8 } else { 0 })
    knocked += knocks.size
  }

  // Twelve weeks at 8% give a chance of 63%, or 32 of the 50.
  expect 22 <= knocked <= 42
}

test "the shore knocks with driftwood, on either side and in every way" {
  var seen = Set<Text>()
  for seed in 0..200 {
    var herd = Herd(u32(seed), [member("Aila", :cow, :shore)])
    pass_summer(edit herd)
    for bump in herd.members[0].animal.bumps {
      expect bump.cause == :driftwood
      seen.add("{bump.side.name} {bump.kind.name}")
    }
  }

  expect seen.size == 6
}

// Each thing that might tilt an animal's latest knock to one side.
fn circumstances(herd: Herd, id: Id) -> List<Text> {
  Member { animal, care: own, .. } = herd.members[id]
  earlier = animal.bumps[..animal.bumps.size - 1]
  knock = animal.bumps[earlier.size]
  lefts = earlier.count(bump => bump.side == :left)
  [
    if earlier.is_empty() { "no bump yet" } else { "already had a bump" },
    "{min(earlier.size, 4)} earlier bumps",
    "last two sides: {earlier[max(0, earlier.size - 2)..].map(bump => bump.side.name).join(" ")}",
    "lead of the left: {(2 * lefts - earlier.size).clamp(-2, 2)}",
    "last kind: {earlier.last()?.kind.name else "none"}",
    "animal {id}",
    "year {knock.year}",
    "week {knock.week}",
    "seed {herd.seed % 2}",
    knock.kind.name,
    knock.cause.name,
    animal.nature.sex.name,
    own.lick.name,
  ]
}

// Each side has between 40% and 60%.
fn is_even(sides: [Side]) -> Bool {
  40 * sides.size <= 100 * sides.count(side => side == :left) <= 60 * sides.size
}

test "a knock is as likely on the left as on the right, whatever came before" {
  set_time_limit(120s)
  var sides = Map<Text, List<Side>>()
  for seed in 0..1200 {
    var herd = Herd(u32(seed), [
      member("Aila", :cow, :birch, age: 0),
      member("Biera", :bull, :birch, age: 1),
      member("Cuoika", :cow, :shore, temper: :playful, age: 2),
      member("Dávvet", :bull, :shore, temper: :playful, age: 2),
    ])
    herd.set_companion(2, 3)
    for id in 0..4 { herd.set_lick(id, Lick.all[(seed / 2 + id) % 4]) }
    for _ in 0..8 {
      pass_year(edit herd)
      for id in 0..4 {
        if herd.members[id].animal.bumps.last() is some(knock) and knock.year == herd.year - 1 {
          for it in circumstances(herd, id) { sides.get_or_insert(it, []).push(knock.side) }
        }
      }
    }
  }

  expect sides.has("already had a bump") and sides.all((_, found) => found.size >= 1000)
  lopsided = sides.keys().filter(it => not is_even(sides.get(it) else []))
  expect lopsided == []
}

// A plain model of what an animal's antlers gain in a week. It has its own figures, and calls none
// of the rules.
fn modeled_gain(herd: Herd, id: Size, week: Int) -> Int {
  Member { animal, care: own, .. } = herd.members[id]
  here = herd.members.filter(other => other.is_home)
  age = herd.year - animal.nature.born
  is_cow = animal.nature.sex == :cow
  (by_part, mosquitoes) = match own.pasture {
    :shore => ([190, 170, 240], 0)
    :mire => ([240, 220, 150], 70)
    :birch => ([230, 270, 210], 30)
    :fell => ([140, 220, 180], 0)
  }

  var found = by_part[week / 4]
  found -= 15 * max(0, here.count(other => other.care.pasture == own.pasture) - 2)
  if own.companion is some(other) {
    temper = herd.members[other].animal.nature.temper
    if temper == :playful { found += 30 }
    if temper == :pushy { found -= 15 }
  }

  cow_percents = [45, 70, 90, 100, 100, 100, 100, 100, 85, 85]
  bull_percents = [45, 70, 105, 130, 130, 130, 130, 130, 110, 110]
  var left = found * (if is_cow { cow_percents[age] } else { bull_percents[age] }) / 100
  if own.lick != :bare {
    left += 60 / here.count(other => other.care.lick == own.lick)
  }

  left -= if age < 2 { 90 } else if is_cow { 100 } else { 110 }
  if week / 4 == 1 { left -= mosquitoes }
  if own.companion is none { left -= 20 }
  for calf in herd.members {
    if calf.animal.nature.born == herd.year and calf.animal.nature.parents?.mother == id {
      left -= 60
    }
  }

  max(0, left)
}

// Each tip that's still growing has to be within a gram of its share. This has its own figures too.
fn expect_fair_shares(antler: Antler, week: Int) {
  pulls = antler.branches.map(branch => {
    (pull, weeks) = match branch.role {
      :beam => (9 + antler.habits.reach, 12)
      :brow => (4, 4)
      :bez | :crown => (8, 6)
      :back => (3, 3)
      :point => (3, 4)
    }

    if branch.first_week <= week < branch.first_week + weeks { pull } else { 0 }
  })

  for index, branch in antler.branches {
    grams = branch.growth.get(week - branch.first_week) else 0
    expect (grams * pulls.sum() - antler.gain_in(week) * pulls[index]).abs() < pulls.sum()
  }
}

// Passes a week, and compares each animal's growth with the model's.
fn follow_week(edit herd: Herd) {
  before = copy herd
  herd.pass_week()
  :summer(week) = before.season else return
  for id in before.at_home() {
    (animal, own) = (herd.members[id].animal, before.members[id].care)
    expect weights(herd)[id] - weights(before)[id] == modeled_gain(before, id, week)
    expect animal.left.diary[week] == Diet { pasture: own.pasture, lick: own.lick }
    expect_fair_shares(animal.left, week)
    expect_fair_shares(animal.right, week)
  }
}

fn follow_summer(edit herd: Herd) {
  while herd.season is :summer(_) { follow_week(edit herd) }
}

test "whatever the keeper does, antlers gain what a plain model leaves them" (
  seed: u32,
  draws: List<u32>,
) {
  // This herd has a bull who has left, and who mustn't count toward a pasture or a lick.
  var herd = founding.founded(seed)
  for step in steps_from(draws) {
    if step == :pass_week { follow_week(edit herd) } else { steps.apply(edit herd, step) }
  }

  follow_summer(edit herd)
}

test "antlers gain what the model leaves them at every age, on every pasture" {
  for pasture in Pasture.all {
    var herd =
      Herd(1, [member("Aila", :cow, pasture, age: 0), member("Biera", :bull, pasture, age: 0)])
    herd.set_lick(0, :salt)
    herd.set_lick(1, :ash)
    herd.set_companion(0, 1)
    for _ in 0..=10 {
      follow_summer(edit herd)
      herd.shed()
      herd.begin_spring()
    }
  }
}

test "restoring how the animals stood undoes a pairing, a plan, a name and a release together" {
  var herd = samples.first_herd()
  pass_to_winter(edit herd)
  earlier = herd
  herd.set_companion(samples.hilla, samples.ruska)
  herd.plan_lick(samples.paju, :late, :salt)
  herd.rename(samples.routa, "Tuisku")
  herd.release(samples.ilta)
  herd.restore(earlier.standings())
  expect herd == earlier
}

test "restoring sends nobody off, and brings nobody back from an earlier winter" {
  var herd = Herd(1, List.filled(5, member("Aila", :cow, :mire)) + [member("Biera", :bull, :fell)])
  pass_to_winter(edit herd)
  var with_all = copy herd
  herd.release(0)
  with_all.restore(herd.standings())
  expect with_all.is_home(0)

  herd.begin_spring()
  expect herd.members.size == 6 and not herd.can_restore(with_all.standings())
  pass_to_winter(edit herd)
  expect herd.members.size == 6 and not herd.can_restore(with_all.standings())
}

test "restoring is refused for another number of animals, or for half of a pair" {
  var herd = trio()
  var standings = herd.standings()
  herd.restore(standings[..2])
  for companion in [0, 1, 3] {
    standings[0].care.companion = Size(companion)
    herd.restore(standings)
  }

  expect herd == trio()
}
