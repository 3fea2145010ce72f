import ./grazing { Lick }
import ./herd { Herd }
import ./samples { member, pass_summer, pass_year, trio }

test "the birch wood knocks most animals, but only once a summer, and the fell knocks none" {
  var knocked = 0
  for seed in 0..200 {
    var herd = Herd(u32(seed), [member("Aila", :cow, :birch), member("Biera", :bull, :fell)])
    pass_summer(edit herd)
    knocks = herd.members[0].animal.bumps
    expect knocks.size <= 1 and knocks.all(bump => bump.cause == :bough)
    expect herd.members[1].animal.bumps.is_empty()
    knocked += knocks.size
  }

  // Twelve weeks at 10% give a chance of 72%, or 144 of the 200.
  expect 125 <= knocked <= 163
}

test "two animals in the birch wood are knocked in the same week no more often than by chance" {
  var together = 0
  for seed in 0..200 {
    var herd = Herd(u32(seed), [member("Aila", :cow, :birch), member("Biera", :bull, :birch)])
    pass_summer(edit herd)
    weeks = herd.members.map(it => it.animal.bumps.first()?.week)
    if weeks[0] is not none and weeks[0] == weeks[1] { together += 1 }
  }

  // The chance is 1% in the first week, and 81% of that in each next one, or 10 of the 200 in all.
  expect 3 <= together <= 19
}

test "a playful companion knocks its partner, and not itself" {
  var knocked = 0
  for seed in 0..50 {
    var herd = trio(seed: u32(seed))
    herd.set_companion(1, 2)
    pass_summer(edit herd)
    knocks = herd.members[1].animal.bumps
    expect knocks.all(bump => bump.cause == :sparring) and herd.members[2].animal.bumps.is_empty()
    expect herd.knock_risk(1) == (if knocks.is_empty() { 8 } else { 0 })
    knocked += knocks.size
  }

  // Twelve weeks at 8% give a chance of 63%, or 32 of the 50.
  expect 22 <= knocked <= 42
}

test "the shore knocks with driftwood, on either side and in every way" {
  var seen = Set<Text>()
  for seed in 0..200 {
    var herd = Herd(u32(seed), [member("Aila", :cow, :shore)])
    pass_summer(edit herd)
    for bump in herd.members[0].animal.bumps {
      expect bump.cause == :driftwood
      seen.add("{bump.side.name} {bump.kind.name}")
    }
  }

  expect seen.size == 6
}

// Each thing that might tilt an animal's latest knock to one side.
fn circumstances(herd: Herd, id: Id) -> List<Text> {
  Member { animal, care: own, .. } = herd.members[id]
  earlier = animal.bumps[..animal.bumps.size - 1]
  knock = animal.bumps[earlier.size]
  lefts = earlier.count(bump => bump.side == :left)
  [
    if earlier.is_empty() { "no bump yet" } else { "already had a bump" },
    "{min(earlier.size, 4)} earlier bumps",
    "last two sides: {earlier[max(0, earlier.size - 2)..].map(bump => bump.side.name).join(" ")}",
    "lead of the left: {(2 * lefts - earlier.size).clamp(-2, 2)}",
    "last kind: {earlier.last()?.kind.name else "none"}",
    "animal {id}",
    "year {knock.year}",
    "week {knock.week}",
    "seed {herd.seed % 2}",
    knock.kind.name,
    knock.cause.name,
    animal.nature.sex.name,
    own.lick.name,
  ]
}

// Each side has between 40% and 60%.
fn is_even(sides: [Side]) -> Bool {
  40 * sides.size <= 100 * sides.count(side => side == :left) <= 60 * sides.size
}

test "a knock is as likely on the left as on the right, whatever came before" {
  set_time_limit(120s)
  var sides = Map<Text, List<Side>>()
  for seed in 0..1200 {
    var herd = Herd(u32(seed), [
      member("Aila", :cow, :birch, age: 0),
      member("Biera", :bull, :birch, age: 1),
      member("Cuoika", :cow, :shore, temper: :playful, age: 2),
      member("Dávvet", :bull, :shore, temper: :playful, age: 2),
    ])
    herd.set_companion(2, 3)
    for id in 0..4 { herd.set_lick(id, Lick.all[(seed / 2 + id) % 4]) }
    for _ in 0..8 {
      pass_year(edit herd)
      for id in 0..4 {
        if herd.members[id].animal.bumps.last() is some(knock) and knock.year == herd.year - 1 {
          for it in circumstances(herd, id) { sides.get_or_insert(it, []).push(knock.side) }
        }
      }
    }
  }

  expect sides.has("already had a bump") and sides.all((_, found) => found.size >= 1000)
  lopsided = sides.keys().filter(it => not is_even(sides.get(it) else []))
  expect lopsided == []
}
