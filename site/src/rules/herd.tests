import ./samples { member, pass_summer, trio }

fn weights(herd: Herd) -> List<Int> {
  herd.members.map(it => it.animal.left.weight() + it.animal.right.weight())
}

test "a summer adds up each week's spare minerals, and then growth stops" {
  var herd = trio()
  herd.pass_week()
  expect herd.season == :summer(1) and weights(herd) == [120, 52, 20]

  // Aila has 120, 30 and 30 a week to spare in the three parts of the summer. Biera has 52, 156
  // and 104, and Cuoika has 20, 100 and 60.
  pass_summer(edit herd)
  expect herd.season == :autumn and weights(herd) == [720, 1248, 720]
}

test "antlers drop once, in autumn, and hang as they grew" {
  var herd = trio()
  herd.shed()
  expect herd.wall.sheds.is_empty() and herd.season == :summer(0)

  pass_summer(edit herd)
  biera = copy herd.members[1].animal
  herd.shed()
  herd.shed()
  expect herd.season == :winter and herd.wall.sheds.size == 6
  expect herd.wall.find(Label { animal: 1, side: :left, year: 1 }) == biera.left
  expect herd.wall.find(Label { animal: 1, side: :right, year: 1 }) == biera.right
  expect herd.wall.find(Label { animal: 1, side: :left, year: 2 }) is none
}

test "the birch wood knocks most animals, but only once a summer, and the fell knocks none" {
  var knocked = 0
  for seed in 0..200 {
    var herd = Herd(u32(seed), [member("Aila", :cow, :birch), member("Biera", :bull, :fell)])
    pass_summer(edit herd)
    knocks = herd.members[0].animal.bumps
    expect knocks.size <= 1 and knocks.all(bump => bump.cause == :bough)
    expect herd.members[1].animal.bumps.is_empty()
    knocked += knocks.size
  }

  // Twelve weeks at 10% give a chance of 72%, or 144 of the 200.
  expect 125 <= knocked <= 163
}

test "a playful companion knocks its partner, and not itself" {
  var knocked = 0
  for seed in 0..50 {
    var herd = trio(seed: u32(seed))
    herd.set_companion(1, 2)
    pass_summer(edit herd)
    knocks = herd.members[1].animal.bumps
    expect knocks.all(bump => bump.cause == :sparring) and herd.members[2].animal.bumps.is_empty()
    expect herd.knock_risk(1) == (if knocks.is_empty() { 8 } else { 0 })
    knocked += knocks.size
  }

  // Twelve weeks at 8% give a chance of 63%, or 32 of the 50.
  expect 22 <= knocked <= 42
}
