const middling = Habits { spread: 5, curl: 5, reach: 5, forking: 5, palm: 5 }

fn grown(habits: Habits, weekly: Grams, lick: Lick = :bare) -> Antler {
  var antler = Antler(habits, 0, [])
  for _ in 0..summer_weeks { antler.grow(weekly, Diet { pasture: :fell, lick }) }
  antler
}

test "the beam grows alone until it forks, and then its tines take their share" {
  var antler = Antler(middling, 0, [])
  for _ in 0..3 { antler.grow(90, Diet { pasture: :mire, lick: :bare }) }

  // The beam pulls 14, the brow tine 4 and the bez tine 8.
  expect antler.branches[..3] == [
    Branch { role: :beam, growth: [90, 70, 48] },
    Branch { role: :brow, fork: Fork { parent: 0, at: 10 }, first_week: 1, growth: [20, 14] },
    Branch { role: :bez, fork: Fork { parent: 0, at: 52 }, first_week: 2, growth: [28] },
  ]
  expect antler.weight() == 270 and antler.points() == 3
}

test "nothing grows from nothing" {
  starved = grown(middling, 0)
  expect starved.weight() == 0 and starved.points() == 0 and starved.branches.size == 1
}

test "more minerals, a bushy habit and an ash lick each give more points" {
  usual = grown(middling, 80).points()
  expect grown(middling, 30).points() < usual
  expect grown(Habits { ..middling, forking: 9 }, 80).points() > usual
  expect grown(middling, 80, lick: :ash).points() > usual
}

test "a long reach puts more of the same bone in the beam" {
  beam_of = [1, 9].map(reach => grown(Habits { ..middling, reach }, 80).branches[0].weight())
  expect beam_of[0] < beam_of[1]
}

test "every branch leaves an older one, at a place that has grown" (
  habits: Habits,
  weekly: u8,
  lick: Lick,
) {
  antler = grown(habits, weekly, lick: lick)
  for index in 1..antler.branches.size {
    fork = antler.branches[index].fork else panic("only the beam has no parent")
    expect fork.parent < index and fork.at < antler.branches[fork.parent].weight()
  }
}
