const lone_cow = Conditions { sex: :cow, age: 4, week: 0, pasture: :mire }

test "a cow by herself frets, and a nursing one gives milk" {
  expect lone_cow.budget() == Budget { grazing: 240, body: 100, fretting: 20 }
  nursing = Conditions { ..lone_cow, is_nursing: true, companion: :calm }
  expect nursing.budget() == Budget { grazing: 240, body: 100, milk: 60 }
}

test "the mire has mosquitoes in high summer only" {
  costs = [3, 4, 7, 8].map(week => Conditions { ..lone_cow, week }.budget().insects)
  expect costs == [0, 70, 70, 0]
}

test "a third animal crowds a pasture, and a lick is shared" {
  expect Conditions { ..lone_cow, on_pasture: 2 }.budget().grazing == 240
  expect Conditions { ..lone_cow, on_pasture: 5 }.budget().grazing == 195
  expect Conditions { ..lone_cow, lick: :salt }.budget().lick == 60
  expect Conditions { ..lone_cow, lick: :salt, at_lick: 4 }.budget().lick == 15
}

test "a bull eats more of what his companion finds, and a calf less" {
  bull = Conditions { ..lone_cow, sex: :bull, companion: :playful }
  expect bull.budget() == Budget { grazing: 351, body: 110 }
  calf = Conditions { ..lone_cow, age: 0, companion: :pushy }
  expect calf.budget() == Budget { grazing: 101, body: 90 }
}
