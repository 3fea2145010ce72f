import ./samples { trio }

test "it's the companion's temper that counts, and a lick is shared across pastures" {
  var herd = trio()
  herd.set_companion(1, 2)
  herd.set_lick(0, :salt)
  herd.set_lick(2, :salt)
  expect herd.budget(1, 0) == Budget { grazing: 221, body: 110 }
  expect herd.budget(2, 0) == Budget { grazing: 140, lick: 30, body: 100 }
  expect herd.knock_risk(1) == 8 and herd.knock_risk(2) == 0
}
