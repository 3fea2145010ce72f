test "the body is served first" {
  budget = Budget { grazing: 200, lick: 30, body: 100, milk: 60, insects: 25, fretting: 20 }
  expect budget.spare() == 25
  expect Budget { ..budget, lick: 5 }.spare() == 0
  expect Budget { ..budget, grazing: 0 }.spare() == 0
}

test "tips share by their pull, and odd grams aren't lost" {
  expect share(100, [6, 0, 3, 1]) == [60, 0, 30, 10]
  expect share(10, [1, 1, 1]) == [3, 3, 4]
  expect share(0, [5, 2]) == [0, 0]
}

test "each tip is within a gram of its fair share" (minerals: u16, others: List<u8>) {
  pulls: List<Size> = [1] + others.map(pull => Size(pull))
  whole = pulls.sum(pull => Int(pull))
  for tip, grams in share(minerals, pulls) {
    expect (grams * whole - Int(minerals) * pulls[tip]).abs() < whole
  }
}
