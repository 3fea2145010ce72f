test "calves take after both parents, and drift a step either way" {
  mother = Habits { spread: 2, curl: 1, reach: 5, forking: 5, palm: 5 }
  father = Habits { spread: 7, curl: 9, reach: 5, forking: 5, palm: 5 }
  var rng = random.new(1)
  var spreads = Set<Int>(), curls = Set<Int>()
  for _ in 0..200 {
    calf = inherit(mother, father, edit rng)
    spreads.add(calf.spread)
    curls.add(calf.curl)
  }

  expect spreads.keys().sorted() == [1, 2, 3, 6, 7, 8]
  expect curls.keys().sorted() == [1, 2, 8, 9]
}
