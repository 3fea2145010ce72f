const on_the_fell = Diet { pasture: :fell, lick: :bare }

test "the two antlers split what's spare" {
  var rng = random.new(1)
  var animal = wanderer(:cow, 3, 1, edit rng)
  animal.graze(Budget { grazing: 201, body: 100 }, on_the_fell)
  expect (animal.left.weight(), animal.right.weight()) == (50, 51)
  animal.graze(Budget { grazing: 99, body: 100 }, on_the_fell)
  expect (animal.left.weight(), animal.right.weight()) == (50, 51)
}

test "a knock marks one side, and returns fainter in later sets" {
  var rng = random.new(1)
  var animal = wanderer(:bull, 3, 1, edit rng)
  animal.knock(4, :right, :kink, :bough)
  expect animal.is_wary() and animal.right.quirks.map(quirk => quirk.strength) == [100]
  for (year, strength) in [(2, 90), (3, 80), (4, 70)] {
    animal.regrow(year, edit rng)
    expect animal.right.quirks.map(quirk => quirk.strength) == [strength]
    expect animal.left.quirks.is_empty() and not animal.is_wary()
  }
}

test "the calf of two knocked parents has no quirks" (seed: u32) {
  var rng = random.new(seed)
  var mother = wanderer(:cow, 3, 1, edit rng), father = wanderer(:bull, 3, 1, edit rng)
  mother.knock(2, :left, :wave, :sparring)
  father.knock(7, :right, :burl, :bough)
  calf = calf_of(mother.nature, father.nature, Parents { mother: 0, father: 1 }, 2, seed)
  expect calf.age() == 0 and calf.left.quirks.is_empty() and calf.right.quirks.is_empty()
}

test "parents, calves and half siblings are close kin" {
  first = Parents { mother: 0, father: 1 }
  expect are_close_kin(4, first, 1, none) and are_close_kin(0, none, 4, first)
  expect are_close_kin(4, first, 5, Parents { mother: 2, father: 1 })
  expect not are_close_kin(4, first, 6, Parents { mother: 2, father: 3 })
  expect not are_close_kin(0, none, 1, none)
}
