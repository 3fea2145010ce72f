test "a bump comes back on its own side, fainter each year" {
  early = Bump { year: 2, week: 3, side: :left, kind: :kink, cause: :bough }
  other = Bump { year: 3, week: 5, side: :right, kind: :burl, cause: :sparring }
  late = Bump { year: 5, week: 0, side: :left, kind: :wave, cause: :driftwood }
  expect quirks_from([early, other, late], :left, 5)
    == [Quirk { bump: early, strength: 70 }, Quirk { bump: late, strength: 100 }]
  expect quirks_from([early, other, late], :right, 6) == [Quirk { bump: other, strength: 70 }]
  expect [1, 2, 3, 11, 12, 40].map(year => early.strength_in(year)) == [0, 100, 90, 10, 0, 0]
}
