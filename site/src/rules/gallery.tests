import ./founding { founded }
import ./samples { pass_year }

fn pair(animal: Id, year: Int) -> Pair { Pair { animal, year } }

// In every new herd, 4 is the calf of 0 and 1 from year 2. In year 1, they were 3 and 6.
test "parents are shown at the age that's nearest to their calf's" {
  var herd = founded(1)
  for _ in 0..2 { pass_year(edit herd) }

  expect with_parents(herd, pair(4, 6)) == [pair(0, 2), pair(4, 6), pair(1, 1)]
  expect with_parents(herd, pair(0, 3)) == [pair(0, 3)]
}

test "a set is shown among its neighbors, in order" {
  herd = founded(1)
  expect with_other_years(herd, pair(0, 4)) == [pair(0, 2), pair(0, 3), pair(0, 4)]
  expect with_other_years(herd, pair(0, 2)) == [pair(0, 1), pair(0, 2), pair(0, 3)]
  expect with_other_years(herd, pair(5, 3)) == [pair(5, 3), pair(5, 4)]
}

test "a bare wall suggests nothing" {
  expect suggestion(samples.trio()).is_empty()
  expect suggestion(founded(1)) == [pair(0, 1), pair(4, 4), pair(1, 1)]
}
