// A proof that a choice which is taken straight back leaves the very same herd. Nothing calls it.
part of steps

pub fn leaves_no_trace(edit herd: Herd, choice: Choice) {
  claim herd == old herd

  standings = herd.standings()
  apply(edit herd, :choice(choice))
  apply(edit herd, :take_back(standings))
}
