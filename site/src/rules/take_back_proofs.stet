// A proof that a choice which is taken straight back leaves the very same herd. Nothing calls it.
part of steps

pub fn leaves_no_trace(edit herd: Herd, step: Step) {
  proved require is_choice(step)
  claim herd == old herd

  standings = herd.standings()
  apply(edit herd, step)
  apply(edit herd, :take_back(standings))
}
