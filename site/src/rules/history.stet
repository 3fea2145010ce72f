// The keeper's latest choices, which can be taken back. They're never saved.
import ./care { Standing }
import ./herd { Herd }
import ./steps { Choice, Step }

const most_remembered = 10

// `without` is how the animals would stand today if neither it nor any later choice had been made.
pub data MadeChoice { choice: Choice, without: List<Standing> }

pub type History {
  // The newest is last.
  choices: List<MadeChoice> = [],
  // The herd as these choices left it. They say nothing about any other.
  left: Frozen<Herd>? = none,
}
  claim @choices.size <= most_remembered

pub fn History.new() -> History { History {} }

fn History.is_about(self, herd: Herd) -> Bool { @left is some(left) and left.value == herd }

// The choice that would be taken back, if there is one.
pub fn History.latest(self, herd: Herd) -> MadeChoice? {
  if @is_about(herd) { @choices.last() } else { none }
}

spec fn after(herd: Herd, step: Step) -> Herd {
  var changed = herd
  steps.apply(edit changed, step)
  changed
}

// Takes a step, and returns the history that follows it.
pub fn History.take_step(self, edit herd: Herd, step: Step) -> History {
  // Remembering changes nothing that a step does, and only the latest choice is ever taken back.
  claim if step is :take_back(without) and @latest(old herd)?.without != without {
    herd == old herd
  } else {
    herd == after(old herd, step)
  }

  // A choice becomes the latest, unless it changed nothing. The ten newest are kept in order, and
  // taking one back uncovers the one before it.
  spec had = if @is_about(old herd) { @choices } else { [] }
  claim result.choices.is_empty() or result.is_about(herd)
  claim if step is :choice(choice) {
    all = if herd == old herd {
      had
    } else {
      had + [MadeChoice { choice, without: old herd.standings() }]
    }

    result.choices == all[max(0, all.size - 10)..]
  }

  claim if step is :take_back(without) {
    result.choices == (if had.last()?.without == without { had[..had.size - 1] } else { had })
  }

  // Once time has passed, the latest choice is the same one or there's none. Taking it back then
  // gives the herd that there would have been without it.
  claim if step is :time(_) and result.latest(herd) is some(carried) {
    @latest(old herd) is some(made)
      and carried.choice == made.choice
      and after(herd, :take_back(carried.without))
        == after(after(old herd, :take_back(made.without)), step)
  }

  var choices: List<MadeChoice> = if @is_about(herd) { @choices } else { [] }
  match step {
    :choice(choice) => {
      without = herd.standings()
      steps.apply(edit herd, step)
      if herd.standings() != without { choices.push(MadeChoice { choice, without }) }
      if choices.size > most_remembered { _ = choices.remove(0) }
    }
    // The newcomers' names, plans and pastures come from the choices.
    :time(:begin_spring) => {
      steps.apply(edit herd, step)
      choices.clear()
    }
    :time(_) => {
      steps.apply(edit herd, step)
      if @left is some(earlier) { choices = outlasting(choices, step, earlier.value, herd) }

      // The latest choice that's left is the one from before, carried past this step.
      prove if choices.last() is some(carried) {
        @latest(old herd) is some(made) and made.carried_past(step, old herd, herd) == carried
      }
    }
    :take_back(without) => if choices.last()?.without == without {
      steps.apply(edit herd, step)
      _ = choices.pop()
    }
  }

  if choices.is_empty() { History() } else { History { choices, left: Frozen.of(herd) } }
}

// Time has passed. That settles the newest choice that anything has grown from, and all before it.
fn outlasting(choices: [MadeChoice], step: Step, earlier: Herd, now: Herd) -> List<MadeChoice> {
  var kept = List<MadeChoice>()
  for made in reverse choices {
    carried = made.carried_past(step, earlier, now) else break
    kept.insert(0, carried)
  }

  kept
}

// The choice as it's to be taken back after `step`, or none if that would leave a trace of it.
fn MadeChoice.carried_past(self, step: Step, earlier: Herd, now: Herd) -> MadeChoice? {
  var never_made = copy earlier
  never_made.restore(@without)
  steps.apply(edit never_made, step)

  without = never_made.standings()
  var taken_back = copy now
  taken_back.restore(without)
  if taken_back == never_made { MadeChoice { choice: @choice, without } } else { none }
}
