// The keeper's latest choices, which can be taken back. They're never saved.
import ./care { Standing }
import ./herd { Herd }
import ./steps { Step }

const most_remembered = 10

// `without` is how the animals would stand if the step had never been taken.
pub data Choice { step: Step, without: List<Standing> }

pub type History {
  // The newest is last.
  choices: List<Choice> = [],
  // The herd as these choices left it. They say nothing about any other.
  left: Frozen<Herd>? = none,
}
  claim @choices.size <= most_remembered

pub fn History.new() -> History { History {} }

fn History.is_about(self, herd: Herd) -> Bool { @left is some(left) and left.value == herd }

// The choice that would be taken back, if there is one.
pub fn History.latest(self, herd: Herd) -> Choice? {
  if @is_about(herd) { @choices.last() } else { none }
}

// Takes a step, and returns the history that follows it.
pub fn History.take_step(self, edit herd: Herd, step: Step) -> History {
  var choices: List<Choice> = if @is_about(herd) { @choices } else { [] }
  match step {
    :pass_week | :shed | :begin_spring => {
      steps.apply(edit herd, step)
      choices.clear()
    }
    :take_back(without) => if choices.last()?.without == without {
      steps.apply(edit herd, step)
      _ = choices.pop()
    }
    else => {
      without = herd.standings()
      steps.apply(edit herd, step)
      if herd.standings() != without { choices.push(Choice { step, without }) }
      if choices.size > most_remembered { _ = choices.remove(0) }
    }
  }

  if choices.is_empty() { History() } else { History { choices, left: Frozen.of(herd) } }
}
