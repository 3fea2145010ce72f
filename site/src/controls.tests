// A way to use each control, for tests that try them all.
import test_tabs { BrowserTab, wait }
import ./pages { type_name }
import ./rules/herd { Herd }
import ./rules/samples { pass_summer }

// Each way in which the keeper can change the herd.
pub type Control =
  | week
  | run
  | winter
  | spring
  | pasture
  | lick
  | companion
  | planned_pasture
  | planned_lick
  | rename
  | release
  | new_herd

// Brings a herd to the first date at which `control` can be used.
pub fn ready_for(control: Control, take kept: Herd) -> Herd {
  if control is :winter | :spring | :release { pass_summer(edit kept) }
  if control is :spring | :release { kept.shed() }
  kept
}

// Does all but the last press, and returns what's left to be pressed.
pub fn begin(tab: BrowserTab, control: Control) -> Text {
  match control {
    :week => "One week"
    :run => "Let them grow"
    :winter => "Wait for winter"
    :spring => "Wait for spring"
    :pasture => "Kelp shore"
    :lick => "Ash"
    :companion => "Companion"
    :planned_pasture => "Aila’s pasture in weeks 5–8"
    :planned_lick => "Aila’s lick in weeks 9–12"
    :rename => {
      type_name(tab, "Aila", "Elle")
      "Save"
    }
    :release => {
      tab.click("Let Aila go")
      "Let go"
    }
    :new_herd => {
      tab.click("New herd…")
      "Start over"
    }
  }
}

pub fn finish(tab: BrowserTab, control: Control, last: Str) {
  match control {
    :companion => tab.type(last, "Biera (calm bull)")
    :planned_pasture => tab.type(last, "Birch wood")
    :planned_lick => tab.type(last, "Salt")
    else => tab.click(last)
  }

  if control == :run { wait(400ms) }
}
