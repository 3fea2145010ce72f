import ./samples { first_herd, hilla, paju, routa, ruska }

// A herd, and the choices that one tab has made for it.
data Keeper { herd: Herd = first_herd(), history: History = History() }

fn Keeper.take_step(edit self, step: Step) { @history = @history.take_step(edit @herd, step) }

fn Keeper.named(self) -> Step? { @history.latest(@herd)?.step }

fn Keeper.take_back(edit self) {
  choice = @history.latest(@herd) else panic("there's nothing to take back")
  @take_step(:take_back(choice.without))
}

test "choices are taken back newest first, and one that changed nothing doesn't count" {
  var keeper = Keeper {}
  keeper.take_step(:set_companion(hilla, ruska))
  paired = keeper.herd
  keeper.take_step(:rename(routa, "Tuisku"))
  idle: List<Step> = [
    :move(paju, :fell),
    :rename(paju, "Ilta"),
    :release(paju),
    :plan_lick(paju, :high, none),
  ]
  for step in idle { keeper.take_step(step) }

  expect keeper.named() == :rename(routa, "Tuisku")
  keeper.take_back()
  expect keeper.herd == paired and keeper.named() == :set_companion(hilla, ruska)
  keeper.take_back()
  expect keeper.herd == first_herd() and keeper.named() is none
}

test "only the last ten choices are remembered" {
  var keeper = Keeper {}
  for count in 1..=12 { keeper.take_step(:rename(paju, "Paju {count}")) }
  for _ in 0..10 { keeper.take_back() }
  expect keeper.herd.members[paju].name == "Paju 2" and keeper.named() is none
}

test "a choice that isn't the latest isn't taken back" {
  var keeper = Keeper {}
  keeper.take_step(:move(paju, :shore))
  keeper.take_step(:set_lick(paju, :ash))
  both = keeper.herd
  keeper.take_step(:take_back(first_herd().standings()))
  expect keeper.herd == both and keeper.named() == :set_lick(paju, :ash)
}

test "what someone else has done to the herd is never taken back" {
  theirs: Step = each(:set_lick(routa, :salt), :pass_week)
  var keeper = Keeper {}
  keeper.take_step(:move(paju, :shore))
  steps.apply(edit keeper.herd, theirs)
  shared = keeper.herd
  expect keeper.named() is none
  keeper.take_step(:take_back(first_herd().standings()))
  expect keeper.herd == shared

  keeper.take_step(:move(hilla, :mire))
  keeper.take_back()
  expect keeper.herd == shared and keeper.named() is none
}

test "a choice stays once a week has grown from it" {
  var keeper = Keeper {}
  keeper.take_step(:move(paju, :shore))
  keeper.take_step(:pass_week)
  expect keeper.named() is none
}
