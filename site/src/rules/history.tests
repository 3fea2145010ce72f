import random
import ./samples { any_step, first_herd, hilla, ilta, paju, pass_to_winter, routa, ruska }

// A herd, and the choices that one tab has made for it.
data Keeper { herd: Herd = first_herd(), history: History = History() }

fn Keeper.take_step(edit self, step: Step) { @history = @history.take_step(edit @herd, step) }

fn Keeper.choose(edit self, choice: Choice) { @take_step(:choice(choice)) }

fn Keeper.named(self) -> Choice? { @history.latest(@herd)?.choice }

fn Keeper.take_back(edit self) {
  choice = @history.latest(@herd) else panic("there's nothing to take back")
  @take_step(:take_back(choice.without))
}

test "choices are taken back newest first, and one that changed nothing doesn't count" {
  var keeper = Keeper {}
  keeper.choose(:set_companion(hilla, ruska))
  paired = keeper.herd
  keeper.choose(:rename(routa, "Tuisku"))
  idle: List<Choice> = [
    :move(paju, :fell),
    :rename(paju, "Ilta"),
    :release(paju),
    :plan_lick(paju, :high, none),
  ]
  for choice in idle { keeper.choose(choice) }

  expect keeper.named() == :rename(routa, "Tuisku")
  keeper.take_back()
  expect keeper.herd == paired and keeper.named() == :set_companion(hilla, ruska)
  keeper.take_back()
  expect keeper.herd == first_herd() and keeper.named() is none
}

test "only the last ten choices are remembered" {
  var keeper = Keeper {}
  for count in 1..=12 { keeper.choose(:rename(paju, "Paju {count}")) }
  for _ in 0..10 { keeper.take_back() }
  expect keeper.herd.members[paju].name == "Paju 2" and keeper.named() is none
}

test "a choice that isn't the latest isn't taken back" {
  var keeper = Keeper {}
  keeper.choose(:move(paju, :shore))
  keeper.choose(:set_lick(paju, :ash))
  both = keeper.herd
  keeper.take_step(:take_back(first_herd().standings()))
  expect keeper.herd == both and keeper.named() == :set_lick(paju, :ash)
}

test "what someone else has done to the herd is never taken back" {
  theirs: Step = each(:choice(:set_lick(routa, :salt)), :time(:pass_week))
  var keeper = Keeper {}
  keeper.choose(:move(paju, :shore))
  steps.apply(edit keeper.herd, theirs)
  shared = keeper.herd
  expect keeper.named() is none
  keeper.take_step(:take_back(first_herd().standings()))
  expect keeper.herd == shared

  keeper.choose(:move(hilla, :mire))
  keeper.take_back()
  expect keeper.herd == shared and keeper.named() is none
}

test "a choice stays once a week has grown from it, and so do those before it" {
  grown_from: Choice = each(
    :move(paju, :shore),
    :set_lick(paju, :ash),
    :set_companion(ruska, none),
    :plan_pasture(paju, :high, :mire),
  )
  var keeper = Keeper {}
  keeper.choose(:rename(hilla, "Elle"))
  keeper.choose(grown_from)
  keeper.choose(:rename(routa, "Tuisku"))
  keeper.take_step(:time(:pass_week))
  keeper.take_back()
  expect keeper.named() is none and keeper.herd.season == :summer(8)
  expect [hilla, routa].map(id => keeper.herd.members[id].name) == ["Elle", "Routa"]
}

test "a plan that has just acted goes back with its move, until a week has grown by it" {
  var keeper = Keeper {}, untouched = first_herd()
  keeper.choose(:plan_pasture(paju, :late, :shore))
  keeper.take_step(:time(:pass_week))
  expect keeper.herd.members[paju].care.pasture == :shore

  var later = copy keeper
  later.take_step(:time(:pass_week))
  expect later.named() is none

  keeper.take_back()
  untouched.pass_week()
  expect keeper.herd == untouched
}

test "an autumn's choice can be taken back in winter, and a winter's can't in spring" {
  var keeper = Keeper {}, untouched = first_herd()
  samples.pass_summer(edit keeper.herd)
  keeper.choose(:set_companion(hilla, ruska))
  keeper.take_step(:time(:shed))
  keeper.take_back()
  pass_to_winter(edit untouched)
  expect keeper.herd == untouched

  keeper.choose(:release(ilta))
  keeper.take_step(:time(:begin_spring))
  expect keeper.named() is none
}

// A plain model, which takes a choice back by playing the whole year again without it.
data Diary { start: Herd, taken: List<Step> = [], remembered: Int = 0 }

fn replay(start: Herd, taken: [Step]) -> Herd {
  var herd = start
  for step in taken { steps.apply(edit herd, step) }
  herd
}

fn Diary.herd(self) -> Herd { replay(@start, @taken) }

fn Diary.take_step(edit self, step: Step) {
  if step == :time(:begin_spring) {
    self = Diary { start: replay(@herd(), [step]) }
  } else if step is :time(_) {
    @taken.push(step)
  } else if replay(@herd(), [step]) != @herd() {
    @taken.push(step)
    @remembered = min(@remembered + 1, 10)
  }
}

// Returns the latest choice, unless it's too far back or any antler would be different without it.
fn Diary.take_back(edit self) -> Choice? {
  if @remembered == 0 { return none }
  at = try @taken.find_last_where(step => step is :choice(_))
  rest = @taken[..at] + @taken[at + 1..]
  if replay(@start, rest).members.map(it => it.animal) != @herd().members.map(it => it.animal) {
    return none
  }

  :choice(latest) = copy @taken[at] else panic("it was found as one")
  (@taken, @remembered) = (rest, @remembered - 1)
  latest
}

test "taking back gives the herd of a keeper who never made the choice" {
  set_time_limit(120s)
  var rng = random.new(u64(each(0..30)))
  var keeper = Keeper {}, diary = Diary { start: first_herd() }, presses = 0
  for _ in 0..150 {
    if rng.chance(0.25) {
      named = keeper.named()
      expect named == diary.take_back()
      if named is none { continue }
      keeper.take_back()
      presses += 1
    } else {
      step: Step = if rng.chance(0.1) {
        :choice(:rename(rng.below(keeper.herd.members.size), "Elle {rng.below(3)}"))
      } else {
        any_step(keeper.herd, edit rng)
      }

      keeper.take_step(step)
      diary.take_step(step)
    }

    expect keeper.herd == diary.herd()
  }

  expect presses >= 5
}
