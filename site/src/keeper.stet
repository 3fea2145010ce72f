// The only ways in which the page changes the herd. Each acts just on what the keeper had seen.
import widgets/toasts
import ./rules/founding
import ./rules/herd { Herd }
import ./rules/history { History, MadeChoice }
import ./rules/reindeer { Id }
import ./rules/steps { Choice, Scene, Step }
import ./saving
import ./stakes { Stake }

const out_of_date = "The herd has changed in another tab, so that wasn’t done."

pub live herd = saving.herd

// While the save can't be read, `herd` is only a stand-in, and there's no scene.
pub live scene: Scene? = if saving.status == :unreadable { none } else { Scene.of(@herd) }

// A copy may have the seed of the herd that it replaces, so the screens start afresh at each one.
pub var replacements = 0
var last_scene: Scene? = none

task notice_copy_from_another_tab {
  restart on @scene

  if @scene is some(now)
      and @last_scene is some(last)
      and now.seed == last.seed
      and now.undoes(last) {
    @replacements += 1
  }

  @last_scene = @scene
}

var history = History()

// The choice that would be taken back, if there is one.
pub live latest_choice = @history.latest(@herd)

// Returns whether the week passed.
pub fn pass_week() -> Bool { change(:time(:pass_week), @scene) }

pub fn shed() { _ = change(:time(:shed), @scene) }

// Returns whether spring came.
pub fn begin_spring() -> Bool { change(:time(:begin_spring), @scene) }

pub fn choose(choice: Choice) { _ = change(:choice(choice), @scene) }

// `seen` is the scene in which the keeper was asked, which may be long before their yes.
pub fn release(id: Id, seen: Scene?) { _ = change(:choice(:release(id)), seen) }

// `named` is the choice that the page showed.
pub fn take_back(named: MadeChoice) {
  if is_still_so(() => @latest_choice == named) { _ = change(:take_back(named.without), @scene) }
}

// Takes a step, unless the saved herd is no longer the one that it was chosen for.
fn change(step: Step, take seen: Scene?) -> Bool {
  if not is_still_so(() => @scene is not none and @scene == seen) { return false }
  var changed = copy @herd
  @history = @history.take_step(edit changed, step)
  saving.save(changed)
  true
}

// Catches up with other tabs, and tells the keeper if things are then no longer as they saw them.
fn is_still_so(is_as_seen: fn() -> Bool) -> Bool {
  saving.catch_up()
  if is_as_seen() { return true }
  toasts.show(out_of_date, kind: :warning)
  false
}

pub fn stake() -> Stake { Stake.of(@scene, saving.saved_text()) }

// This replaces the herd that the keeper was asked about, and its wall, for good. Its summer may
// have gone on behind the question, so the date isn't compared.
pub fn start_over(told: Stake) {
  if not is_still_so(() => stake().is_like(told)) { return }

  // An unreadable save goes even if the new herd can't be saved, whereas it outlasts such a copy.
  if told.unreadable is not none { saving.erase() }
  saving.replace(founding.founded(u32(Random.below(1_000_000_000))))
  @history = History()
}

// This replaces the herd and its wall with a copy's, for good. Returns whether it did.
pub fn open_copy(opened: Herd, told: Stake) -> Bool {
  if not is_still_so(() => stake() == told) { return false }
  saving.replace(opened, unreadable: told.unreadable)
  @history = History()
  @replacements += 1
  @last_scene = @scene
  true
}
