// The herd that's saved in this browser, and the only ways in which the page changes it.
import storage
import widgets/toasts
import ./rules/care { Name }
import ./rules/founding
import ./rules/grazing { Lick, Pasture }
import ./rules/herd { Herd }
import ./rules/history { Choice, History }
import ./rules/plan { Part }
import ./rules/reindeer { Id }
import ./rules/steps { Scene, Step }
import ./saves
import ./stakes { Stake }

// This seed was picked for its two families, which are easy to tell apart.
const first_seed = 36631

const save_key = "herd"
const out_of_date = "The herd has changed in another tab, so that wasn’t done."

live saved = storage.slot(
  save_key,
  founding.founded(first_seed),
  from_text: saves.read_herd,
  to_text: saves.write_herd,
  shows_notice: false,
)

// A copy that has been opened in place of an unreadable save, and hasn't yet been written over it.
var waiting: Herd? = none

pub live herd = @waiting else @saved.value
pub live is_unreadable = @saved.is_unreadable and @waiting is none
pub live is_unsaved = @saved.has_failed or @waiting is not none

// While the herd is unsaved, this is the one save that it may be written over.
var replaceable: Text? = none

// Whether the herd is unsaved, and another tab has saved something else in that one's place.
pub var is_overtaken = false

live other_tabs = storage.watch(save_key, on.outside_change: check_for_other_save())

// While the save can't be read, `herd` is only a stand-in, and there's no scene.
pub live scene: Scene? = if @is_unreadable { none } else { Scene.of(@herd) }

// A copy may have the seed of the herd that it replaces, so the screens start afresh at each one.
pub var replacements = 0
var last_scene: Scene? = none

task notice_copy_from_another_tab {
  restart on @scene

  if @scene is some(now)
      and @last_scene is some(last)
      and now.seed == last.seed
      and now.undoes(last) {
    @replacements += 1
  }

  @last_scene = @scene
}

var history = History()

// The choice that would be taken back, if there is one.
pub live latest_choice = @history.latest(@herd)

// Returns whether the week passed.
pub fn pass_week() -> Bool { change(:pass_week, @scene) }

pub fn shed() { _ = change(:shed, @scene) }

// Returns whether spring came.
pub fn begin_spring() -> Bool { change(:begin_spring, @scene) }

pub fn move(id: Id, pasture: Pasture) { _ = change(:move(id, pasture), @scene) }

pub fn set_lick(id: Id, lick: Lick) { _ = change(:set_lick(id, lick), @scene) }

pub fn set_companion(id: Id, other: Id?) { _ = change(:set_companion(id, other), @scene) }

pub fn plan_pasture(id: Id, part: Part, pasture: Pasture?) {
  _ = change(:plan_pasture(id, part, pasture), @scene)
}

pub fn plan_lick(id: Id, part: Part, lick: Lick?) { _ = change(:plan_lick(id, part, lick), @scene) }

pub fn rename(id: Id, name: Name) { _ = change(:rename(id, name), @scene) }

// `seen` is the scene in which the keeper was asked, which may be long before their yes.
pub fn release(id: Id, seen: Scene?) { _ = change(:release(id), seen) }

// `named` is the choice that the page showed.
pub fn take_back(named: Choice) {
  catch_up()
  if @latest_choice != named {
    toasts.show(out_of_date, kind: :warning)
    return
  }

  _ = change(:take_back(named.without), @scene)
}

// Takes a step, unless the saved herd is no longer the one that it was chosen for.
fn change(step: Step, take seen: Scene?) -> Bool {
  catch_up()
  if @is_unreadable or @scene != seen {
    toasts.show(out_of_date, kind: :warning)
    return false
  }

  // After a failed save, a slot mistakes cleared storage for another tab's change.
  if @is_unsaved and @replaceable is not none and saved_text() is none { save_afresh(@herd) }

  (so_far, was_unsaved) = (@history, @is_unsaved)
  if edit @waiting is some(waiting) {
    @history = so_far.take_step(edit waiting, step)
    save_waiting()
  } else {
    @history = @saved.change(herd => so_far.take_step(edit herd, step))
  }

  if not was_unsaved { note_replaceable() }
  true
}

// The save just as the browser has it, whether or not it can be read.
pub fn saved_text() -> Text? { Storage.get(:local, save_key) }

// Takes in whatever another tab has saved that this one hasn't heard of.
pub fn catch_up() {
  @saved.read_again()
  check_for_other_save()
}

fn check_for_other_save() {
  @is_overtaken = @is_unsaved and saved_text() is some(text) and @replaceable != text
}

// This tab has just tried to write over the save, as it had a right to.
fn note_replaceable() {
  @replaceable = if @is_unsaved { saved_text() } else { none }
  @is_overtaken = false
}

// Writes over whatever is saved.
fn save_afresh(take kept: Herd) {
  @waiting = none
  @saved.set(kept)
  note_replaceable()
}

pub fn stake() -> Stake { Stake.of(@scene, saved_text()) }

// This replaces the herd that the keeper was asked about, and its wall, for good. Its summer may
// have gone on behind the question, so the date isn't compared.
pub fn start_over(told: Stake) {
  catch_up()
  if not stake().is_like(told) {
    toasts.show(out_of_date, kind: :warning)
    return
  }

  // A slot won't write over text that it can't read unless it can keep a copy, which may not fit.
  if told.unreadable is not none and Storage.set(:local, save_key, none) { @saved.read_again() }
  @history = History()
  save_afresh(founding.founded(u32(Random.below(1_000_000_000))))
}

// This replaces the herd and its wall with a copy's, for good. Returns whether it did.
pub fn open_copy(opened: Herd, told: Stake) -> Bool {
  catch_up()
  if stake() != told {
    toasts.show(out_of_date, kind: :warning)
    return false
  }

  if told.unreadable is none {
    save_afresh(opened)
  } else {
    @waiting = opened
    @replaceable = told.unreadable
    save_waiting()
    check_for_other_save()
  }

  @history = History()
  @replacements += 1
  @last_scene = @scene
  true
}

// This goes around the slot, which would keep the unreadable text too. It's a single write, so that
// text is still there if the herd doesn't fit.
fn save_waiting() {
  opened = @waiting else return
  if Storage.set_if_unchanged(:local, save_key, @replaceable, saves.write_herd(opened)) {
    save_afresh(opened)
  }
}
