// The herd that's saved in this browser, and the only ways in which the page changes it.
import storage
import widgets/toasts
import ./rules/care { Name }
import ./rules/founding
import ./rules/grazing { Lick, Pasture }
import ./rules/reindeer { Id }
import ./rules/steps { Scene, Step }
import ./saves
import ./stakes { Stake }

// This seed was picked for its two families, which are easy to tell apart.
const first_seed = 36631

const save_key = "herd"
const out_of_date = "The herd has changed in another tab, so that wasn’t done."

live saved = storage.slot(
  save_key,
  founding.founded(first_seed),
  from_text: saves.read_herd,
  to_text: saves.write_herd,
  shows_notice: false,
)

pub live herd = @saved.value
pub live is_unreadable = @saved.is_unreadable
pub live is_unsaved = @saved.has_failed

// While the save can't be read, `herd` is only a stand-in, and there's no scene.
pub live scene: Scene? = if @is_unreadable { none } else { Scene.of(@herd) }

// The first look is at the bull with the finest antlers.
var picked: Id = 3

// The animal that's being tended. If the one that was picked has gone, another takes its place.
pub live chosen: Id = if @herd.is_home(@picked) { @picked } else { @herd.at_home().first() else 0 }

pub fn choose(id: Id) { @picked = id }

// Returns whether the week passed.
pub fn pass_week() -> Bool { change(:pass_week, @scene) }

pub fn shed() { _ = change(:shed, @scene) }

// Returns whether spring came.
pub fn begin_spring() -> Bool { change(:begin_spring, @scene) }

pub fn move(id: Id, pasture: Pasture) { _ = change(:move(id, pasture), @scene) }

pub fn set_lick(id: Id, lick: Lick) { _ = change(:set_lick(id, lick), @scene) }

pub fn set_companion(id: Id, other: Id?) { _ = change(:set_companion(id, other), @scene) }

pub fn rename(id: Id, name: Name) { _ = change(:rename(id, name), @scene) }

// `seen` is the scene in which the keeper was asked, which may be long before their yes.
pub fn release(id: Id, seen: Scene?) { _ = change(:release(id), seen) }

// Takes a step, unless the saved herd is no longer the one that it was chosen for.
fn change(step: Step, take seen: Scene?) -> Bool {
  // Another tab may have saved something that this one hasn't heard of.
  @saved.read_again()
  if @is_unreadable or @scene != seen {
    toasts.show(out_of_date, kind: :warning)
    return false
  }

  @saved.change(herd => steps.apply(edit herd, step))
  true
}

// The save just as the browser has it, whether or not it can be read.
pub fn saved_text() -> Text? { Storage.get(:local, save_key) }

pub fn stake() -> Stake { Stake.of(@scene, saved_text()) }

// This replaces the herd that the keeper was asked about, and its wall, for good. Its summer may
// have gone on behind the question, so the date isn't compared.
pub fn start_over(told: Stake) {
  @saved.read_again()
  if not stake().is_like(told) {
    toasts.show(out_of_date, kind: :warning)
    return
  }

  // A slot won't write over text that it can't read unless it can keep a copy, which may not fit.
  if told.unreadable is not none and Storage.set(:local, save_key, none) { @saved.read_again() }
  @saved.set(founding.founded(u32(Random.below(1_000_000_000))))
}
