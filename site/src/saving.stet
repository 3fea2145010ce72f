// The herd on the screen, and how it's kept in the browser's storage. Only keeper.stet changes it.
import storage
import ./rules/founding
import ./rules/herd { Herd }
import ./saves

// This seed was picked for its two families, which are easy to tell apart.
const first_seed = 36631

const save_key = "herd"

// How the herd on the screen stands to the browser's save.
pub type Status =
  // It's the herd that's saved, or a first visit's while nothing is.
  | saved
  // The save can't be read, and the herd is only a stand-in.
  | unreadable
  // The browser refused it. Each step tries again.
  | refused
  // The browser refused it, and then another tab saved something else, which no step writes over.
  | overtaken

// What's known about a herd that the browser has refused.
data Failure {
  // The save that it was to replace.
  replaceable: Text?,
  is_overtaken: Bool = false,
  // The slot holds on to a refused herd, unless `replaceable` can't be read. Then it waits here.
  waiting: Herd? = none,
}

var failure: Failure? = none

live slot = storage.slot(
  save_key,
  founding.founded(first_seed),
  from_text: saves.read_herd,
  to_text: saves.write_herd,
  shows_notice: false,
)

// A slot that holds a refused herd doesn't tell of other tabs' saves.
live other_tabs = storage.watch(save_key, on.outside_change: check_for_other_save())

pub live herd = @failure?.waiting else @slot.value

pub live status: Status = match @failure {
  none => if @slot.is_unreadable { :unreadable } else { :saved }
  some(failure) => if failure.is_overtaken { :overtaken } else { :refused }
}

pub live is_unsaved = @failure is not none

// The save just as the browser has it, whether or not it can be read.
pub fn saved_text() -> Text? { Storage.get(:local, save_key) }

// Takes in whatever another tab has saved that this one hasn't heard of.
pub fn catch_up() {
  @slot.read_again()
  check_for_other_save()
}

// Storage that has been cleared holds nobody's change.
fn check_for_other_save() {
  if edit @failure is some(failure) {
    failure.is_overtaken = saved_text() is some(text) and failure.replaceable != text
  }
}

// Saves what a step has made of the herd on the screen. The caller has just caught up.
pub fn save(take kept: Herd) {
  if @status == :overtaken {
    keep_unsaved(kept)
    return
  }

  // A waiting herd still has the unreadable save in its way, unless the storage has been cleared.
  is_in_the_way = @failure?.waiting is not none and saved_text() is not none
  replace(kept, unreadable: if is_in_the_way { @failure?.replaceable } else { none })
}

// Puts a herd on the screen, and leaves the other tab's save alone.
fn keep_unsaved(take kept: Herd) {
  if edit @failure is some(failure) and failure.waiting is not none {
    failure.waiting = kept
    return
  }

  // A slot's `change` doesn't write over the other tab's save. If taking back has left nothing
  // unsaved, it goes back to following that tab.
  @slot.change(held => held = copy kept)
  if not @slot.has_failed { @failure = none }
}

// Puts a herd on the screen, and in place of the save. `unreadable` is that save, if it can't be
// read. If the browser refuses the herd, the save stays as it was.
pub fn replace(take kept: Herd, unreadable: Text? = none) {
  // The slot would keep a copy of such text, which may not fit, so this writes over it first.
  if unreadable is not none
      and not Storage.set_if_unchanged(:local, save_key, unreadable, saves.write_herd(kept)) {
    @failure = Failure { replaceable: unreadable, waiting: kept }
    check_for_other_save()
    return
  }

  @slot.set(kept)
  @failure = if @slot.has_failed { Failure { replaceable: saved_text() } } else { none }
}

// Removing a save needs no room, so this works even when the storage is full.
pub fn erase() {
  if Storage.set(:local, save_key, none) { @slot.read_again() }
}
