// The herd that's saved in this browser, and the only ways in which the page changes it.
import storage
import ./rules/care { Name }
import ./rules/founding
import ./rules/grazing { Lick, Pasture }
import ./rules/reindeer { Id }
import ./rules/steps { Step }

// This seed was picked for its two families, which are easy to tell apart.
const first_seed = 36631

live saved = storage.slot("herd", founding.founded(first_seed))

pub live herd = @saved.value
pub live is_unreadable = @saved.is_unreadable

// The first look is at the bull with the finest antlers.
var picked: Id = 3

// The animal that's being tended. If the one that was picked has gone, another takes its place.
pub live chosen: Id = if @herd.is_home(@picked) { @picked } else { @herd.at_home().first() else 0 }

pub fn choose(id: Id) { @picked = id }

pub fn pass_week() { change(:pass_week) }

pub fn shed() { change(:shed) }

pub fn begin_spring() { change(:begin_spring) }

pub fn move(id: Id, pasture: Pasture) { change(:move(id, pasture)) }

pub fn set_lick(id: Id, lick: Lick) { change(:set_lick(id, lick)) }

pub fn set_companion(id: Id, other: Id?) { change(:set_companion(id, other)) }

pub fn rename(id: Id, name: Name) { change(:rename(id, name)) }

pub fn release(id: Id) { change(:release(id)) }

// While the save can't be read, the slot holds a stand-in, which mustn't be saved in its place.
fn change(step: Step) {
  // Another tab may have saved something that this one hasn't heard of.
  @saved.read_again()
  if not @saved.is_unreadable { @saved.change(herd => steps.apply(edit herd, step)) }
}

// This replaces the herd and its wall, for good.
pub fn start_over() {
  @saved.set(founding.founded(u32(Random.below(1_000_000_000))))
}
