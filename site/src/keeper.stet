// The herd that's saved in this browser, and the only ways in which the page changes it.
import storage
import ./rules/care { Name }
import ./rules/founding
import ./rules/grazing { Lick, Pasture }
import ./rules/herd { Herd }
import ./rules/reindeer { Id }

// This seed was picked for its two families, which are easy to tell apart.
const first_seed = 36631

live saved = storage.slot("herd", founding.founded(first_seed))

pub live herd = @saved.value
pub live is_unreadable = @saved.is_unreadable

// The first look is at the bull with the finest antlers.
var picked: Id = 3

// The animal that's being tended. If the one that was picked has gone, another takes its place.
pub live chosen: Id = if @herd.is_home(@picked) { @picked } else { @herd.at_home().first() else 0 }

pub fn choose(id: Id) { @picked = id }

pub fn pass_week() { change(herd => herd.pass_week()) }

pub fn shed() { change(herd => herd.shed()) }

pub fn begin_spring() { change(herd => herd.begin_spring()) }

pub fn move(id: Id, pasture: Pasture) { change(herd => herd.move(id, pasture)) }

pub fn set_lick(id: Id, lick: Lick) { change(herd => herd.set_lick(id, lick)) }

pub fn set_companion(id: Id, other: Id?) { change(herd => herd.set_companion(id, other)) }

pub fn rename(id: Id, name: Name) { change(herd => herd.rename(id, name)) }

pub fn release(id: Id) { change(herd => herd.release(id)) }

// While the save can't be read, the slot holds a stand-in, which mustn't be saved in its place.
fn change(make_change: pure fn(edit Herd)) {
  // Another tab may have saved something that this one hasn't heard of.
  @saved.read_again()
  if not @saved.is_unreadable { @saved.change(make_change) }
}

// This replaces the herd and its wall, for good.
pub fn start_over() {
  @saved.set(founding.founded(u32(Random.below(1_000_000_000))))
}
