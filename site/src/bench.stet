// Which pairs have been taken to the bench to compare. They stay on the wall all the while.
import ./keeper
import ./rules/gallery { Pair }
import ./rules/reindeer { Id }
import ./screens

var picked: List<Pair>? = none

// Another tab may have started a new herd, whose wall doesn't have what was picked.
pub live pairs = (@picked else gallery.suggestion(keeper.herd)).filter(
  pair => pair.antler(keeper.herd, :left) is not none
)

pub fn toggle(pair: Pair) { @picked = gallery.toggled(@pairs, pair) }

pub fn show(take chosen: List<Pair>) { @picked = chosen }

pub fn reset() { @picked = none }

// Goes to the wall, with an animal's latest sets on the bench.
pub fn show_life(id: Id) {
  latest = gallery.life(keeper.herd, id).last() else return
  show(gallery.with_other_years(keeper.herd, latest))
  screens.open(:wall)
}
