// Which pairs have been taken to the bench to compare. They stay on the wall all the while.
import ./keeper
import ./rules/gallery { Pair }

var picked: List<Pair>? = none

// Another tab may have started a new herd, whose wall doesn't have what was picked.
pub live pairs = (@picked else gallery.suggestion(keeper.herd)).filter(
  pair => pair.antler(keeper.herd, :left) is not none
)

pub fn toggle(pair: Pair) { @picked = gallery.toggled(@pairs, pair) }

pub fn show(take chosen: List<Pair>) { @picked = chosen }
