// The herd that's saved in this browser, and the only ways in which the page changes it.
import storage
import ./rules/founding

// This seed was picked for its two families, which are easy to tell apart.
const first_seed = 36631

live saved = storage.slot("herd", founding.founded(first_seed))

pub live herd = @saved.value
