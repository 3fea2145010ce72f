// How the herd is read from the browser's storage.
import json
import ./rules/herd { Herd }

// A name that this version doesn't know makes the save unreadable, since the next step would save
// the herd without it.
pub fn read_herd(saved: Str) -> Herd? {
  some(json.decode_strict<Herd>(saved)) catch _ { none }
}
