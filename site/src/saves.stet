// How the herd is written as text and read back, for the browser's storage and for a copy.
import json
import ./rules/herd { Herd }

// A name that this version doesn't know makes the save unreadable, since the next step would save
// the herd without it.
pub fn read_herd(saved: Str) -> Herd? {
  some(json.decode_strict<Herd>(saved)) catch _ { none }
}

pub fn write_herd(herd: Herd) -> Text {
  claim read_herd(result) == herd

  json.encode(herd)
}
