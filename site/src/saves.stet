// How the herd is read from the browser's storage.
import json
import ./rules/herd { Herd }

pub fn read_herd(saved: Str) -> Herd? { json.try_decode<Herd>(saved) }
