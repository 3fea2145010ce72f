// Damages a saved herd in every place, one at a time. Each result has to be refused, or else be a
// herd that the page can show and go on with.
import json
import ./art/field
import ./art/plaque
import ./art/antlers { Rack }
import ./rules/forecast
import ./rules/gallery
import ./rules/herd { Herd }
import ./rules/samples { pass_year }
import ./rules/spring
import ./saves { first_version, read_herd }
import ./words

const number_bytes = ascii_set("-0123456789")

const odd_numbers: List<Text> = [
  "-1", "0", "1", "40", "1000", "9223372036854775807", "-9223372036854775808",
]

// Each word is swapped for the next in its group.
const word_groups: List<List<Text>> = [
  ["cow", "bull"],
  ["left", "right"],
  ["beam", "brow", "bez", "back", "crown", "point"],
  ["shore", "mire", "birch", "fell"],
  ["kink", "wave", "burl"],
]

// The bytes in `from..to` are replaced by `text`.
data Damage { from: Size, to: Size, text: Text }

fn Damage.done_to(self, saved: Str) -> Text { "{saved[..@from]}{@text}{saved[@to..]}" }

fn damages(saved: Str) -> List<Damage> {
  var found = List<Damage>()
  var opened = List<Size>()
  for at in 1..saved.size - 1 {
    match saved[at] {
      '{' | '[' => opened.push(at)
      '}' | ']' => if opened.pop() is some(from) {
        found.append(damages_to_part(saved, from, at + 1))
      }
      else => if saved[at - 1] is ':' | '[' | ',' { found.append(damages_to_value(saved, at)) }
    }
  }

  found
}

// A record or a list is emptied or nulled, and one that's in a list is dropped or doubled.
fn damages_to_part(saved: Str, from: Size, to: Size) -> List<Damage> {
  part = saved[from..to]
  if saved[from - 1] == ':' {
    return ["null", "[]", "\{}"].map(text => Damage { from, to, text })
  }

  dropped = if saved[to] == ',' {
    Damage { from, to: to + 1, text: "" }
  } else {
    Damage { from: if saved[from - 1] == ',' { from - 1 } else { from }, to, text: "" }
  }

  [dropped, Damage { from, to, text: "{part},{part}" }]
}

fn damages_to_value(saved: Str, from: Size) -> List<Damage> {
  if number_bytes.has(saved[from]) {
    to = saved.bytes.skip(from, number_bytes)
    return odd_numbers.map(text => Damage { from, to, text })
  }

  var swaps: List<(Text, Text)> = [("true", "false"), ("false", "true")]
  for group in word_groups {
    for at, word in group {
      swaps.push(("\"{word}\"", "\"{group[(at + 1) % group.size]}\""))
    }
  }

  swaps
    .filter(((word, _)) => saved[from..].starts_with(word))
    .map(((word, text)) => Damage { from, to: from + word.size, text })
}

// Works out what the screens show, short of painting it.
fn look_at(herd: Herd) {
  expect field.places(herd).size == herd.at_home().size
  for id in herd.at_home() {
    _ = (words.origin(herd, id), spring.outlook(herd.members, id), herd.budget(id, 0).spare())
    _ = Rack.of(herd.members[id].animal, 12.0)
  }

  for told in forecast.forecasts(herd) { _ = (Rack.of(told.finished, 12.0), told.barren_parts()) }

  pairs = gallery.pairs(herd)
  expect 2 * pairs.size == herd.wall.sheds.size
  for pair in pairs {
    expect plaque.rack_of(herd, pair) is not none
    expect gallery.with_parents(herd, pair).has(pair)
    expect gallery.with_other_years(herd, pair).has(pair)
  }
}

test "a damaged save is refused, or else can be shown and played on" {
  var refused = 0, played = 0
  for damage in damages(first_version) {
    var herd = read_herd(damage.done_to(first_version)) else {
      refused += 1
      continue
    }

    look_at(herd)
    due = herd.wall.sheds.size + 2 * herd.at_home().size
    pass_year(edit herd)
    expect herd.wall.sheds.size == due and read_herd(json.encode(herd)) == herd
    played += 1
  }

  expect refused > 1000 and played > 1000
}

// A stray letter is put in each field's name, and a new field is put in each record.
fn unknown_names(saved: Str) -> List<Damage> {
  var found = List<Damage>()
  for at in 0..saved.size {
    if saved[at..].starts_with(`":`) { found.push(Damage { from: at, to: at, text: "zz" }) }
    if saved[at] == '{' {
      found.push(Damage { from: at + 1, to: at + 1, text: `"zz":1,` })
    }
  }

  found
}

test "a save with a name that this version doesn't know is refused" {
  tried = unknown_names(first_version)
  expect tried.size > 1000
  for damage in tried { expect read_herd(damage.done_to(first_version)) is none }
}
