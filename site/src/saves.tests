// Which saved herds are read, and which are refused.
import ./rules/plan { Plan }
import ./rules/reindeer { Parents }
import ./rules/samples { pass_summer, trio }

// The page's first version saved this in week 3 of year 2. Aila has two bumps, Biera has left,
// Kuura is the calf of Aila and Cuoika, and Loimu has wandered in.
pub const first_version: Str = embed "golden/first_version.json"

test "a herd that the first version saved is read, with nothing lost" {
  herd = read_herd(first_version) else panic("it's refused")
  expect herd.year == 2 and herd.season == :summer(2) and herd.at_home() == [0, 2, 3, 4]
  expect herd.members[3].animal.nature.parents == Parents { mother: 0, father: 2 }

  // All that's added when it's saved again is a blank plan for each animal.
  blank = `,"plan":{"early":{},"high":{},"late":{}}`
  expect herd.members.all(member => member.care.plan == Plan {})
  expect json.encode(herd).replace(blank, "") == first_version.trim()
}

test "a plan is saved, and is refused if it has a choice or a part that this version doesn't know" {
  var herd = trio()
  herd.plan_pasture(0, :late, :shore)
  herd.plan_lick(0, :late, :bare)
  saved = write_herd(herd)
  expect saved.contains(`"plan":{"early":{},"high":{},"late":{"pasture":"shore","lick":"bare"}}`)
  expect read_herd(saved) == herd
  expect not is_read_with(`"shore"`, `"tarn"`, saved: saved)
  expect not is_read_with(`"late":{`, `"autumn":{`, saved: saved)
  expect not is_read_with(`"late":{`, `"late":{"companion":1,`, saved: saved)
}

// Whether `saved` is read once the first `from` in it has been changed to `to`.
fn is_read_with(from: Str, to: Str, saved: Str = first_version) -> Bool {
  (before, some(after)) = saved.cut_text(from) else panic("the save has no such text")
  read_herd("{before}{to}{after}") is not none
}

test "an antler that couldn't have grown is refused" {
  brow = `{"role":"brow","fork":{"parent":0,"at":10}`
  expect is_read_with(brow, `{"role":"brow","fork":{"parent":0,"at":11}`)
  expect not is_read_with(brow, `{"role":"brow","fork":{"parent":40,"at":10}`)
  expect not is_read_with(brow, `{"role":"brow","fork":{"parent":1,"at":10}`)
  expect not is_read_with(brow, `{"role":"brow","fork":{"parent":0,"at":9000}`)
  expect not is_read_with(brow, `{"role":"brow"`)
  expect not is_read_with(`"role":"beam"`, `"role":"crown"`)
  expect not is_read_with(`"first_week":1`, `"first_week":40`)
  expect not is_read_with(`"growth":[`, `"growth":[0,`)
  expect not is_read_with(`"growth":[27,`, `"growth":[27000000000000,`)
}

test "a date that doesn't match the antlers is refused" {
  for season in [`{"summer":1}`, `{"summer":3}`, `"autumn"`, `"winter"`] {
    expect not is_read_with(`{"summer":2}`, season)
  }
}

// Whether the save is read once Aila's second bump, and its quirk, have been moved to `year`.
fn is_read_with_bump_in(year: Int, strength: Int) -> Bool {
  rest = `"week":1,"side":"left","kind":"wave","cause":"bough"}`
  saved = first_version
    .replace(
      `"year":2,` + rest + `,"strength":100`,
      "\"year\":{year},{rest},\"strength\":{strength}",
    )
    .replace(`"year":2,` + rest, "\"year\":{year},{rest}")
  read_herd(saved) is not none
}

test "a bump that's the second of its summer, or from the future, is refused" {
  expect is_read_with_bump_in(2, 100)
  expect not is_read_with_bump_in(1, 90) and not is_read_with_bump_in(3, 0)
}

test "a herd is refused if a set has dropped, and isn't on the wall as it grew" {
  var herd = trio()
  pass_summer(edit herd)
  autumn = json.encode(herd)
  expect is_read_with(`"mire"`, `"mire"`, saved: autumn)
  expect not is_read_with(`"autumn"`, `"winter"`, saved: autumn)
  expect not is_read_with(`"is_home":true`, `"is_home":false`, saved: autumn)

  herd.shed()
  winter = json.encode(herd)
  expect is_read_with(`"is_home":true`, `"is_home":false`, saved: winter)
  expect not is_read_with(`"growth":[60,`, `"growth":[61,`, saved: winter)
}

test "an animal that's unborn, or too old for the herd, is refused" {
  expect is_read_with(`"born":-3`, `"born":-7`)
  for born in ["-8", "3", "-9223372036854775808"] {
    expect not is_read_with(`"born":-3`, "\"born\":{born}")
  }
}

test "a calf is refused unless its parents are an earlier cow and bull" {
  for (mother, father) in [(40, 2), (0, 40), (3, 2), (2, 0), (0, 0)] {
    expect not is_read_with(`"mother":0,"father":2`, "\"mother\":{mother},\"father\":{father}")
  }

  expect is_read_with(`"father":2`, `"father":1`)
}

test "a shed antler is refused under an animal that couldn't have grown it" {
  shed = `"animal":0,"side":"left","year":1},"antler":{"habits":{"spread":5`
  expect not is_read_with(shed, shed.replace(`"spread":5`, `"spread":6`))
  expect not is_read_with(shed, shed.replace(`"year":1`, `"year":0`))

  // Only on the wall is Aila's first quirk at full strength.
  quirk = `"week":0,"side":"left","kind":"wave","cause":"bough"},"strength":100`
  expect not is_read_with(quirk, quirk.replace("100", "90"))
  expect not is_read_with(quirk, quirk.replace("wave", "kink"))
}

test "a herd is refused if it has lost an antler from its wall, or has nobody at home" {
  herd = json.decode<Herd>(first_version)
  expect not is_read_with(json.encode(herd.wall.sheds[0]) + ",", "")
  expect not is_read_with(json.encode(herd.wall), `{"sheds":[]}`)
  expect read_herd(`{"seed":1,"members":[]}`) is none
}
