// How the page words the herd's facts.
import ./rules/antler { Antler }
import ./rules/bumps { Bump, Quirk }
import ./rules/forecast { Forecast }
import ./rules/gallery { Pair }
import ./rules/grazing { Lick, Pasture, Temper, summer_weeks }
import ./rules/herd { Herd, Season }
import ./rules/history { MadeChoice }
import ./rules/plan { Part }
import ./rules/reindeer { Id, Parents, Reindeer }
import ./rules/spring { Prospect }
import ./stakes { Stake }

pub fn age(years: Int) -> Text {
  match years {
    0 => "calf"
    1 => "yearling"
    else => "age {years}"
  }
}

// Such as "Bull, age 6, calm".
pub fn summary(animal: Reindeer) -> Text {
  sex = if animal.nature.sex == :cow { "Cow" } else { "Bull" }
  "{sex}, {age(animal.age())}, {animal.nature.temper.name}"
}

pub fn season(now: Season) -> Text {
  match now {
    :summer(week) => "Week {week + 1} of {summer_weeks}"
    :autumn => "Autumn"
    :winter => "Winter"
  }
}

// Such as "5–8".
pub fn weeks(part: Part) -> Text { "{part.first_week + 1}–{part.end()}" }

// Such as "No more growth in weeks 5–8", for a part in which the pair would gain nothing more.
pub fn barren(told: Forecast, part: Part) -> Text {
  "No {if told.gain_in(part) > 0 { "more " } else { "" }}growth in weeks {weeks(part)}"
}

// Such as "Born to Aila and Biera".
pub fn origin(herd: Herd, id: Id) -> Text {
  parents = herd.members[id].animal.nature.parents else return "From the wild herd"
  "Born to {herd.members[parents.mother].name} and {herd.members[parents.father].name}"
}

// The knocks of the given week of this summer.
pub fn knocks(herd: Herd, week: Int) -> List<Text> {
  herd.members.flat_map(member => {
    fresh = member.animal.bumps.filter(bump => bump.year == herd.year and bump.week == week)
    fresh.map(bump => knock(member.name, bump))
  })
}

fn knock(name: Str, bump: Bump) -> Text {
  "{name}’s {bump.side.name} antler {bump.cause.story}. It will have a {bump.kind.name}."
}

// Who has left and who has come, since the time when `earlier` were at home.
pub fn comings_and_goings(herd: Herd, earlier: [Id]) -> List<Text> {
  gone = earlier.filter(id => not herd.is_home(id))
  come = herd.at_home().filter(id => not earlier.has(id))
  farewells =
    gone.map(id => "{herd.members[id].name} has grown old, and gone back to the wild herd.")
  farewells + come.map(id => arrival(herd, id))
}

fn arrival(herd: Herd, id: Id) -> Text {
  name = herd.members[id].name
  parents =
    herd.members[id].animal.nature.parents else return "{name} has wandered in from the wild herd."
  "{herd.members[parents.mother].name} has had a calf, {name}."
}

// Such as "Paju’s move to the Kelp shore".
pub fn choice(made: MadeChoice) -> Text {
  stood = made.without
  match made.choice {
    :move(id, pasture) => "{stood[id].name}’s move to the {pasture.label}"
    :set_lick(id, lick) => "{stood[id].name}’s change to {lick_name(lick)}"
    :set_companion(id, some(other)) => "{stood[id].name}’s pairing with {stood[other].name}"
    :set_companion(id, none) => {
      other = stood[id].care.companion else panic("a parting that counts has parted a pair")
      "{stood[id].name}’s parting from {stood[other].name}"
    }
    :plan_pasture(id, part, some(pasture)) =>
      "{stood[id].name}’s plan for the {pasture.label} in weeks {weeks(part)}"
    :plan_pasture(id, part, none) =>
      "Clearing {stood[id].name}’s planned pasture in weeks {weeks(part)}"
    :plan_lick(id, part, some(lick)) =>
      "{stood[id].name}’s plan for {lick_name(lick)} in weeks {weeks(part)}"
    :plan_lick(id, part, none) => "Clearing {stood[id].name}’s planned lick in weeks {weeks(part)}"
    :rename(id, name) => "{stood[id].name}’s renaming to {name}"
    :release(id) => "Letting {stood[id].name} go"
  }
}

fn lick_name(lick: Lick) -> Text { lick.label.lower_ascii() }

pub table pasture_note(pasture: Pasture) -> Str {
  :shore => "Best late. A little driftwood."
  :mire  => "Best early. Then mosquitoes."
  :birch => "Rich, but boughs knock."
  :fell  => "Thin, windy and safe."
}

pub table company(temper: Temper?) -> Str {
  none           => "An animal on its own frets, and that costs minerals."
  some(:calm)    => "Calm company: no fretting, and no knocks."
  some(:playful) => "Playful company finds more forage, but spars."
  some(:pushy)   => "Pushy company takes the best forage, and sometimes spars."
}

pub table prospect(found: Prospect) -> Str {
  :alone or :same_sex => "A cow and a bull who are companions can have a calf in spring."
  :close_kin          => "They’re too closely related to have a calf."
  :too_young          => "Both have to be two or older to have a calf."
  :leaving            => "They won’t have a calf, since this is the last year for one of them."
  :calf               => "If they stay together, they’ll have a calf in spring."
}

pub fn no_room(herd: Herd, pair: Parents) -> Text {
  "There’s no room for {herd.members[pair.mother].name} and {herd.members[pair.father].name}’s calf."
}

pub fn grams(amount: Int) -> Text { "{amount.with_commas()} g" }

pub fn points(count: Int) -> Text { count.with_noun("point", "points") }

// Such as "1,320 g · 20 points".
pub fn weight_and_points(left: Antler, right: Antler) -> Text {
  "{grams(left.weight() + right.weight())} · {points(left.points() + right.points())}"
}

// Such as "Kink on its left, from year 2, at 80%".
pub fn quirk(shown: Quirk) -> Text {
  Bump { kind, side, year, .. } = shown.bump
  "{kind.label} on its {side.name}, from year {year}, at {shown.strength}%"
}

pub fn pair(herd: Herd, shed: Pair) -> Text {
  "{herd.members[shed.animal].name}, winter {shed.year}"
}

// Such as "Year 2, week 4: its left antler caught on a birch bough."
pub fn memory(bump: Bump) -> Text {
  "Year {bump.year}, week {bump.week + 1}: its {bump.side.name} antler {bump.cause.story}."
}

pub const releasing = "That makes room for a calf. Its antlers stay on the wall. You can take this back, but spring or a reload makes it final."

const erasing_unreadable = "The unreadable save will be erased."

pub fn starting_over(stake: Stake) -> Text {
  "This herd and every antler on its wall will be gone for good."
    + off_screen(stake, stake.unseen.size)
}

pub fn opening(opened: Herd, stake: Stake) -> Text {
  antlers = opened.wall.sheds.size.with_noun("antler", "antlers")
  about = "The copy is from year {opened.year}, and has {antlers} on its wall."
  scene = stake.scene else return "{about} {erasing_unreadable}"
  lost = match opened.wall.lacks(scene.wall.sheds).size {
    0 => "No antler"
    count => count.with_noun("antler", "antlers")
  }

  "{about} {lost} on the present wall would be lost."
    + off_screen(stake, opened.wall.lacks(stake.unseen).size)
}

// A sentence to add if the browser's save has more to lose than the herd on the screen does.
fn off_screen(stake: Stake, lost: Int) -> Text {
  if stake.scene is not none and stake.unreadable is not none { return " {erasing_unreadable}" }
  if lost == 0 { return "" }
  antlers = lost.with_noun("more antler", "more antlers")
  " This browser’s save isn’t the herd on the screen, and {antlers} on its wall would be lost."
}
