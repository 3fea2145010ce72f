// The keeper's choices, and what each of them is worth in a week.
import json { Json }
import ./minerals { Budget, Grams, most_in_a_week }

pub const summer_weeks = 12

// A week of the summer, counted from 0.
pub type Week = Int where 0 <= it < summer_weeks
pub type Percent = Int where 0 <= it <= 100

pub table Pasture | label: Str   | knock_risk: Percent {
  shore           | "Kelp shore" | 2
  mire            | "Sedge mire" | 0
  birch           | "Birch wood" | 10
  fell            | "High fell"  | 0
}

pub table Lick | label: Str | effect: Str {
  bare         | "No lick"  | "as it comes"
  salt         | "Salt"     | "long, slender"
  chalk        | "Chalk"    | "short, stout"
  ash          | "Ash"      | "more forks"
}

// What it's like to graze beside an animal. `finds` is the forage that its companion gains.
pub table Temper | finds: Int | knock_risk: Percent {
  calm           | 0          | 0
  playful        | 30         | 8
  pushy          | -15        | 4
}

pub type Sex = cow | bull

Pasture is Json
Lick is Json
Temper is Json
Sex is Json

// Each lick gives this much in a week, however many animals share it.
pub const lick_grams = 60

// A pasture feeds two animals in full. Each one after that costs them all this much.
pub const crowding_grams = 15

const milk_grams = 60
const fretting_grams = 20

// The forage that a grown cow finds in a week, if the pasture isn't crowded.
table forage(pasture: Pasture, week: Week) -> Grams {
  :shore | 0..=3 => 190
  :shore | 4..=7 => 170
  :shore | _     => 240
  :mire  | 0..=3 => 240
  :mire  | 4..=7 => 220
  :mire  | _     => 150
  :birch | 0..=3 => 230
  :birch | 4..=7 => 270
  :birch | _     => 210
  :fell  | 0..=3 => 140
  :fell  | 4..=7 => 220
  :fell  | _     => 180
}

// What the mosquitoes cost. The wind keeps them off the shore and the fell.
table insects(pasture: Pasture, week: Week) -> Grams {
  :mire  | 4..=7 => 70
  :birch | 4..=7 => 30
  _      | _     => 0
}

// What a pasture is worth in a week, which is its forage less what the mosquitoes take.
pub fn worth(pasture: Pasture, week: Week) -> Int { forage(pasture, week) - insects(pasture, week) }

// How much an animal eats, as a percentage of what a grown cow does.
table appetite(sex: Sex, age: Int) -> Size {
  _     | 0     => 45
  _     | 1     => 70
  :cow  | 2     => 90
  :cow  | 3..=7 => 100
  :cow  | _     => 85
  :bull | 2     => 105
  :bull | 3..=7 => 130
  :bull | _     => 110
}

table upkeep(sex: Sex, age: Int) -> Grams {
  _     | 0..=1 => 90
  :cow  | _     => 100
  :bull | _     => 110
}

// Everything that decides one animal's week. The two counts include the animal itself.
pub data Conditions {
  sex: Sex,
  age: Int,
  week: Week,
  pasture: Pasture,
  lick: Lick = :bare,
  companion: Temper? = none,
  is_nursing: Bool = false,
  on_pasture: Size = 1,
  at_lick: Size = 1,
}

pub fn Conditions.budget(self) -> Budget {
  claim result.grazing + result.lick < most_in_a_week

  crowding = crowding_grams * max(0, @on_pasture - 2)
  found = max(0, forage(@pasture, @week) - crowding + (@companion?.finds else 0))
  Budget {
    grazing: found * appetite(@sex, @age) / 100,
    lick: if @lick == :bare { 0 } else { lick_grams / max(1, @at_lick) },
    body: upkeep(@sex, @age),
    milk: if @is_nursing { milk_grams } else { 0 },
    insects: insects(@pasture, @week),
    fretting: if @companion is none { fretting_grams } else { 0 },
  }
}
