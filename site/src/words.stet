// How the page words the herd's facts.
import ./rules/reindeer { Reindeer }

pub fn age(years: Int) -> Text {
  match years {
    0 => "calf"
    1 => "yearling"
    else => "age {years}"
  }
}

// Such as "Bull, age 6, calm".
pub fn summary(animal: Reindeer) -> Text {
  sex = if animal.nature.sex == :cow { "Cow" } else { "Bull" }
  "{sex}, {age(animal.age())}, {animal.nature.temper.name}"
}
