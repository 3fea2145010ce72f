// How the page words the herd's facts.

pub fn age(years: Int) -> Text {
  match years {
    0 => "calf"
    1 => "yearling"
    else => "age {years}"
  }
}
