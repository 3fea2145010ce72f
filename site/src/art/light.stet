import ../rules/grazing { summer_weeks }
import ../rules/herd { Season }
import ./color { Color }

// The moment that the pictures show. It trails the herd, which moves a whole week or season at a
// time. `autumn` and `winter` each rise from 0 to 1 as their season comes in.
pub data Light { weeks: F64, autumn: F64, winter: F64, seconds: F64 = 0.0 }

// The light once it has caught up with `season`.
pub fn Light.of(season: Season) -> Light {
  match season {
    :summer(week) => Light { weeks: F64(week), autumn: 0.0, winter: 0.0 }
    :autumn => Light { weeks: F64(summer_weeks), autumn: 1.0, winter: 0.0 }
    :winter => Light { weeks: F64(summer_weeks), autumn: 1.0, winter: 1.0 }
  }
}

// The color of something that has these three through the year.
pub fn Light.tone(self, summer: Int, autumn: Int, winter: Int) -> Color {
  Color(summer).mix(Color(autumn), @autumn).mix(Color(winter), @winter)
}

pub fn Light.velvet(self) -> F64 { 1.0 - @autumn }

const week_seconds = 1.8
const season_seconds = 1.4

// Moves `seconds` closer to `season`. Growth finishes before autumn comes in, and autumn before
// winter.
pub fn Light.approach(edit self, season: Season, seconds: F64) {
  goal = Light.of(season)
  hurry = max(1.0, goal.weeks - @weeks)
  @weeks = min(goal.weeks, @weeks + hurry * seconds / week_seconds)

  fading = seconds / season_seconds
  if @weeks == goal.weeks { @autumn = min(goal.autumn, @autumn + fading) }
  if @autumn == goal.autumn { @winter += (goal.winter - @winter).clamp(-fading, fading) }
}

pub fn Light.has_reached(self, season: Season) -> Bool {
  goal = Light.of(season)
  @weeks == goal.weeks and @autumn == goal.autumn and (@winter - goal.winter).abs() < 0.001
}
