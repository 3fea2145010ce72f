// Which animal is being tended, and what's forecast for each. Neither is saved.
import ./keeper
import ./rules/forecast { Forecast }
import ./rules/reindeer { Id }

// The first look is at the bull with the finest antlers.
var last_picked: Id = 3

// If the animal that was picked has gone, another takes its place.
pub live picked: Id = if keeper.herd.is_home(@last_picked) {
  @last_picked
} else {
  keeper.herd.at_home().first() else 0
}

live forecasts = forecast.forecasts(keeper.herd)

pub fn pick(id: Id) { @last_picked = id }

// There's none in autumn or winter.
pub fn forecast_for(id: Id) -> Forecast? { @forecasts.first_where(it => it.id == id) }
