// What the rest of the summer will grow, if the keeper changes nothing more.
import ./antler { Diet }
import ./care { Care, Member }
import ./grazing { Week, summer_weeks }
import ./herd { Herd, weeks_before }
import ./knocks
import ./minerals { Budget }
import ./plan { Part, as_planned, follow_plans, part_after }
import ./reindeer { Id, Reindeer }
import ./weekly

part forecast_proofs

pub data Forecast {
  id: Id,
  // The first week that hasn't yet been grown.
  from: Week,
  // The animal as it will be in autumn, with no quirks but those that it has already.
  finished: Reindeer,
  // Its chance of a knock in the rest of the summer, to the nearest whole percent.
  knock_chance: Int,
}

// There's one for each animal at home, and none outside the summer.
pub fn forecasts(herd: Herd) -> List<Forecast> {
  claim result.map(told => told.id) == (if herd.season is :summer(_) { herd.at_home() } else { [] })

  // None shows a bump that hasn't happened, or warns of a second knock in one summer.
  claim every told in result {
    animal = herd.members[told.id].animal
    told.finished.bumps == animal.bumps and (told.knock_chance == 0 or not animal.is_wary())
  }

  :summer(now) = herd.season else return []
  herd.at_home().map(id => foresee(herd.members, herd.year, now, id))
}

// This isn't given the herd's seed, so it can't know of a knock that's to come. Nor does it need
// to, since a knock changes an antler's shape and not its bone.
fn foresee(take members: List<Member>, year: Int, now: Week, id: Id) -> Forecast {
  proved require care.are_in_pairs(members)
  proved require id < members.size and members[id].animal.weeks_grown() == now
  claim result.id == id and result.from == now and result.finished.weeks_grown() == summer_weeks

  // It has the bone and the bumps that the animal has now, and no bump that it hasn't.
  claim result.finished.continues((old members)[id].animal)
  claim result.finished.bumps == (old members)[id].animal.bumps
  claim if (old members)[id].animal.is_wary() { result.knock_chance == 0 }

  var finished = copy members[id].animal

  // The chance of getting through unhurt is exactly `unhurt` in `whole`.
  var unhurt = i128(1), whole = i128(1)
  for week in now..summer_weeks {
    unhurt *= 100 - knocks.risk_for(members, id)
    whole *= 100
    pass_unhurt(edit finished, edit members, year, week, id)
  }

  knock_chance = Int((100 * (whole - unhurt) + whole / 2) / whole)
  Forecast { id, from: now, finished, knock_chance }
}

// A week with no knock, in which only `animal` grows. `members` just keeps track of where each one
// is.
fn pass_unhurt(edit animal: Reindeer, edit members: List<Member>, year: Int, week: Week, id: Id) {
  require care.are_in_pairs(members) and id < members.size and animal.weeks_grown() == week
  claim animal.has_grazed(
    old animal,
    weekly.budget(old members, year, id, week),
    (old members)[id].care.diet(),
  )
  claim have_moved_on(members, old members, week)

  animal.graze(weekly.budget(members, year, id, week), members[id].care.diet())
  if part_after(week) is some(part) { follow_plans(edit members, part) }
}

// What the pair gains in a part, counting the weeks that it has already grown.
pub fn Forecast.gain_in(self, part: Part) -> Int { @gain_between(part.first_week, part.end()) }

// The parts that have weeks to come, in which the pair would gain nothing more.
pub fn Forecast.barren_parts(self) -> List<Part> {
  Part.all.filter(part => {
    @from < part.end() and @gain_between(max(@from, part.first_week), part.end()) == 0
  })
}

fn Forecast.gain_between(self, first: Int, end: Int) -> Int {
  var grams = 0
  for week in first..end { grams += @finished.gain_in(week) }
  grams
}
