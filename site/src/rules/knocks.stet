// How likely a knock is, and the dice that decide it. bumps.stet has what a knock leaves behind.
import random { Rng }
import ./bumps { Cause, Kind, Side }
import ./care { Member, companion_temper }
import ./grazing { Pasture, Week }
import ./reindeer { Id, Reindeer }

// An animal's chance of a knock in one week of the summer.
pub fn risk_for(members: [Member], id: Id) -> Int {
  if members[id].animal.is_wary() { return 0 }
  members[id].care.pasture.knock_risk + (companion_temper(members, id)?.knock_risk else 0)
}

// Rolls for a knock in `week`, at a chance of `risk` in 100, and then for its side and its kind.
pub fn roll_for(edit animal: Reindeer, week: Week, risk: Int, pasture: Pasture, luck: Rng) {
  proved require risk == 0 or not animal.is_wary()

  var rng = copy luck
  roll = rng.below(100)
  if roll < risk {
    side: Side = if rng.chance(0.5) { :left } else { :right }
    kind = Kind.all[rng.below(Kind.all.size)]
    animal.knock(week, side, kind, cause_of(roll, pasture))
  }
}

// A knock's side is an even toss, which knows nothing of the animal or its past.
pub spec fn coin_toss(luck: Rng) -> Side {
  var rng = luck
  _ = rng.below(100)
  is_heads = rng.chance(0.5)
  if is_heads { :left } else { :right }
}

// The lowest rolls are the pasture's share of the risk, and the rest are the companion's.
fn cause_of(roll: Int, pasture: Pasture) -> Cause {
  if roll >= pasture.knock_risk { return :sparring }
  if pasture == :birch { :bough } else { :driftwood }
}
