// The knocks that an animal remembers, and the quirks that they leave in its antlers.
import json { Json }
import ./grazing { Percent, Week }

pub type Side = left | right

pub table Kind | label: Str {
  kink         | "Kink"
  wave         | "Wave"
  burl         | "Burl"
}

pub table Cause | story: Str {
  bough         | "caught on a birch bough"
  driftwood     | "struck some driftwood"
  sparring      | "was knocked in sparring"
}

pub data Bump { year: Int, week: Week, side: Side, kind: Kind, cause: Cause }

// What a bump does to one antler. It shows where the beam's tip was in the same week of the summer.
pub data Quirk { bump: Bump, strength: Percent }

Side is Json
Kind is Json
Cause is Json
Bump is Json
Quirk is Json

const yearly_fading = 10

pub fn Bump.strength_in(self, year: Int) -> Percent {
  age = year.checked_sub(@year) else return 0
  if 0 <= age < 100 / yearly_fading { 100 - yearly_fading * age } else { 0 }
}

// A quirk starts at full strength, and is a little weaker in each of the nine sets that follow.
pub proof fn fades_a_little(bump: Bump, year: Int) {
  claim bump.strength_in(bump.year) == 100
  claim if bump.year < year < bump.year + 10 {
    bump.strength_in(year) > 0 and bump.strength_in(year) == bump.strength_in(year - 1) - 10
  }

  // It doesn't show before it happened, and once it has gone it stays gone.
  claim if year < bump.year or year >= bump.year + 10 { bump.strength_in(year) == 0 }
}

// The quirks that one side's antler has in `year`.
pub fn quirks_from(bumps: [Bump], side: Side, year: Int) -> List<Quirk> {
  claim every quirk in result {
    bumps.has(quirk.bump)
      and quirk.bump.side == side
      and quirk.strength == quirk.bump.strength_in(year)
  }

  claim every bump in bumps { bump.side != side or result.any(quirk => quirk.bump == bump) }
  claim result.size == bumps.count(bump => bump.side == side)

  bumps
    .filter(bump => bump.side == side)
    .map(bump => Quirk { bump, strength: bump.strength_in(year) })
}
