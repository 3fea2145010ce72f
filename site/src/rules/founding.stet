// A new keeper takes over a herd that already has some history. An earlier keeper's years are
// played out by the same rules, so that the wall starts with families to compare.
import random { Rng }
import ./care { Care, Member, Name }
import ./grazing { Lick, Pasture, Sex, Week, summer_weeks }
import ./herd { Herd }
import ./reindeer { Id }
import ./spring

// Each founder's sex and age. The first bull leaves just before the handover, which makes room for
// one calf.
const founders: List<(Sex, Int)> = [(:cow, 3), (:bull, 6), (:cow, 2), (:bull, 2)]

// Who kept company with whom, in each of the earlier years. Animals 4 and 5 are the calves.
const earlier_pairs: List<List<(Id, Id)>> = [
  [(0, 1)],
  [(2, 3), (0, 4)],
  [(2, 5), (1, 3)],
  [(0, 2), (1, 3), (4, 5)],
]

const handover_week = 7

pub fn founded(seed: u32) -> Herd {
  var rng = random.new(seed)
  var herd = Herd(seed, founding_members(edit rng))
  for pairs in earlier_pairs {
    tend(edit herd, pairs, summer_weeks, edit rng)
    herd.shed()
    herd.begin_spring()
  }

  tend(edit herd, [(2, 3)], handover_week, edit rng)
  herd
}

fn founding_members(edit rng: Rng) -> List<Member> {
  var taken = Set<Name>()
  founders.map(((sex, age)) => Member {
    name: spring.fresh_name(edit taken, edit rng),
    animal: reindeer.wanderer(sex, age, 1, edit rng),
    care: Care { pasture: :fell },
  })
}

// The earlier keeper gave each animal the same lick every year, and moved it every four weeks.
fn tend(edit herd: Herd, pairs: [(Id, Id)], weeks: Int, edit rng: Rng) {
  for id in herd.at_home() {
    herd.set_companion(id, none)
    herd.set_lick(id, Lick.all[(id + 2) % Lick.all.size])
  }

  for (one, other) in pairs { herd.set_companion(one, other) }
  for week in 0..weeks {
    if week % 4 == 0 {
      for id in herd.at_home() { herd.move(id, fair_pasture(week, edit rng)) }
    }

    herd.pass_week()
  }
}

// The better of two pastures that are picked at random.
fn fair_pasture(week: Week, edit rng: Rng) -> Pasture {
  picked = rng.sample(Pasture.all, 2)
  worth = picked.map(pasture => grazing.worth(pasture, week))
  if worth[0] >= worth[1] { picked[0] } else { picked[1] }
}
