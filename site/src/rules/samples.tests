// Small herds that the tests of several files start from, and drawn steps to take with them.
import random { Rng }
import ./founding
import ./grazing { Lick, Pasture, Sex, Temper, summer_weeks }
import ./habits { Habits }
import ./care { Care, Member, Name }
import ./herd { Herd }
import ./plan { Part }
import ./reindeer { Id, Nature, Reindeer }
import ./steps { Choice, Passing, Step }

pub fn member(
  name: Name,
  sex: Sex,
  pasture: Pasture,
  temper: Temper = :calm,
  age: Int = 4,
) -> Member {
  habits = Habits { spread: 5, curl: 5, reach: 5, forking: 5, palm: 5 }
  var rng = random.new(name.size)
  nature = Nature { sex, temper, coat: :umber, habits, born: 1 - age }
  Member { name, animal: Reindeer(nature, 1, edit rng), care: Care { pasture } }
}

// Nobody here can be knocked until the keeper moves them or pairs them.
pub fn trio(seed: u32 = 1) -> Herd {
  Herd(seed, [
    member("Aila", :cow, :mire),
    member("Biera", :bull, :fell),
    member("Cuoika", :cow, :fell, temper: :playful),
  ])
}

// The herd of a first visit, in week 8 of year 5, and the ids of its animals.
pub fn first_herd() -> Herd { founding.founded(36631) }

pub const paju: Id = 0
pub const ilta: Id = 2
pub const ruska: Id = 3
pub const hilla: Id = 4
pub const routa: Id = 5

// The calf that Ilta has in year 6.
pub const kuura: Id = 6

pub fn pass_summer(edit herd: Herd) {
  for _ in 0..summer_weeks { herd.pass_week() }
}

pub fn pass_to_winter(edit herd: Herd) {
  pass_summer(edit herd)
  herd.shed()
}

pub fn pass_year(edit herd: Herd) {
  pass_to_winter(edit herd)
  herd.begin_spring()
}

// These all have one seed. The salt gives Aila another pair, and leaves the other two as they were.
pub fn kept_for(years: Int, is_salted: Bool = false) -> Herd {
  var herd = trio()
  if is_salted { herd.set_lick(0, :salt) }
  for _ in 0..years { pass_year(edit herd) }
  herd
}

// One choice of each kind, for an animal among `ids`.
fn any_choices(ids: [Id], edit rng: Rng) -> List<Choice> {
  (id, other) = (ids[rng.below(ids.size)], ids[rng.below(ids.size)])
  part = Part.all[rng.below(3)]
  [
    :plan_pasture(id, part, Pasture.all.get(rng.below(5))),
    :plan_lick(id, part, Lick.all.get(rng.below(5))),
    :set_companion(id, if other == id { none } else { other }),
    :move(id, Pasture.all[rng.below(4)]),
    :set_lick(id, Lick.all[rng.below(4)]),
    :release(id),
  ]
}

// A step for the animals that are at home. Many are edits, so that plans fill up and meet.
pub fn any_step(herd: Herd, edit rng: Rng) -> Step {
  onward: Passing = match herd.season {
    :summer(_) => :pass_week
    :autumn => :shed
    :winter => :begin_spring
  }

  offered = any_choices(herd.at_home(), edit rng).map(it => Step.choice(it)) + [Step.time(onward)]
  offered[rng.weighted([6.0, 3.0, 2.0, 1.0, 1.0, 1.0, 10.0]) else panic("each has a weight")]
}

// Each number stands for a choice, a week, or the rest of a summer or a year. They know nothing of
// the herd, so some steps come out of season, or are for an animal that isn't there.
pub fn steps_from(draws: [u32], animals: Size = 9) -> List<Step> {
  to_winter = List.filled(summer_weeks, Step.time(:pass_week)) + [Step.time(:shed)]
  var taken = List<Step>()
  for at, draw in draws {
    // Generated numbers often repeat, so their place counts too.
    var rng = random.stream(draw, at)
    choices = any_choices(List.filled_by(animals, id => Size(id)), edit rng)
    match rng.below(9) {
      6 => taken.push(:time(:pass_week))
      7 => taken.extend(to_winter)
      8 => taken.append(to_winter + [Step.time(:begin_spring)])
      kind => taken.push(:choice(choices[kind]))
    }
  }

  taken
}
