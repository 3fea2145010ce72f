// Small herds that the tests of several files start from.
import random { Rng }
import ./founding
import ./grazing { Lick, Pasture, Sex, Temper, summer_weeks }
import ./habits { Habits }
import ./care { Care, Member, Name }
import ./herd { Herd }
import ./plan { Part }
import ./reindeer { Id, Nature, Reindeer }
import ./steps { Step }

pub fn member(
  name: Name,
  sex: Sex,
  pasture: Pasture,
  temper: Temper = :calm,
  age: Int = 4,
) -> Member {
  habits = Habits { spread: 5, curl: 5, reach: 5, forking: 5, palm: 5 }
  var rng = random.new(name.size)
  nature = Nature { sex, temper, coat: :umber, habits, born: 1 - age }
  Member { name, animal: Reindeer(nature, 1, edit rng), care: Care { pasture } }
}

// Nobody here can be knocked until the keeper moves them or pairs them.
pub fn trio(seed: u32 = 1) -> Herd {
  Herd(seed, [
    member("Aila", :cow, :mire),
    member("Biera", :bull, :fell),
    member("Cuoika", :cow, :fell, temper: :playful),
  ])
}

// The herd of a first visit, in week 8 of year 5, and the ids of its animals.
pub fn first_herd() -> Herd { founding.founded(36631) }

pub const paju: Id = 0
pub const ilta: Id = 2
pub const ruska: Id = 3
pub const hilla: Id = 4
pub const routa: Id = 5

// The calf that Ilta has in year 6.
pub const kuura: Id = 6

pub fn pass_summer(edit herd: Herd) {
  for _ in 0..summer_weeks { herd.pass_week() }
}

pub fn pass_year(edit herd: Herd) {
  pass_summer(edit herd)
  herd.shed()
  herd.begin_spring()
}

// These all have one seed. The salt gives Aila another pair, and leaves the other two as they were.
pub fn kept_for(years: Int, is_salted: Bool = false) -> Herd {
  var herd = trio()
  if is_salted { herd.set_lick(0, :salt) }
  for _ in 0..years { pass_year(edit herd) }
  herd
}

pub type Slot = Size where it < 9

// What a generated keeper does next.
pub type Turn =
  | move(Slot, Pasture)
  | lick(Slot, Lick)
  | pair(Slot, Slot)
  | plan_pasture(Slot, Part, Pasture?)
  | plan_lick(Slot, Part, Lick?)
  | release(Slot)
  | week
  | winter
  | year

pub fn take_turn(edit herd: Herd, turn: Turn) {
  match turn {
    :move(id, pasture) => herd.move(id, pasture)
    :lick(id, lick) => herd.set_lick(id, lick)
    :pair(id, other) => herd.set_companion(id, other)
    :plan_pasture(id, part, pasture) => herd.plan_pasture(id, part, pasture)
    :plan_lick(id, part, lick) => herd.plan_lick(id, part, lick)
    :release(id) => herd.release(id)
    :week => herd.pass_week()
    :winter => {
      pass_summer(edit herd)
      herd.shed()
    }
    :year => pass_year(edit herd)
  }
}

// A step for the animals that are at home. Many are edits, so that plans fill up and meet.
pub fn any_step(herd: Herd, edit rng: Rng) -> Step {
  at_home = herd.at_home()
  (id, other) = (at_home[rng.below(at_home.size)], at_home[rng.below(at_home.size)])
  part = Part.all[rng.below(3)]
  match rng.below(24) {
    0..=5 => :plan_pasture(id, part, Pasture.all.get(rng.below(5)))
    6..=8 => :plan_lick(id, part, Lick.all.get(rng.below(5)))
    9 => :move(id, Pasture.all[rng.below(4)])
    10 => :set_lick(id, Lick.all[rng.below(4)])
    11..=12 => :set_companion(id, if other == id { none } else { other })
    13 => :release(id)
    else => match herd.season {
      :summer(_) => :pass_week
      :autumn => :shed
      :winter => :begin_spring
    }
  }
}
