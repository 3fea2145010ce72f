// Small herds that the tests of several files start from.
import random
import ./grazing { Lick, Pasture, Sex, Temper, summer_weeks }
import ./habits { Habits }
import ./care { Care, Member, Name }
import ./herd { Herd }
import ./reindeer { Nature, Reindeer }

pub fn member(
  name: Name,
  sex: Sex,
  pasture: Pasture,
  temper: Temper = :calm,
  age: Int = 4,
) -> Member {
  habits = Habits { spread: 5, curl: 5, reach: 5, forking: 5, palm: 5 }
  var rng = random.new(name.size)
  nature = Nature { sex, temper, coat: :umber, habits, born: 1 - age }
  Member { name, animal: Reindeer(nature, 1, edit rng), care: Care { pasture } }
}

// Nobody here can be knocked until the keeper moves them or pairs them.
pub fn trio(seed: u32 = 1) -> Herd {
  Herd(seed, [
    member("Aila", :cow, :mire),
    member("Biera", :bull, :fell),
    member("Cuoika", :cow, :fell, temper: :playful),
  ])
}

pub fn pass_summer(edit herd: Herd) {
  for _ in 0..summer_weeks { herd.pass_week() }
}

pub fn pass_year(edit herd: Herd) {
  pass_summer(edit herd)
  herd.shed()
  herd.begin_spring()
}

// These all have one seed. The salt gives Aila another pair, and leaves the other two as they were.
pub fn kept_for(years: Int, is_salted: Bool = false) -> Herd {
  var herd = trio()
  if is_salted { herd.set_lick(0, :salt) }
  for _ in 0..years { pass_year(edit herd) }
  herd
}

pub type Slot = Size where it < 9

// What a generated keeper does next.
pub type Turn =
  | move(Slot, Pasture)
  | lick(Slot, Lick)
  | pair(Slot, Slot)
  | release(Slot)
  | week
  | winter
  | year

pub fn take_turn(edit herd: Herd, turn: Turn) {
  match turn {
    :move(id, pasture) => herd.move(id, pasture)
    :lick(id, lick) => herd.set_lick(id, lick)
    :pair(id, other) => herd.set_companion(id, other)
    :release(id) => herd.release(id)
    :week => herd.pass_week()
    :winter => {
      pass_summer(edit herd)
      herd.shed()
    }
    :year => pass_year(edit herd)
  }
}
