// What the keeper has planned for one animal, in each part of the summer.
import json { Json }
import ./grazing { Lick, Pasture, Week }

const part_weeks = 4

pub table Part | first_week: Week {
  early        | 0
  high         | 4
  late         | 8
}

// A blank leaves the animal's pasture, or its lick, as it is.
pub data Entry { pasture: Pasture? = none, lick: Lick? = none }

pub data Plan { early: Entry = Entry {}, high: Entry = Entry {}, late: Entry = Entry {} }

Entry is Json
Plan is Json

pub table part_of(week: Week) -> Part {
  0..=3 => :early
  4..=7 => :high
  _     => :late
}

// The first week that comes after a part.
pub fn Part.end(self) -> Int { @first_week + part_weeks }

// The part that begins as soon as `week` has passed, if one does.
pub fn part_after(week: Week) -> Part? { Part.all.first_where(part => part.first_week == week + 1) }

pub fn Plan.entry(self, part: Part) -> edit Entry {
  match part {
    :early => @early
    :high => @high
    :late => @late
  }
}
