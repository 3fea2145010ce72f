// One animal: what it was born with, what has happened to it since, and this year's antlers.
import json { Json }
import random { Rng }
import ./antler { Antler, Diet, bone_in }
import ./bumps { Bump, Cause, Kind, Side, quirks_from }
import ./grazing { Sex, Temper, Week, summer_weeks }
import ./habits { Habits }
import ./minerals { Budget, most_in_a_week }

// An animal's place in the herd's list, which it keeps for good.
pub type Id = Size

// An animal grows its last set at this age, and then goes back to the wild herd.
pub const last_age = 9

pub type Coat = umber | slate | fawn | snow

pub data Parents { mother: Id, father: Id }

// Everything that's settled at birth.
pub data Nature {
  sex: Sex,
  temper: Temper,
  coat: Coat,
  habits: Habits,
  born: Int,
  parents: Parents? = none,
}

pub type Reindeer {
  pub readonly nature: Nature,
  pub readonly bumps: List<Bump>,
  // The year in which `left` and `right` began to grow.
  pub readonly year: Int,
  pub readonly left: Antler,
  pub readonly right: Antler,
}
  claim 0 <= @year - @nature.born <= last_age

  // An antler has a quirk for each of this animal's own bumps on that side, and no others.
  claim @left.quirks == quirks_from(@bumps, :left, @year)
  claim @right.quirks == quirks_from(@bumps, :right, @year)

  // It has had at most one bump in each summer of its life so far.
  claim every at in 1..@bumps.size { @bumps[at - 1].year < @bumps[at].year }
  claim every bump in @bumps { @nature.born <= bump.year <= @year }

  // Every set grows by the habits that the animal was born with.
  claim @left.habits == @nature.habits and @right.habits == @nature.habits

  // The two antlers grow through the same weeks, on the same diet.
  claim @left.diary == @right.diary

  // Nothing in an animal's life changes what it passes on, and it never forgets a bump.
  claim every method { @nature == old @nature and @bumps.starts_with(old @bumps) }

Coat is Json
Parents is Json
Nature is Json
pub Reindeer is Json

pub fn Reindeer.new(nature: Nature, year: Int, edit rng: Rng) -> Reindeer {
  proved require 0 <= year - nature.born <= last_age
  claim result.nature == nature and result.year == year
  claim result.bumps.is_empty() and result.bone() == 0 and result.weeks_grown() == 0

  Reindeer {
    nature,
    bumps: [],
    year,
    left: Antler(nature.habits, u16.wrap(rng.next()), []),
    right: Antler(nature.habits, u16.wrap(rng.next()), []),
  }
}

pub fn Reindeer.age(self) -> Int { @year - @nature.born }

pub fn Reindeer.weeks_grown(self) -> Size { @left.diary.size }

pub fn Reindeer.antler(self, side: Side) -> read Antler {
  if side == :left { @left } else { @right }
}

pub fn Reindeer.weight(self) -> Int { @left.weight() + @right.weight() }

pub fn Reindeer.points(self) -> Int { @left.points() + @right.points() }

pub fn Reindeer.gain_in(self, week: Int) -> Int { @left.gain_in(week) + @right.gain_in(week) }

pub spec fn Reindeer.bone(self) -> Int { bone_in(@left.branches) + bone_in(@right.branches) }

pub spec fn Reindeer.continues(self, earlier: Reindeer) -> Bool {
  @left.continues(earlier.left) and @right.continues(earlier.right)
}

pub spec fn Reindeer.has_grown_evenly(self, earlier: Reindeer) -> Bool {
  left_gain = bone_in(@left.branches) - bone_in(earlier.left.branches)
  right_gain = bone_in(@right.branches) - bone_in(earlier.right.branches)
  -1 <= left_gain - right_gain <= 1
}

// Its antlers have had one more week than `earlier`'s, and have shared what this budget spares.
pub spec fn Reindeer.has_grazed(self, earlier: Reindeer, budget: Budget, diet: Diet) -> Bool {
  half = budget.spare() / 2
  @left.has_grown(earlier.left, half, diet)
    and @right.has_grown(earlier.right, budget.spare() - half, diet)
}

pub fn Reindeer.graze(edit self, budget: Budget, diet: Diet) {
  proved require @weeks_grown() < summer_weeks and budget.spare() <= most_in_a_week
  claim @bone() == old @bone() + budget.spare() and @weeks_grown() == old @weeks_grown() + 1
  claim @continues(old self) and @has_grown_evenly(old self)
  claim @has_grazed(old self, budget, diet)

  half = budget.spare() / 2
  @left.grow(half, diet)
  @right.grow(budget.spare() - half, diet)
}

pub fn Reindeer.knock(edit self, week: Week, side: Side, kind: Kind, cause: Cause) {
  proved require not @is_wary()

  @bumps.push(Bump { year: @year, week, side, kind, cause })
  @left.set_quirks(quirks_from(@bumps, :left, @year))
  @right.set_quirks(quirks_from(@bumps, :right, @year))
}

// It has one more bump than it had `earlier`, which is from this summer's `week`.
pub spec fn Reindeer.was_knocked(self, earlier: Reindeer, week: Week) -> Bool {
  @bumps.size == earlier.bumps.size + 1
    and @bumps[earlier.bumps.size].year == earlier.year
    and @bumps[earlier.bumps.size].week == week
}

// An animal that has had a knock is careful for the rest of that summer.
pub fn Reindeer.is_wary(self) -> Bool { @bumps.any(bump => bump.year == @year) }

// Starts the set for `year`, from bare stumps.
pub fn Reindeer.regrow(edit self, year: Int, edit rng: Rng) {
  proved require @year < year <= @nature.born + last_age
  claim @year == year and @bone() == 0 and @weeks_grown() == 0 and @bumps == old @bumps

  @year = year
  @left = Antler(@nature.habits, u16.wrap(rng.next()), quirks_from(@bumps, :left, year))
  @right = Antler(@nature.habits, u16.wrap(rng.next()), quirks_from(@bumps, :right, year))
}

pub fn calf_of(mother: Nature, father: Nature, parents: Parents, year: Int, seed: u64) -> Reindeer {
  var rng = random.new(seed)
  nature = Nature {
    sex: if rng.chance(0.5) { :cow } else { :bull },
    temper: Temper.all[rng.below(Temper.all.size)],
    coat: if rng.chance(0.5) { mother.coat } else { father.coat },
    habits: habits.inherit(mother.habits, father.habits, edit rng),
    born: year,
    parents,
  }

  Reindeer(nature, year, edit rng)
}

// An animal from the wild herd.
pub fn wanderer(sex: Sex, age: Int, year: Int, edit rng: Rng) -> Reindeer {
  require 0 <= age <= last_age

  nature = Nature {
    sex,
    temper: Temper.all[rng.below(Temper.all.size)],
    coat: Coat.all[rng.below(Coat.all.size)],
    habits: habits.wild(edit rng),
    born: year - age,
  }

  Reindeer(nature, year, edit rng)
}

// Whether two animals share a parent, or one is the other's parent.
pub fn are_close_kin(a: Id, a_parents: Parents?, b: Id, b_parents: Parents?) -> Bool {
  a_line = line_of(a, a_parents)
  line_of(b, b_parents).any(id => a_line.has(id))
}

fn line_of(id: Id, parents: Parents?) -> List<Id> {
  if parents is some(known) { [id, known.mother, known.father] } else { [id] }
}
