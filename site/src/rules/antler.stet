// One antler, and how it lengthens and forks. It's measured in grams of bone, and art/shape.stet
// turns those into centimeters.
import json { Json }
import ./bumps { Quirk }
import ./grazing { Lick, Pasture, summer_weeks }
import ./habits { Habits }
import ./minerals { Grams, most_in_a_week, share }

// The beam sprouts a brow tine, a bez tine and a back tine, and then the tines of its crown. Those
// fork into points. Each tip pulls on the minerals for some weeks, and then hardens.
pub table Role | pull: Size | growing_weeks: Int {
  beam         | 9          | summer_weeks
  brow         | 4          | 4
  bez          | 8          | 6
  back         | 3          | 3
  crown        | 8          | 6
  point        | 3          | 4
}

// Where a branch leaves its parent, counted in grams from the parent's base.
pub data Fork { parent: Size, at: Grams }

// `growth` has the bone that the branch gained in each week, from `first_week` until it hardened.
pub data Branch { role: Role, fork: Fork? = none, first_week: Size = 0, growth: List<Grams> = [] }

pub data Diet { pasture: Pasture, lick: Lick }

pub type Antler {
  pub readonly habits: Habits,
  // This decides the small wobbles that make no two antlers quite alike.
  pub readonly seed: u16,
  pub readonly quirks: List<Quirk>,
  pub readonly diary: List<Diet> = [],
  pub readonly branches: List<Branch> = [Branch { role: :beam }],
}
  // Growing and drawing rely on these, so a saved antler that breaks one isn't read.
  claim @diary.size <= summer_weeks and @branches.size > 0
  claim every branch in @branches { is_on_time(branch, @diary.size) }
  claim every branch in @branches {
    every grams in branch.growth { grams <= most_in_a_week }
  }
  claim every index in 0..@branches.size { is_attached(@branches, index) }

  claim every method { @continues(old self) }

// No tip has lost any bone since `earlier`, and one whose weeks were up has gained none. Nor has
// anything changed that gives the bone its place, its shape or its tint.
pub spec fn Antler.continues(self, earlier: Antler) -> Bool {
  if @seed != earlier.seed or not @diary.starts_with(earlier.diary) { return false }
  @branches.size >= earlier.branches.size and every index, before in earlier.branches {
    after = @branches[index]
    if before.first_week + before.role.growing_weeks <= earlier.diary.size {
      after == before
    } else {
      (after.role, after.fork, after.first_week) == (before.role, before.fork, before.first_week)
        and after.growth.starts_with(before.growth)
        and after.growth.sum() >= before.growth.sum()
    }
  }
}

// A branch has a figure for each week from its sprouting until it hardened.
spec fn is_on_time(branch: Branch, weeks: Size) -> Bool {
  branch.first_week <= weeks
    and branch.growth.size == min(weeks - branch.first_week, branch.role.growing_weeks)
}

// The beam comes first. The rest are listed as they sprouted, each from bone that had grown.
spec fn is_attached(branches: [Branch], index: Size) -> Bool {
  branch = branches[index]
  fork = branch.fork else return index == 0 and branch.role == :beam and branch.first_week == 0
  branch.role != :beam
    and fork.parent < index
    and fork.at < branches[fork.parent].growth.sum()
    and branches[index - 1].first_week <= branch.first_week
}

Role is Json
Fork is Json
Branch is Json
Diet is Json
pub Antler is Json

pub fn Antler.new(habits: Habits, seed: u16, take quirks: List<Quirk>) -> Antler {
  Antler { habits, seed, quirks }
}

pub fn Branch.weight(self) -> Int { @growth.sum() }

pub fn Branch.is_growing(self) -> Bool { @growth.size < @role.growing_weeks }

// Claims weigh antlers with this, since its sums can't overflow.
pub spec fn bone_in(branches: [Branch]) -> Int { branches.sum(branch => branch.growth.sum()) }

pub fn Antler.weight(self) -> Int {
  claim result == bone_in(@branches)

  @branches.sum(branch => branch.growth.sum())
}

// The bone that all the tips together gained in one week.
pub fn Antler.gain_in(self, week: Int) -> Int {
  @branches.sum(branch => branch.growth.get(week - branch.first_week) else 0)
}

// A bud that never got any minerals isn't counted.
pub fn Antler.points(self) -> Int { @branches.count(branch => branch.weight() > 0) }

pub fn Antler.set_quirks(edit self, take quirks: List<Quirk>) { @quirks = quirks }

// Passes a week, in which the growing tips share `minerals`.
pub fn Antler.grow(edit self, minerals: Grams, diet: Diet) {
  proved require @diary.size < summer_weeks and minerals <= most_in_a_week
  claim @has_grown(old self, minerals, diet)
  claim bone_in(@branches) == old bone_in(@branches) + minerals
  claim @quirks == old @quirks and @habits == old @habits

  @branches = after_feeding(@branches, @habits, @diary.size + 1, minerals, diet.lick)
  @diary.push(diet)
}

// It has had one more week than `earlier`, on these minerals and this diet.
pub spec fn Antler.has_grown(self, earlier: Antler, minerals: Grams, diet: Diet) -> Bool {
  @diary == earlier.diary + [diet]
    and @branches
      == after_feeding(earlier.branches, earlier.habits, @diary.size, minerals, diet.lick)
}

// This isn't given the quirks, so no knock can change how the bone grows.
fn after_feeding(
  take branches: List<Branch>,
  habits: Habits,
  weeks: Size,
  minerals: Grams,
  lick: Lick,
) -> List<Branch> {
  feed(edit branches, minerals, habits)
  branches.append(buds(branches, habits, lick, weeks))
  branches
}

fn feed(edit branches: List<Branch>, minerals: Grams, habits: Habits) {
  claim bone_in(branches) == old bone_in(branches) + minerals

  // Each growing tip gets one more figure, and nothing else changes.
  claim branches.size == old branches.size
    and every index, before in old branches { is_fed(before, branches[index], minerals) }

  shares = share(minerals, branches.map(branch => pull_of(branch, habits)))
  for index, grams in shares {
    invariant bone_in(branches) == old bone_in(branches) + shares[..index].sum()
    invariant every at in 0..index { is_fed((old branches)[at], branches[at], minerals) }

    if branches[index].is_growing() { branches[index].growth.push(grams) }
  }
}

spec fn is_fed(before: Branch, after: Branch, most: Grams) -> Bool {
  if not before.is_growing() { return after == before }
  (after.role, after.fork, after.first_week) == (before.role, before.fork, before.first_week)
    and after.growth.size == before.growth.size + 1
    and after.growth.starts_with(before.growth)
    and after.growth[before.growth.size] <= most
}

fn pull_of(branch: Branch, habits: Habits) -> Size {
  if not branch.is_growing() { return 0 }
  branch.role.pull + (if branch.role == :beam { habits.reach } else { 0 })
}

// Each growing tip forks once it has gone far enough past its last fork.
fn buds(branches: [Branch], habits: Habits, lick: Lick, first_week: Size) -> List<Branch> {
  claim bone_in(result) == 0
  claim every bud in result {
    bud.role != :beam
      and bud.first_week == first_week
      and bud.growth.is_empty()
      and bud.fork is some(fork)
      and fork.parent < branches.size
      and fork.at < branches[fork.parent].growth.sum()
  }

  var found = List<Branch>()
  for parent, branch in branches {
    if not branch.is_growing() { continue }
    forks = branches.filter_map(other => other.fork).filter(fork => fork.parent == parent)
    (role, gap) = next_fork(branch.role, forks.size, habits.forking) else continue
    at = (forks.last()?.at else 0) + (if lick == :ash { gap * 2 / 3 } else { gap })
    if at < branch.weight() {
      found.push(Branch { role, fork: Fork { parent, at }, first_week })
    }
  }

  found
}

// What a branch that has forked `count` times sprouts next, and how many grams further along.
table next_fork(role: Role, count: Size, forking: Int) -> (Role, Int)? {
  :beam  | 0     | _ => (:brow, 10)
  :beam  | 1     | _ => (:bez, 42)
  :beam  | 2     | _ => (:back, 140 - 5 * forking)
  :beam  | _     | _ => (:crown, 165 - 10 * forking)
  :brow  | 0     | _ => (:point, 42 - 3 * forking)
  :bez   | 0     | _ => (:point, 90 - 6 * forking)
  :bez   | 1..=2 | _ => (:point, 60 - 4 * forking)
  :crown | 0..=1 | _ => (:point, 76 - 6 * forking)
  _      | _     | _ => none
}
