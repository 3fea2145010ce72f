// The branching habits that run in families.
import json { Json }
import random { Rng }

pub type Level = Int where 1 <= it <= 9

pub table Habit | label: Str | low: Str     | high: Str {
  spread        | "Spread"   | "narrow"     | "wide"
  curl          | "Curl"     | "straight"   | "curled"
  reach         | "Reach"    | "long tines" | "long beam"
  forking       | "Forking"  | "sparse"     | "bushy"
  palm          | "Palm"     | "round"      | "webbed"
}

pub data Habits { spread: Level, curl: Level, reach: Level, forking: Level, palm: Level }
Habits is Json

pub fn Habits.level(self, habit: Habit) -> Level {
  match habit {
    :spread => @spread
    :curl => @curl
    :reach => @reach
    :forking => @forking
    :palm => @palm
  }
}

// The habits of an animal whose parents nobody knows.
pub fn wild(edit rng: Rng) -> Habits {
  Habits {
    spread: rng.between(1, 9),
    curl: rng.between(1, 9),
    reach: rng.between(1, 9),
    forking: rng.between(1, 9),
    palm: rng.between(1, 9),
  }
}

// Each habit is within a step of one parent's.
pub spec fn Habits.are_from(self, mother: Habits, father: Habits) -> Bool {
  every habit: Habit {
    (@level(habit) - mother.level(habit)).abs() <= 1
      or (@level(habit) - father.level(habit)).abs() <= 1
  }
}

// This is given the parents' habits and nothing else about them, so nothing else can be inherited.
pub fn inherit(mother: Habits, father: Habits, edit rng: Rng) -> Habits {
  claim result.are_from(mother, father)

  Habits {
    spread: take_after(mother.spread, father.spread, edit rng),
    curl: take_after(mother.curl, father.curl, edit rng),
    reach: take_after(mother.reach, father.reach, edit rng),
    forking: take_after(mother.forking, father.forking, edit rng),
    palm: take_after(mother.palm, father.palm, edit rng),
  }
}

// Each habit comes whole from one parent, since averaging would soon make the herd all alike.
fn take_after(mother: Level, father: Level, edit rng: Rng) -> Level {
  inherited = if rng.chance(0.5) { mother } else { father }
  (inherited + rng.between(-1, 1)).clamp(1, 9)
}
