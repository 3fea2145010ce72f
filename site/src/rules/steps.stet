// All that the page can do to a saved herd, short of replacing it.
import ./care { Care, Name, Standing }
import ./grazing { Lick, Pasture }
import ./herd { Herd, Season, weeks_before }
import ./plan { Part, planned_pasture }
import ./reindeer { Id, Nature }
import ./wall { Wall }

part take_back_proofs

pub type Step =
  | choice(Choice)
  | time(Passing)
  // This puts back how the animals stood without a choice.
  | take_back(List<Standing>)

pub type Passing = pass_week | shed | begin_spring

pub type Choice =
  | move(Id, Pasture)
  | set_lick(Id, Lick)
  | set_companion(Id, Id?)
  | plan_pasture(Id, Part, Pasture?)
  | plan_lick(Id, Part, Lick?)
  | rename(Id, Name)
  | release(Id)

// What the keeper had before them when they chose a step. The seed tells one herd from another, and
// the animals and the wall tell apart two copies that have gone their own ways.
pub data Scene {
  seed: u32,
  year: Int,
  season: Season,
  at_home: List<Id>,
  natures: List<Nature>,
  wall: Wall,
}

pub fn Scene.of(herd: Herd) -> Scene {
  Scene {
    seed: herd.seed,
    year: herd.year,
    season: herd.season,
    at_home: herd.at_home(),
    natures: herd.members.map(member => member.animal.nature),
    wall: herd.wall,
  }
}

// Whether some of `earlier`'s time, animals or antlers are gone, which no step brings about.
pub fn Scene.undoes(self, earlier: Scene) -> Bool {
  (@year, weeks_before(@season)) < (earlier.year, weeks_before(earlier.season))
    or not @natures.starts_with(earlier.natures)
    or not @wall.sheds.starts_with(earlier.wall.sheds)
}

// The same luck, date, wall and animals, however those stand.
spec fn have_grown_alike(herd: Herd, other: Herd) -> Bool {
  (herd.seed, herd.year, herd.season) == (other.seed, other.year, other.season)
    and herd.wall == other.wall
    and herd.members.size == other.members.size
    and every id, member in other.members { herd.members[id].animal == member.animal }
}

spec fn edits_plan_of(step: Step, id: Id) -> Bool {
  step is :choice(:plan_pasture(named, _, _) | :plan_lick(named, _, _)) and named == id
}

spec fn gives(step: Step, id: Id, lick: Lick) -> Bool {
  step == :choice(:set_lick(id, lick))
    or any part: Part { step == :choice(:plan_lick(id, part, lick)) }
}

spec fn leads(step: Step, id: Id, pasture: Pasture) -> Bool {
  step == :choice(:move(id, pasture))
    or any part: Part { step == :choice(:plan_pasture(id, part, pasture)) }
}

// The part of the summer that has begun since it was `earlier`, if one has.
spec fn part_begun(herd: Herd, earlier: Season) -> Part? {
  match (earlier, herd.season) {
    (:winter, :summer(0)) => :early
    (:summer(3), :summer(4)) => :high
    (:summer(7), :summer(8)) => :late
    else => none
  }
}

pub fn apply(edit herd: Herd, step: Step) {
  // The herd's own claims cover its methods. These stop a step from swapping in another herd.
  claim herd.wall.sheds.starts_with(old herd.wall.sheds)
  claim herd.remembers(old herd)

  // So a step is never mistaken for the opening of a copy.
  claim not Scene.of(herd).undoes(Scene.of(old herd))

  // The keeper's choices don't touch an animal or its antlers.
  claim step is :time(:pass_week | :begin_spring)
    or every id, before in old herd.members { herd.members[id].animal == before.animal }

  // An animal only goes in spring, or when it's let go. It only returns if that's taken back.
  claim every id, before in old herd.members {
    herd.members[id].is_home == before.is_home
      or step == :time(:begin_spring)
      or step == :choice(:release(id))
      or (step is :take_back(_) and herd.members[id].is_home and herd.season == :winter)
  }

  // Taking back puts every animal just as it stood, or else does nothing.
  claim if step is :take_back(standings) {
    if old herd.can_restore(standings) { herd.standings() == standings } else { herd == old herd }
  }

  // Any choice can be taken straight back, and neither changes more than how the animals stand.
  claim if step is :choice(_) { herd.can_restore(old herd.standings()) }
  claim if step is not :time(_) { have_grown_alike(herd, old herd) }

  // Any other step changes no lick, pasture, name or plan but the one that it names, or a
  // companion's pasture. Only a step that begins a part of the summer brings in what's planned.
  claim step is :take_back(_) or every id, before in old herd.members {
    name = herd.members[id].name
    Care { pasture, lick, companion, plan } = herd.members[id].care
    (name == before.name or step == :choice(:rename(id, name)))
      and (plan == before.care.plan or edits_plan_of(step, id))
      and (lick == before.care.lick
        or gives(step, id, lick)
        or (part_begun(herd, old herd.season) is some(part) and plan.entry(part).lick == lick))
      and (pasture == before.care.pasture
        or leads(step, id, pasture)
        or (companion is some(other)
          and (leads(step, other, pasture) or step == :choice(:set_companion(other, id))))
        or (part_begun(herd, old herd.season) is some(part)
          and planned_pasture(herd.members, id, part) == pasture))
  }

  // Otherwise an animal's company only changes when someone's companion is chosen, or when one of a
  // pair goes.
  claim step is :take_back(_) or every id, before in old herd.members {
    if step is :choice(:set_companion(one, other)) {
      involved = [some(id), before.care.companion]
      herd.members[id].care == before.care
        or involved.has(one)
        or (other is not none and involved.has(other))
    } else {
      care.keeps_company(herd.members, id, before.care.companion)
    }
  }

  match step {
    :choice(choice) => make(edit herd, choice)
    :time(:pass_week) => herd.pass_week()
    :time(:shed) => herd.shed()
    :time(:begin_spring) => herd.begin_spring()
    :take_back(standings) => herd.restore(standings)
  }
}

fn make(edit herd: Herd, choice: Choice) {
  match choice {
    :move(id, pasture) => herd.move(id, pasture)
    :set_lick(id, lick) => herd.set_lick(id, lick)
    :set_companion(id, other) => herd.set_companion(id, other)
    :plan_pasture(id, part, pasture) => herd.plan_pasture(id, part, pasture)
    :plan_lick(id, part, lick) => herd.plan_lick(id, part, lick)
    :rename(id, name) => herd.rename(id, name)
    :release(id) => herd.release(id)
  }
}
