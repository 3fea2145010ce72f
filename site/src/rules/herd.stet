// The herd, its wall and the turning year. This is all that the page saves, and it can only be
// changed by the methods here.
import json { Json }
import random { Rng }
import unicode
import ./bumps { quirks_from }
import ./grazing { Lick, Pasture, Temper, Week, summer_weeks }
import ./care { Care, Member, Name, Standing }
import ./knocks
import ./minerals { Budget }
import ./plan {
  Entry, Part, as_planned, follow_plans, overruled_by, part_after, part_of, planned_pasture,
}
import ./reindeer { Id, Reindeer }
import ./spring
import ./wall { Label, Shed, Wall }
import ./weekly

part inheritance_proofs
part knock_proofs

// In summer, the number is the week that comes next.
pub type Season = summer(Week) | autumn | winter

pub fn weeks_before(season: Season) -> Int {
  if season is :summer(week) { week } else { summer_weeks }
}

pub type Herd {
  pub readonly seed: u32,
  pub readonly members: List<Member>,
  pub readonly year: Int = 1,
  pub readonly season: Season = :summer(0),
  pub readonly wall: Wall = Wall(),
}
  // Every antler on the wall is from one of these animals, and from a winter that has come.
  claim every shed in @wall.sheds {
    shed.label.animal < @members.size
      and (shed.label.year < @year or (shed.label.year == @year and @season == :winter))
  }

  // It's a whole summer's growth, with that animal's habits and a quirk for each of its own bumps.
  claim every shed in @wall.sheds { was_grown_by(shed, @members[shed.label.animal].animal) }

  // The antlers hang in pairs, and there are at least as many pairs as there have been winters.
  claim every at in 0..@wall.sheds.size { is_beside_its_fellow(@wall, at) }
  claim 1 <= @year <= @wall.sheds.size / 2 + (if @season == :winter { 0 } else { 1 })

  // An animal that has left has its last set on the wall, and in winter so does every other.
  // allow(slow-guard): the browser's storage holds a few hundred animals at most.
  claim every id, member in @members {
    (member.is_home and @season != :winter) or is_hung(@wall, id, member.animal)
  }

  claim any member in @members { member.is_home }
  claim care.are_in_pairs(@members)

  // A calf's parents are a cow and a bull who were in the herd before it.
  claim every id, member in @members {
    if member.animal.nature.parents is some(parents) {
      parents.mother < id
        and parents.father < id
        and @members[parents.mother].animal.nature.sex == :cow
        and @members[parents.father].animal.nature.sex == :bull
    }
  }

  // Antlers grow, and quirks fade, by the herd's calendar.
  claim every member in @members {
    not member.is_home
      or (member.animal.year == @year and member.animal.weeks_grown() == weeks_before(@season))
  }

  // An animal keeps its nature and its bumps, and one that's born or arrives has no bumps.
  claim every method { @remembers(old self) }

  // Nothing that happens changes the herd's luck.
  claim every method { @seed == old @seed }

  // Only the passing of time does anything to an animal or its antlers.
  claim every method except [pass_week, begin_spring] {
    every id, before in old @members { @members[id].animal == before.animal }
  }

  // The wall is labeled by name, so nothing but a renaming, or taking one back, may change one.
  claim every method except [rename, restore] {
    every id, before in old @members { @members[id].name == before.name }
  }

  // An animal's care is the keeper's to choose. Only its own choice changes each part of it, apart
  // from what's planned or taken back, and the methods for those say just what they change.
  claim every method except [set_lick, plan_lick, restore, pass_week, begin_spring] {
    every id, before in old @members { @members[id].care.lick == before.care.lick }
  }

  claim every method except [move, set_companion, plan_pasture, restore, pass_week, begin_spring] {
    every id, before in old @members { @members[id].care.pasture == before.care.pasture }
  }

  claim every method except [set_companion, restore] {
    every id, before in old @members { care.keeps_company(@members, id, before.care.companion) }
  }

  // A plan stays from year to year, and no choice by hand edits it.
  claim every method except [plan_pasture, plan_lick, restore] {
    every id, before in old @members { @members[id].care.plan == before.care.plan }
  }

  // No choice moves the date on, adds to the wall or brings in an animal.
  claim every method except [pass_week, shed, begin_spring] {
    (@year, @season, @members.size) == old (@year, @season, @members.size) and @wall == old @wall
  }

  // A bump only comes in a week of growth, so spring can't hand one on.
  claim every method except [pass_week] {
    every id, before in old @members { @members[id].animal.bumps == before.animal.bumps }
  }

  // Until spring starts a new set, no tip loses bone, and one that has hardened gains none.
  claim every method except [begin_spring] {
    every id, before in old @members { @members[id].animal.continues(before.animal) }
  }

  // No set is ever lost. It goes on growing, or else it's on the wall just as it was.
  claim every method {
    every id, before in old @members {
      is_hung(@wall, id, before.animal)
        or (@members[id].animal.year == before.animal.year
          and @members[id].animal.continues(before.animal))
    }
  }

  // Nothing that the keeper does changes an antler that's on the wall.
  claim every method { @wall.sheds.starts_with(old @wall.sheds) }

Season is Json
pub Herd is Json

pub spec fn Herd.remembers(self, earlier: Herd) -> Bool {
  @members.size >= earlier.members.size and every id, member in @members {
    if id < earlier.members.size {
      before = earlier.members[id].animal
      member.animal.nature == before.nature and member.animal.bumps.starts_with(before.bumps)
    } else {
      member.animal.bumps.is_empty()
    }
  }
}

pub fn Herd.new(seed: u32, take members: List<Member>) -> Herd {
  require members.size > 0 and care.are_in_pairs(members)
  require every member in members {
    member.is_home
      and member.animal.year == 1
      and member.animal.weeks_grown() == 0
      and member.animal.nature.parents is none
  }

  Herd { seed, members }
}

pub fn Herd.is_home(self, id: Id) -> Bool { id < @members.size and @members[id].is_home }

pub fn Herd.at_home(self) -> List<Id> {
  List.filled_by(@members.size, id => Size(id)).filter(id => @members[id].is_home)
}

// Chance depends only on the seed and the date, so reloading the page can't change what happens.
// Each animal has luck of its own, so that what one draws can't change what another gets.
fn Herd.luck(self, week: Int, id: Id = 0) -> Rng {
  date = @year * (summer_weeks + 1) + week
  random.stream(@seed, (Int(id) << 32) + date)
}

pub fn Herd.companion_temper(self, id: Id) -> Temper? { care.companion_temper(@members, id) }

pub fn Herd.is_nursing(self, id: Id) -> Bool { weekly.is_nursing(@members, @year, id) }

pub fn Herd.budget(self, id: Id, week: Week) -> Budget {
  // The body always needs something, so antlers never get all that's eaten.
  claim result.body > 0

  weekly.budget(@members, @year, id, week)
}

pub fn Herd.knock_risk(self, id: Id) -> Int { knocks.risk_for(@members, id) }

pub fn Herd.pass_week(edit self) {
  // Each animal's antlers gain just what its own budget has to spare, and only in summer.
  claim every id, before in old @members {
    gain = @members[id].animal.bone() - before.animal.bone()
    match old @season {
      :summer(week) if before.is_home => gain == old @budget(id, week).spare()
      else => @members[id] == before
    }
  }

  // Neither antler gets more than the odd gram over the other.
  claim every id, before in old @members { @members[id].animal.has_grown_evenly(before.animal) }

  // The bone that they grow is the same whether or not the animal is knocked.
  claim every id, before in old @members {
    if old @season is :summer(week) and before.is_home {
      @members[id].animal.has_grazed(before.animal, old @budget(id, week), before.care.diet())
    }
  }

  // A new bump bears this week's date, and never comes to an animal that ran no risk.
  claim every id, before in old @members {
    @members[id].animal.bumps == before.animal.bumps
      or (old @season is :summer(week)
        and old @knock_risk(id) > 0
        and @members[id].animal.was_knocked(before.animal, week))
  }

  // It falls on the side that the animal's luck for this week gives.
  claim every id, before in old @members {
    if old @season is :summer(week) and @members[id].animal.bumps != before.animal.bumps {
      @members[id].animal.bumps.last()?.side == knocks.coin_toss(old @luck(week, id: id))
    }
  }

  // All that an animal gets from the rest of the herd is its budget and its risk.
  claim every id, before in old @members {
    if old @season is :summer(week) and before.is_home {
      @members[id].animal
        == weekly.after_week(
          before,
          week,
          old @budget(id, week),
          old @knock_risk(id),
          old @luck(week, id: id),
        ).animal
    }
  }

  // The plans act as weeks 5 and 9 begin, and at no other time.
  claim every id, before in old @members {
    @members[id].is_home == before.is_home
      and @members[id].care == match old @season {
        :summer(3) => as_planned(@members, id, :high, before.care)
        :summer(7) => as_planned(@members, id, :late, before.care)
        else => before.care
      }
  }

  :summer(week) = @season else return
  weeks =
    List.filled_by(@members.size, id => (@budget(id, week), @knock_risk(id), @luck(week, id: id)))
  for id, (budget, risk, luck) in weeks {
    // Those before `id` have had their week, and the rest are as they were.
    invariant every at in 0..id {
      (before, after) = ((old @members)[at], @members[at])
      if before.is_home {
        after.animal.bone() == before.animal.bone() + weeks[at].0.spare()
          and after.animal.has_grown_evenly(before.animal)
          and after.animal.has_grazed(before.animal, weeks[at].0, before.care.diet())
      } else {
        after == before
      }
    }

    invariant every at in id..@members.size { @members[at] == (old @members)[at] }
    invariant every at in 0..id {
      before = (old @members)[at]
      not before.is_home
        or @members[at] == weekly.after_week(before, week, weeks[at].0, weeks[at].1, weeks[at].2)
    }

    if @members[id].is_home {
      weekly.live_through(edit @members[id], week, budget, risk, luck)
    }
  }

  if part_after(week) is some(part) { follow_plans(edit @members, part) }
  @season = if week + 1 < summer_weeks { :summer(week + 1) } else { :autumn }
}

// Autumn turns to winter, and every antler drops and is hung on the wall.
pub fn Herd.shed(edit self) {
  claim if old @season == :autumn {
    @season == :winter and every id, member in old @members { is_hung(@wall, id, member.animal) }
  }

  // Nothing else goes up, so none is hung a second time under another label.
  claim @wall.sheds.size
    == old @wall.sheds.size
      + (if old @season == :autumn { 2 * @members.count(member => member.is_home) } else { 0 })

  if @season != :autumn { return }
  for id, member in @members {
    // All that's up so far comes before this animal's pair, which keeps the wall in order.
    invariant every shed in @wall.sheds {
      shed.label.animal < @members.size and (shed.label.year, shed.label.animal) < (@year, id)
    }

    if not member.is_home { continue }
    @wall.hang(Label { animal: id, side: :left, year: @year }, member.animal.left)
    @wall.hang(Label { animal: id, side: :right, year: @year }, member.animal.right)
  }

  @season = :winter
}

// Both of an animal's antlers are on the wall as they are, under it, their sides and their year.
spec fn is_hung(wall: Wall, id: Id, animal: Reindeer) -> Bool {
  wall.holds(Label { animal: id, side: :left, year: animal.year }, animal.left)
    and wall.holds(Label { animal: id, side: :right, year: animal.year }, animal.right)
}

spec fn was_grown_by(shed: Shed, animal: Reindeer) -> Bool {
  Shed { label, antler } = shed
  bumps_by_then = animal.bumps.filter(bump => bump.year <= label.year)
  max(1, animal.nature.born) <= label.year <= animal.year
    and antler.diary.size == summer_weeks
    and antler.habits == animal.nature.habits
    and antler.quirks == quirks_from(bumps_by_then, label.side, label.year)
}

spec fn is_beside_its_fellow(wall: Wall, at: Size) -> Bool {
  label = wall.sheds[at].label
  if label.side == :left {
    at + 1 < wall.sheds.size and wall.sheds[at + 1].label == Label { ..label, side: :right }
  } else {
    at > 0 and wall.sheds[at - 1].label == Label { ..label, side: :left }
  }
}

// Winter turns to spring. The old leave, the young arrive, and everyone starts a new set.
pub fn Herd.begin_spring(edit self) {
  claim if old @season == :winter {
    @year == old @year + 1
      and every member in @members { not member.is_home or member.animal.bone() == 0 }
  } else {
    self == old self
  }

  // Only those who have grown their set at age 9 leave, and nobody comes back.
  claim if old @season == :winter {
    every id, before in old @members {
      @members[id].is_home
        == (before.is_home and before.animal.year - before.animal.nature.born < 9)
    }
  }

  // Then the plans for weeks 1 to 4 act, for those who have stayed and for the newcomers.
  claim if old @season == :winter {
    every id, before in old @members {
      had = Care { ..before.care, companion: @members[id].care.companion }
      @members[id].care == as_planned(@members, id, :early, had)
    }
  }

  claim if old @season == :winter {
    (joining, _) = old @arrivals()
    @members.size == old @members.size + joining.size and every at, member in joining {
      id = old @members.size + at
      @members[id] == Member { ..member, care: as_planned(@members, id, :early, member.care) }
    }
  }

  claim every member in @members[old @members.size..] {
    spring.takes_after_its_parents(member.animal.nature, spring.profiles(old @members))
  }

  if @season != :winter { return }
  (joining, luck_left) = @arrivals()
  var rng = copy luck_left
  spring.renew(edit @members, @year + 1, edit rng)
  @members.append(joining)
  follow_plans(edit @members, :early)
  @year += 1
  @season = :summer(0)
}

// Who would join the herd if spring came now, and the luck that would be left for the rest of it.
fn Herd.arrivals(self) -> (List<Member>, Rng) {
  var rng = @luck(summer_weeks)
  joining = spring.newcomers(spring.profiles(@members), @year + 1, edit rng)
  (joining, rng)
}

pub fn Herd.move(edit self, id: Id, pasture: Pasture) {
  // The animal goes there with its companion, and nobody else moves.
  claim every at, before in old @members {
    is_led = old @is_home(id) and (at == id or before.care.companion == id)
    @members[at].care.pasture == (if is_led { pasture } else { before.care.pasture })
  }

  if @is_home(id) { care.move(edit @members, id, pasture) }
}

pub fn Herd.set_lick(edit self, id: Id, lick: Lick) {
  claim every at, before in old @members {
    @members[at].care.lick == (if at == id and before.is_home { lick } else { before.care.lick })
  }

  if @is_home(id) { @members[id].care.lick = lick }
}

pub fn Herd.is_under_way(self, part: Part) -> Bool {
  claim result == (@season is :summer(week) and 4 * Int(part) <= week < 4 * Int(part) + 4)

  @season is :summer(week) and part_of(week) == part
}

pub fn Herd.plan_pasture(edit self, id: Id, part: Part, planned: Pasture?) {
  // Only that one entry changes.
  claim every at, before in old @members {
    every other: Part {
      had = before.care.plan.entry(other)
      is_named = at == id and other == part and before.is_home
      @members[at].care.plan.entry(other)
        == (if is_named { Entry { ..had, pasture: planned } } else { had })
    }
  }

  // The animal and its companion go at once, if it's for the part under way and isn't overruled.
  claim every at, before in old @members {
    is_led = old @is_home(id) and (at == id or before.care.companion == id)
    if is_led
        and @is_under_way(part)
        and planned is some(pasture)
        and planned_pasture(@members, id, part) == pasture {
      @members[at].care.pasture == pasture
    } else {
      @members[at].care.pasture == before.care.pasture
    }
  }

  if not @is_home(id) { return }
  @members[id].care.plan.entry(part).pasture = planned
  is_due = @is_under_way(part) and overruled_by(@members, id, part) is none
  if is_due and planned is some(pasture) { @move(id, pasture) }
}

pub fn Herd.plan_lick(edit self, id: Id, part: Part, planned: Lick?) {
  // Only that one entry changes.
  claim every at, before in old @members {
    every other: Part {
      had = before.care.plan.entry(other)
      is_named = at == id and other == part and before.is_home
      @members[at].care.plan.entry(other)
        == (if is_named { Entry { ..had, lick: planned } } else { had })
    }
  }

  // The animal gets the lick at once, if it's for the part under way.
  claim every at, before in old @members {
    is_due = at == id and before.is_home and @is_under_way(part)
    @members[at].care.lick
      == (if is_due and planned is some(lick) { lick } else { before.care.lick })
  }

  if not @is_home(id) { return }
  @members[id].care.plan.entry(part).lick = planned
  if @is_under_way(part) and planned is some(lick) { @set_lick(id, lick) }
}

pub fn Herd.set_companion(edit self, id: Id, companion: Id?) {
  spec is_allowed =
    old (@is_home(id) and (companion is not some(other) or (other != id and @is_home(other))))
  claim if is_allowed { @members[id].care.companion == companion } else { self == old self }

  // Only the new companion walks anywhere, and it goes to where the animal is.
  claim every at, before in old @members {
    @members[at].care.pasture
      == (if is_allowed and companion == at { (old @members)[id] } else { before }).care.pasture
  }

  // Whoever was with either of them is left alone, and every other pair stays together.
  claim every at, before in old @members {
    was_with = before.care.companion
    if is_allowed and at != id and companion != at {
      @members[at].care.companion
        == (if was_with == id or was_with == companion { none } else { was_with })
    }
  }

  if not @is_home(id) { return }
  match companion {
    some(other) => if other != id and @is_home(other) { care.pair(edit @members, id, other) }
    none => care.separate(edit @members, id)
  }
}

// Whether an animal other than `id` has this name, or one that could be mistaken for it.
pub fn Herd.is_name_taken(self, id: Id, name: Str) -> Bool {
  wanted = unicode.name_key(name)
  any other, member in @members { other != id and unicode.name_key(member.name) == wanted }
}

pub fn Herd.rename(edit self, id: Id, name: Name) {
  // It touches no other animal's name, and never gives this one a name that's like another's.
  claim every other, before in old @members { other == id or @members[other].name == before.name }

  claim @members == old @members or every other, member in @members {
    other == id or unicode.name_key(member.name) != unicode.name_key(@members[id].name)
  }

  if @is_home(id) and not @is_name_taken(id, name) { @members[id].name = name }
}

// An animal can only go in winter, once its antlers are on the wall. The last one has to stay.
pub fn Herd.can_release(self, id: Id) -> Bool {
  @season == :winter and @is_home(id) and @at_home().size > 1
}

pub fn Herd.release(edit self, id: Id) {
  claim if old @can_release(id) { not @is_home(id) }
  claim every at, before in old @members {
    @members[at].is_home == before.is_home or (at == id and before.is_home and @season == :winter)
  }

  if @can_release(id) { care.send_off(edit @members, id) }
}

pub fn Herd.standings(self) -> List<Standing> { @members.map(member => member.standing()) }

// Whether the herd could stand so today. Nobody may go, and only one that was let go this winter
// may come back.
pub fn Herd.can_restore(self, standings: [Standing]) -> Bool {
  standings.size == @members.size and every id, standing in standings {
    member = @members[id]
    could_return = standing.is_home and @season == :winter and member.animal.year == @year
    (standing.is_home == member.is_home or could_return) and care.is_paired_well(standings, id)
  }
}

// Puts back how every animal stood before a choice.
pub fn Herd.restore(edit self, standings: [Standing]) {
  claim if old @can_restore(standings) { @standings() == standings } else { self == old self }

  if not @can_restore(standings) { return }
  for id, standing in standings {
    @members[id].name = standing.name
    @members[id].care = standing.care
    @members[id].is_home = standing.is_home
  }
}
