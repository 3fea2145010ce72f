import json
import unicode
import ./founding
import ./gallery
import ./grazing { Pasture }
import ./habits { Habit, Habits }
import ./herd { Herd }
import ./reindeer { Reindeer }
import ./samples { member, pass_summer, pass_to_winter, pass_year, steps_from, trio }
import ./steps

fn prospect_of(first: Member, second: Member) -> Prospect? {
  var herd = Herd(1, [first, second])
  herd.set_companion(0, 1)
  outlook(herd.members, 0).own
}

test "a cow and a bull who are companions have a calf, whose mother gives milk for a summer" {
  var herd = trio()
  herd.set_companion(0, 1)
  pass_year(edit herd)
  calf = copy herd.members[3]
  expect herd.members.size == 4 and calf.animal.nature.parents == Parents { mother: 0, father: 1 }
  expect calf.animal.age() == 0 and calf.care.pasture == :mire
  expect [0, 1, 2].map(id => herd.budget(Size(id), 0).milk) == [60, 0, 0]

  herd.set_companion(0, 3)
  expect outlook(herd.members, 0).own is some(:close_kin | :same_sex)
  pass_year(edit herd)
  expect herd.members.size == 4 and herd.budget(0, 0).milk == 0
}

test "only a grown cow and bull who are staying can expect a calf" {
  cow = member("Aila", :cow, :mire)
  ages = [1, 2, 8, 9].map(age => prospect_of(cow, member("Biera", :bull, :fell, age: age)))
  expect ages == [:too_young, :calf, :calf, :leaving]
  expect prospect_of(cow, member("Cuoika", :cow, :fell)) == :same_sex
  expect outlook(trio().members, 0).own == :alone
}

test "calves are born only while there's room" {
  sexes: List<Sex> = [:cow, :bull, :cow, :bull, :cow]
  var herd = Herd(1, sexes.map(sex => member("Same", sex, :fell)))
  herd.set_companion(0, 1)
  herd.set_companion(2, 3)
  told = herd.at_home().map(id => outlook(herd.members, id))
  expect told.map(it => it.own) == [:calf, :calf, none, none, :alone]
  expect told.all(it => it.crowded_out == [Parents { mother: 2, father: 3 }])
  pass_year(edit herd)
  expect herd.at_home().size == 6 and herd.is_nursing(0) and not herd.is_nursing(2)
}

test "an old animal leaves after its last set, and a wanderer takes its place" {
  var herd = Herd(1, [member("Aila", :cow, :mire), member("Biera", :bull, :fell, age: 9)])
  herd.begin_spring()
  expect herd.year == 1
  pass_year(edit herd)
  expect herd.year == 2 and herd.at_home() == [0, 2] and herd.wall.sheds.size == 4
  expect herd.members[2].animal.nature.sex == :bull
  expect herd.members[2].animal.nature.parents is none
}

test "an animal that leaves makes room for a calf that same spring" {
  sexes: List<Sex> = [:cow, :bull, :cow, :bull, :cow]
  var herd =
    Herd(1, sexes.map(sex => member("Same", sex, :fell)) + [member("Old", :bull, :fell, age: 9)])
  herd.set_companion(0, 1)
  pass_year(edit herd)
  expect herd.at_home() == [0, 1, 2, 3, 4, 6] and herd.is_nursing(0)
}

// The sexes of those who wander in to a herd of so many cows and bulls.
fn wanderers_to(cows: Size, bulls: Size) -> List<Sex> {
  sexes = List.filled(cows, Sex.cow) + List.filled(bulls, Sex.bull)
  var herd = Herd(1, sexes.map(sex => member("Same", sex, :fell)))
  pass_year(edit herd)
  herd.members[sexes.size..].map(it => it.animal.nature.sex)
}

// A wanderer joins a herd that's small or all of one sex, unless it's full.
test wanderers_to {
  2, 1 => [:bull]
  1, 2 => [:cow]
  3, 1 => []
  5, 0 => [:bull]
  0, 4 => [:cow]
  6, 0 => []
}

test "whatever the keeper does, the herd lives on and reads back as it was saved" (
  seed: u32,
  draws: List<u32>,
) {
  var herd = trio(seed: seed)
  for step in steps_from(draws) {
    steps.apply(edit herd, step)
    expect 1 <= herd.at_home().size <= most_at_home
  }

  expect json.try_decode<Herd>(json.encode(herd)) == herd
}

// A plain model of whose calves will be born, which calls none of spring's rules.
fn modeled_births(herd: Herd) -> List<Parents> {
  ages = herd.members.map(it => herd.year - it.animal.nature.born)
  staying = herd.at_home().count(id => ages[id] < 9)
  var births = List<Parents>()
  for mother in herd.at_home() {
    father = herd.members[mother].care.companion else continue
    (cow, bull) = (herd.members[mother].animal.nature, herd.members[father].animal.nature)
    if cow.sex != :cow or bull.sex != :bull { continue }
    if not (2 <= ages[mother] <= 8 and 2 <= ages[father] <= 8) { continue }
    if cow.parents?.father == father or bull.parents?.mother == mother { continue }
    if cow.parents is some(hers) and bull.parents is some(his) {
      if hers.mother == his.mother or hers.father == his.father { continue }
    }

    if staying + births.size < 6 { births.push(Parents { mother, father }) }
  }

  births
}

test "over many generations, just the pairs that may have a calf get one, as the page foretold" {
  var grandchildren = 0
  for seed in 0..20 {
    var herd = founding.founded(u32(seed)), rng = random.new(seed)
    for _ in 0..30 {
      for _ in 0..4 {
        pair = rng.sample(herd.at_home(), 2)
        herd.set_companion(pair[0], pair[1])
      }

      births = modeled_births(herd)
      for id in herd.at_home() {
        is_parent = births.any(parents => parents.mother == id or parents.father == id)
        expect (outlook(herd.members, id).own == :calf) == is_parent
      }

      elders = herd.members.size
      pass_year(edit herd)
      expect herd.members[elders..].filter_map(it => it.animal.nature.parents) == births
      grandchildren += births.count(it => herd.members[it.mother].animal.nature.parents is not none)
    }
  }

  expect grandchildren > 20
}

test "names aren't repeated, even in a century" {
  var herd = trio()
  for _ in 0..100 { pass_year(edit herd) }
  expect herd.members.size > names.size + 3
  expect Set.of(herd.members.map(it => it.name)).size == herd.members.size
}

type Slot = Size where it < 9
type Spelling = as_listed | small | capitals

test "whatever the keeper calls them, no two animals' names can be mistaken" (
  seed: u32,
  namings: List<(Slot, u8, Spelling)>,
) {
  var herd = founding.founded(seed)
  for (slot, pick, spelling) in namings {
    listed = names[pick % names.size]
    at_home = herd.at_home()
    herd.rename(at_home[slot % at_home.size], match spelling {
      :as_listed => listed
      :small => unicode.lower(listed)
      :capitals => unicode.upper(listed)
    })

    pass_year(edit herd)
    expect Set.of(herd.members.map(it => unicode.name_key(it.name))).size == herd.members.size
  }
}

test "a newcomer isn't given a name that the keeper has used in small letters" {
  var herd = trio()
  herd.rename(0, "lumi")
  for _ in 0..100 { pass_year(edit herd) }
  expect not herd.members.any(it => it.name == "Lumi")
}

test "a calf takes its habits from its own two parents, and none of their quirks" (seed: u32) {
  herd = founding.founded(seed)
  for (calf, mother, father) in [(4, 0, 1), (5, 2, 3)] {
    first_set = gallery.life(herd, Size(calf))[0]
    antler = first_set.antler(herd, :left) else panic("every calf sheds a set")
    expect antler.quirks.all(quirk => quirk.bump.year == first_set.year)
    for habit in Habit.all {
      levels = [mother, father].map(id => herd.members[id].animal.nature.habits.level(habit))
      expect levels.any(level => (level - antler.habits.level(habit)).abs() <= 1)
    }
  }
}

test "calves take after their father as often as their mother" {
  var rng = random.new(1)
  parents = [(Sex.cow, 2), (Sex.bull, 8)].map(((sex, spread)) => {
    plain = member("Same", sex, :fell)
    nature = plain.animal.nature
    Member {
      ..plain,
      animal: Reindeer(
        Nature { ..nature, habits: Habits { ..nature.habits, spread } },
        1,
        edit rng,
      ),
    }
  })

  var like_father = 0
  for seed in 0..100 {
    var herd = Herd(u32(seed), parents)
    herd.set_companion(0, 1)
    pass_year(edit herd)
    if herd.members[2].animal.nature.habits.spread > 5 { like_father += 1 }
  }

  expect 35 <= like_father <= 65
}

// An animal that was knocked in each of the `summers` before year 1.
fn knocked(name: Name, sex: Sex, summers: Int) -> Member {
  var rng = random.new(1)
  plain = member(name, sex, :birch)
  var animal = Reindeer(plain.animal.nature, 1 - summers, edit rng)
  for year in 1 - summers..1 {
    animal.knock(3, if year % 2 == 0 { :left } else { :right }, :kink, :bough)
    animal.regrow(year + 1, edit rng)
  }

  Member { ..plain, animal }
}

test "the calves of knocked parents live the very same lives as those of unhurt ones" (
  seed: u32,
  draws: List<u32>,
) {
  herds = [0, 3].map(summers => {
    var herd = Herd(seed, [knocked("Aila", :cow, summers), knocked("Biera", :bull, summers)])
    herd.set_companion(0, 1)
    pass_year(edit herd)
    for step in steps_from(draws) { steps.apply(edit herd, step) }
    pass_to_winter(edit herd)
    herd
  })

  (unhurt, hurt) = (herds[0], herds[1])
  expect hurt.members[0].animal.bumps.size == unhurt.members[0].animal.bumps.size + 3
  expect hurt.members[2].animal.nature.parents == Parents { mother: 0, father: 1 }
  expect hurt.members[2..] == unhurt.members[2..]
  expect hurt.wall.sheds.filter(shed => shed.label.animal >= 2)
    == unhurt.wall.sheds.filter(shed => shed.label.animal >= 2)
}

test "a mother's knock in the birch wood does nothing to her calf's antlers that summer" {
  for seed in 0..50 {
    calves = [Pasture.birch, Pasture.mire].map(mothers => {
      var herd = Herd(u32(seed), [member("Aila", :cow, :fell), member("Biera", :bull, :fell)])
      herd.set_companion(0, 1)
      pass_year(edit herd)
      herd.set_companion(0, none)
      herd.move(0, mothers)
      herd.move(2, :birch)
      pass_summer(edit herd)
      copy herd.members[2].animal
    })

    expect calves[0].bumps == calves[1].bumps
    expect calves[0] == calves[1]
  }
}
