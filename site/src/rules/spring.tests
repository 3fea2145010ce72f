import json
import ./grazing { Lick, Pasture }
import ./founding
import ./gallery
import ./habits { Habit }
import ./herd { Herd }
import ./reindeer { Reindeer }
import ./samples { member, pass_summer, trio }

fn pass_year(edit herd: Herd) {
  pass_summer(edit herd)
  herd.shed()
  herd.begin_spring()
}

fn outlook_of(first: Member, second: Member) -> Outlook {
  var herd = Herd(1, [first, second])
  herd.set_companion(0, 1)
  outlook(herd.members, 0)
}

test "a cow and a bull who are companions have a calf, whose mother gives milk for a summer" {
  var herd = trio()
  herd.set_companion(0, 1)
  pass_year(edit herd)
  calf = copy herd.members[3]
  expect herd.members.size == 4 and calf.animal.nature.parents == Parents { mother: 0, father: 1 }
  expect calf.animal.age() == 0 and calf.care.pasture == :mire
  expect [0, 1, 2].map(id => herd.budget(Size(id), 0).milk) == [60, 0, 0]

  herd.set_companion(0, 3)
  expect outlook(herd.members, 0) is :close_kin | :same_sex
  pass_year(edit herd)
  expect herd.members.size == 4 and herd.budget(0, 0).milk == 0
}

test "only a grown cow and bull who are staying can expect a calf" {
  cow = member("Aila", :cow, :mire)
  ages = [1, 2, 8, 9].map(age => outlook_of(cow, member("Biera", :bull, :fell, age: age)))
  expect ages == [:too_young, :calf, :calf, :leaving]
  expect outlook_of(cow, member("Cuoika", :cow, :fell)) == :same_sex
  expect outlook(trio().members, 0) == :alone
}

test "calves are born only while there's room" {
  sexes: List<Sex> = [:cow, :bull, :cow, :bull, :cow]
  var herd = Herd(1, sexes.map(sex => member("Same", sex, :fell)))
  herd.set_companion(0, 1)
  herd.set_companion(2, 3)
  expect [0, 1, 2, 3].map(id => outlook(herd.members, Size(id)))
    == [:calf, :calf, :no_room, :no_room]
  pass_year(edit herd)
  expect herd.at_home().size == 6 and herd.is_nursing(0) and not herd.is_nursing(2)
}

test "an old animal leaves after its last set, and a wanderer takes its place" {
  var herd = Herd(1, [member("Aila", :cow, :mire), member("Biera", :bull, :fell, age: 9)])
  herd.begin_spring()
  expect herd.year == 1
  pass_year(edit herd)
  expect herd.year == 2 and herd.at_home() == [0, 2] and herd.wall.sheds.size == 4
  expect herd.members[2].animal.nature.sex == :bull
  expect herd.members[2].animal.nature.parents is none
}

type Slot = Size where it < 9

type Step =
  | move(Slot, Pasture)
  | lick(Slot, Lick)
  | pair(Slot, Slot)
  | release(Slot)
  | week
  | winter
  | year

fn take_step(edit herd: Herd, step: Step) {
  match step {
    :move(id, pasture) => herd.move(id, pasture)
    :lick(id, lick) => herd.set_lick(id, lick)
    :pair(id, other) => herd.set_companion(id, other)
    :release(id) => herd.release(id)
    :week => herd.pass_week()
    :winter => {
      pass_summer(edit herd)
      herd.shed()
    }
    :year => pass_year(edit herd)
  }
}

test "whatever the keeper does, the herd lives on and reads back as it was saved" (
  seed: u32,
  steps: List<Step>,
) {
  var herd = trio(seed: seed)
  for step in steps {
    take_step(edit herd, step)
    expect 1 <= herd.at_home().size <= most_at_home
  }

  expect json.try_decode<Herd>(json.encode(herd)) == herd
}

test "names aren't repeated, even in a century" {
  var herd = trio()
  for _ in 0..100 { pass_year(edit herd) }
  expect herd.members.size > names.size + 3
  expect Set.of(herd.members.map(it => it.name)).size == herd.members.size
}

test "a calf takes its habits from its own two parents, and none of their quirks" (seed: u32) {
  herd = founding.founded(seed)
  for (calf, mother, father) in [(4, 0, 1), (5, 2, 3)] {
    first_set = gallery.life(herd, Size(calf))[0]
    antler = first_set.antler(herd, :left) else panic("every calf sheds a set")
    expect antler.quirks.all(quirk => quirk.bump.year == first_set.year)
    for habit in Habit.all {
      levels = [mother, father].map(id => herd.members[id].animal.nature.habits.level(habit))
      expect levels.any(level => (level - antler.habits.level(habit)).abs() <= 1)
    }
  }
}

// An animal that was knocked in each of the `summers` before year 1.
fn knocked(name: Name, sex: Sex, summers: Int) -> Member {
  var rng = random.new(1)
  plain = member(name, sex, :birch)
  var animal = Reindeer(plain.animal.nature, 1 - summers, edit rng)
  for year in 1 - summers..1 {
    animal.knock(3, if year % 2 == 0 { :left } else { :right }, :kink, :bough)
    animal.regrow(year + 1, edit rng)
  }

  Member { ..plain, animal }
}

test "the calves of knocked parents live the very same lives as those of unhurt ones" (
  seed: u32,
  steps: List<Step>,
) {
  herds = [0, 3].map(summers => {
    var herd = Herd(seed, [knocked("Aila", :cow, summers), knocked("Biera", :bull, summers)])
    herd.set_companion(0, 1)
    pass_year(edit herd)
    for step in steps { take_step(edit herd, step) }
    take_step(edit herd, :winter)
    herd
  })

  (unhurt, hurt) = (herds[0], herds[1])
  expect hurt.members[0].animal.bumps.size == unhurt.members[0].animal.bumps.size + 3
  expect hurt.members[2].animal.nature.parents == Parents { mother: 0, father: 1 }
  expect hurt.members[2..] == unhurt.members[2..]
  expect hurt.wall.sheds.filter(shed => shed.label.animal >= 2)
    == unhurt.wall.sheds.filter(shed => shed.label.animal >= 2)
}
