// What an animal was born with, and what has happened to it since.
import ../bench
import ../keeper
import ../rules/gallery
import ../rules/habits { Habit }
import ../rules/reindeer { Id, last_age }
import ../words

pub view Story(id: Id) {
  <div class="story">
    <Habits id={id}/>
    <Memories id={id}/>
    <Life id={id}/>
  </div>
}

view Habits(id: Id) {
  live nature = keeper.herd.members[id].animal.nature

  <section class="panel">
    <h3>"Inherited habits"</h3>
    for habit in Habit.all {
      level = @nature.habits.level(habit)
      <div
        class="habit"
        role="img"
        aria-label="{habit.label}: {level} of 9, from {habit.low} to {habit.high}"
      >
        <span>{habit.low}</span>
        <span class="scale">
          if @nature.parents is some(parents) {
            <Dot class="mother" id={parents.mother} habit={habit}/>
            <Dot class="father" id={parents.father} habit={habit}/>
          }
          <Dot class="own" id={id} habit={habit}/>
        </span>
        <span>{habit.high}</span>
      </div>
    }
    if @nature.parents is some(parents) {
      <p class="hint">
        "The mark above each line is {keeper.herd.members[parents.mother].name}’s, and the one below is {keeper.herd.members[parents.father].name}’s."
      </p>
    }
  </section>
}

view Dot(id: Id, habit: Habit, ...i) {
  live level = keeper.herd.members[id].animal.nature.habits.level(habit)

  <i style.left="{12.5 * F64(@level - 1)}%" ...></i>
}

view Memories(id: Id) {
  live bumps = keeper.herd.members[id].animal.bumps

  <section class="panel">
    <h3>"Remembered bumps"</h3>
    <ul class="memories">
      for bump in @bumps key bump {
        <li>
          {words.memory(bump)}
          <em>" {bump.kind.label}, now at {bump.strength_in(keeper.herd.year)}%."</em>
        </li>
      }
    </ul>
    if @bumps.is_empty() { <p>"None so far."</p> }
    <p class="hint">
      "A quirk is ringed in the picture. It returns in the same week of each summer, a little fainter, and no calf inherits it."
    </p>
  </section>
}

view Life(id: Id) {
  live member = keeper.herd.members[id]
  live calves = keeper.herd.members.filter(
    other => other.animal.nature.parents is some(parents)
      and (parents.mother == id or parents.father == id)
  )
  live sets = gallery.life(keeper.herd, id).size

  <section class="panel life">
    <h3>"{@member.name}’s life"</h3>
    <p>"{words.origin(keeper.herd, id)}."</p>
    if not @calves.is_empty() {
      <p>"Calves: {@calves.map(calf => calf.name).join(", ")}."</p>
    }
    <p>"Will leave for the wild herd after winter {@member.animal.nature.born + last_age}."</p>
    if @sets > 0 {
      <button on.click={bench.show_life(id)}>
        "{@sets.with_noun("pair", "pairs")} on the wall"
      </button>
    }
  </section>
}
