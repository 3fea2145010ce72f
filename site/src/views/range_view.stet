// The picture of the pastures.
import browser
import ../art/field { Walker }
import ../art/ground
import ../art/panorama
import ../art/point { Point }
import ../frames { each_frame }
import ../keeper
import ../playback
import ../rules/grazing { Pasture }
import ../rules/reindeer { Id }
import ../tending

// A press on an animal. It becomes a drag once the pointer has moved a little way from `start`.
data Hold { animal: Id, pointer: Int, start: Point, led_to: Point? = none }

const drag_threshold = 6.0

pub view RangeView() {
  var walkers = Map<Id, Walker>()
  var hold: Hold? = none
  var is_over_animal = false

  live places = field.places(keeper.herd)
  live target = if @hold?.led_to is some(point) { field.pasture_at(point) } else { none }
  live whereabouts = keeper.herd.at_home().map(id => {
    member = keeper.herd.members[id]
    "{member.name}: {member.care.pasture.label}"
  })

  fn keep_painting(canvas: HTMLCanvasElement) {
    await each_frame(seconds => {
      move_walkers(seconds)
      panorama.paint(canvas, keeper.herd, @walkers, tending.picked, playback.light)
    })
  }

  fn move_walkers(seconds: F64) {
    var moved = field.walk(@walkers, @places, seconds)
    if @hold is some(hold) and hold.led_to is some(point) and moved.has(hold.animal) {
      if @walkers.get(hold.animal) is some(walker) { moved[hold.animal] = walker.led_to(point) }
    }

    @walkers = moved
  }

  fn animal_under(event: PointerEvent) -> Id? {
    field.animal_at(@walkers, place_of(event), ground.height * event.width / event.height)
  }

  fn press(event: PointerEvent) {
    if event.button != 0 or @hold is not none { return }
    animal = animal_under(event) else return
    tending.pick(animal)
    @hold = Hold { animal, pointer: event.id, start: Point { x: event.x, y: event.y } }
  }

  fn follow(event: PointerEvent) {
    @is_over_animal = animal_under(event) is not none
    if edit @hold is some(hold) and hold.pointer == event.id {
      has_moved = hold.start.distance(Point { x: event.x, y: event.y }) > drag_threshold
      if has_moved or hold.led_to is not none { hold.led_to = place_of(event) }
    }
  }

  fn let_go(event: PointerEvent) {
    if @hold is some(hold) and hold.pointer == event.id {
      if @target is some(pasture) { keeper.choose(:move(hold.animal, pasture)) }
      @hold = none
    }
  }

  task cancel_on_escape {
    run while @hold is not none

    await Window.wait_for_key("Escape")
    @hold = none
  }

  <div class="range">
    <canvas
      role="img"
      aria-label="The pastures. {@whereabouts.join(". ")}."
      class.can-grab={@is_over_animal}
      class.grabbing={@hold is not none}
      on.mount={await keep_painting(element)}
      on.pointerdown={press(event)}
      on.pointermove={follow(event)}
      on.pointerup={let_go(event)}
      on.pointercancel={@hold = none}
    ></canvas>
    <p class="tip">"Pick a reindeer to tend it, or drag it to another pasture."</p>
    <div class="signs" aria-hidden="true">
      for pasture in Pasture.all {
        <span class.target={@target == pasture}>{pasture.label}</span>
      }
    </div>
  </div>
}

fn place_of(event: PointerEvent) -> Point {
  Point { x: event.x / event.width, y: ground.height * event.y / event.height }
}
