// The picture of the pastures.
import browser
import ../art/field { Walker }
import ../art/panorama
import ../keeper
import ../playback
import ../rules/grazing { Pasture }
import ../rules/reindeer { Id }

pub view RangeView() {
  var walkers = Map<Id, Walker>()
  live places = field.places(keeper.herd)
  live whereabouts = keeper.herd.at_home().map(id => {
    member = keeper.herd.members[id]
    "{member.name}: {member.care.pasture.label}"
  })

  fn keep_painting(canvas: HTMLCanvasElement) {
    var last_frame = await Window.next_frame()
    loop {
      now = await Window.next_frame()
      @walkers = field.walk(@walkers, @places, min(now - last_frame, 250.0) / 1000.0)
      last_frame = now
      panorama.paint(canvas, keeper.herd, @walkers, keeper.chosen, playback.light)
    }
  }

  <div class="range">
    <canvas
      role="img"
      aria-label="The pastures. {@whereabouts.join(". ")}."
      on.mount={await keep_painting(element)}
    ></canvas>
    <div class="signs" aria-hidden="true">
      for pasture in Pasture.all { <span>{pasture.label}</span> }
    </div>
  </div>
}
