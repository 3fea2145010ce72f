// An animal's pair as it will be in autumn, mounted as it would be on the wall.
import browser
import ../art/antlers { Rack }
import ../art/plaque
import ../keeper
import ../rules/forecast { Forecast }
import ../rules/grazing { summer_weeks }
import ../words

pub view ForecastFigure(told: Forecast) {
  live name = keeper.herd.members[told.id].name

  fn paint(canvas: HTMLCanvasElement) {
    rack = Rack.of(told.finished, F64(summer_weeks))
    plaque.paint(canvas, rack, plaque.zoom_to_fit([rack]))
  }

  <figure class="forecast">
    // A canvas is painted as it appears, so it's replaced whenever the pair changes.
    <canvas
      key={told.finished}
      width="640"
      height="480"
      role="img"
      aria-label="A forecast of {@name}’s finished pair"
      on.mount={paint(element)}
    ></canvas>
    <figcaption>
      <h4>"Forecast: {@name}’s finished pair"</h4>
      <p class="figures">{words.weight_and_points(told.finished.left, told.finished.right)}</p>
      <ul>
        for quirk in told.finished.left.quirks + told.finished.right.quirks key quirk.bump {
          <li>{words.quirk(quirk)}</li>
        }
      </ul>
      <p class="hint">
        "A new knock would add a quirk, but wouldn’t change the weight or the points."
      </p>
    </figcaption>
  </figure>
}
