// A few pairs side by side, at the same scale.
import browser
import icons { Icon }
import ../art/plaque
import ../art/shape { shape_of }
import ../bench
import ../keeper
import ../rules/antler { Antler }
import ../rules/gallery { Pair }
import ../rules/grazing { Pasture, summer_weeks }
import ../words

pub view BenchView() {
  var weeks = F64(summer_weeks)

  live zoom = plaque.zoom_to_fit(bench.pairs.filter_map(pair => plaque.rack_of(keeper.herd, pair)))

  // A canvas is painted as it appears, so it's replaced whenever this changes.
  live look = "{@zoom} {@weeks}"

  fn paint(canvas: HTMLCanvasElement, pair: Pair) {
    rack = plaque.rack_of(keeper.herd, pair, weeks: @weeks) else return
    plaque.paint(canvas, rack, @zoom)
  }

  fn paint_overlay(canvas: HTMLCanvasElement) {
    racks = bench.pairs.filter_map(pair => plaque.rack_of(keeper.herd, pair, weeks: @weeks))
    plaque.paint_overlay(canvas, racks, @zoom)
  }

  <section class="bench">
    <header>
      <h2>"Side by side"</h2>
      <label>
        "Replay their summers"
        <input type="range" min="0" max="{summer_weeks}" step="0.1" value={edit @weeks}/>
      </label>
    </header>
    <div class="compared">
      for index, pair in bench.pairs key pair {
        <article class="panel" style.border-top-color={plaque.overlay_colors[index]}>
          <canvas
            key={@look}
            width="640"
            height="480"
            role="img"
            aria-label="The antlers of {words.pair(keeper.herd, pair)}"
            on.mount={paint(element, pair)}
          ></canvas>
          <Details pair={pair}/>
        </article>
      }
      if bench.pairs.size < gallery.most_compared {
        <p class="vacant hint">"Pick a pair on the wall to bring it here."</p>
      }
      if bench.pairs.size > 1 {
        <article class="panel overlay">
          <canvas
            key={(@look, bench.pairs)}
            width="640"
            height="480"
            role="img"
            aria-label="The pairs, laid over each other"
            on.mount={paint_overlay(element)}
          ></canvas>
          <Legend/>
        </article>
      }
    </div>
  </section>
}

view Details(pair: Pair) {
  live title = words.pair(keeper.herd, pair)
  live with_parents = gallery.with_parents(keeper.herd, pair)
  live with_other_years = gallery.with_other_years(keeper.herd, pair)

  <button
    class="ghost icon small put-back"
    aria-label="Put back {@title}"
    on.click={bench.toggle(pair)}
  >
    <Icon name={icons.x}/>
  </button>
  <h3>{@title} " " <small>{words.age(pair.age(keeper.herd))}</small></h3>
  <p class="hint">{words.origin(keeper.herd, pair.animal)}</p>
  if pair.antler(keeper.herd, :left) is some(left)
      and pair.antler(keeper.herd, :right) is some(right) {
    <p class="figures">{figures(left, right)}</p>
    <ul class="quirks">
      for quirk in left.quirks + right.quirks key quirk.bump { <li>{words.quirk(quirk)}</li> }
    </ul>
  }
  <div class="row">
    if @with_parents.size > 1 {
      <button
        class="small"
        aria-label="With parents: {@title}"
        on.click={bench.show(@with_parents)}
      >
        "With parents"
      </button>
    }
    if @with_other_years.size > 1 {
      <button
        class="small"
        aria-label="With other years: {@title}"
        on.click={bench.show(@with_other_years)}
      >
        "With other years"
      </button>
    }
  </div>
}

fn figures(left: Antler, right: Antler) -> Text {
  beam = max(shape_of(left).beam_length(), shape_of(right).beam_length())
  "{words.weight_and_points(left, right)} · {beam.to_fixed(0)} cm beam"
}

view Legend() {
  <h3>"Laid over each other"</h3>
  <p class="hint">
    "Each pair has the color along the top of its card. On the wall, bone is tinted by the pasture that fed it, and a ring marks a quirk."
  </p>
  <ul class="legend">
    for pasture in Pasture.all { <li class="stain-{pasture.name}">{pasture.label}</li> }
  </ul>
}
