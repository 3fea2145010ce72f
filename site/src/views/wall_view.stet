// The long wall.
import browser
import ../art/plaque
import ../bench
import ../keeper
import ../rules/gallery { Pair }
import ../words
import ./bench_view { BenchView }

pub view WallView() {
  live pairs = gallery.pairs(keeper.herd)
  live zoom = plaque.zoom_to_fit(@pairs.filter_map(pair => plaque.rack_of(keeper.herd, pair)))

  <div class="wall" key="{keeper.herd.seed} {@zoom}">
    <div class="winters">
      for year in 1..=(@pairs.last()?.year else 0) {
        <section>
          <h3>"Winter {year}"</h3>
          <div class="pairs">
            for pair in @pairs if pair.year == year key pair {
              <Plaque pair={pair} zoom={@zoom}/>
            }
          </div>
        </section>
      }
    </div>
  </div>
  <BenchView/>
}

view Plaque(pair: Pair, zoom: F64) {
  live name = keeper.herd.members[pair.animal].name

  fn paint(canvas: HTMLCanvasElement) {
    rack = plaque.rack_of(keeper.herd, pair) else return
    plaque.paint(canvas, rack, zoom)
  }

  <button
    class="plain plaque"
    aria-label="{@name}, winter {pair.year}"
    aria-pressed={bench.pairs.has(pair)}
    on.click={bench.toggle(pair)}
  >
    <canvas width="320" height="240" on.mount={paint(element)}></canvas>
    <span>"{@name} " <small>{words.age(pair.age(keeper.herd))}</small></span>
  </button>
}
