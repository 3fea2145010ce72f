// The long wall.
import browser
import icons { Icon }
import ../art/plaque
import ../bench
import ../keeper
import ../rules/gallery { Pair }
import ../rules/reindeer { Id }
import ../words
import ./animal_option { animal_in, value_for }
import ./bench_view { BenchView }

table Order | label: Str {
  winter    | "By winter"
  animal    | "By reindeer"
}

// These are kept here so that they outlast a visit to the herd.
var order = Order.winter
var family: Id? = none

pub view WallView() {
  live everyone = gallery.by_animal(keeper.herd, gallery.pairs(keeper.herd))
  live kin_of = if @family is some(id) and @everyone.any(bay => bay.number == id) {
    @family
  } else {
    none
  }

  live pairs = gallery.family_pairs(keeper.herd, @kin_of)
  live bays = if @order == :winter {
    gallery.by_winter(@pairs)
  } else {
    gallery.by_animal(keeper.herd, @pairs)
  }

  live zoom = plaque.zoom_to_fit(@pairs.filter_map(pair => plaque.rack_of(keeper.herd, pair)))

  <div class="toolbar">
    <div class="segmented" role="group" aria-label="Order of the wall">
      for choice in Order.all {
        <button aria-pressed={@order == choice} on.click={@order = choice}>{choice.label}</button>
      }
    </div>
    <select
      aria-label="Whose antlers"
      value={value_for(@kin_of)}
      on.change={@family = animal_in(value)}
    >
      <option value="{value_for(none)}">"Everyone"</option>
      for bay in @everyone {
        <option value="{bay.number}">"{bay.title} and close kin"</option>
      }
    </select>
    <p class="hint">"Pick up to three pairs to compare."</p>
    <button class="icon" aria-label="Walk left" on.click={walk(-1.0)}>
      <Icon name={icons.chevron_left}/>
    </button>
    <button class="icon" aria-label="Walk right" on.click={walk(1.0)}>
      <Icon name={icons.chevron_right}/>
    </button>
  </div>
  <div id="wall" class="wall" key="{@zoom} {@order.name}" on.mount={show_newest(element)}>
    for bay in @bays {
      <section>
        <h3>{bay.title}</h3>
        <div class="pairs" style.grid-template-columns="repeat({bay.pairs.size.ceil_div(2)}, auto)">
          for pair in bay.pairs key pair { <Plaque pair={pair} zoom={@zoom}/> }
        </div>
      </section>
    }
  </div>
  <BenchView/>
}

fn show_newest(wall: HTMLElement) { wall.scroll_left = wall.scroll_width }

fn walk(direction: F64) {
  wall = document.element("div#wall")
  wall.scroll_by(left: 0.7 * direction * F64(wall.client_width), behavior: :smooth)
}

view Plaque(pair: Pair, zoom: F64) {
  var is_painted = false

  live name = keeper.herd.members[pair.animal].name

  // A wall may hold hundreds of pairs, so each is painted only once it comes into view.
  fn paint_when_seen(canvas: HTMLCanvasElement) {
    IntersectionObserver(entries => {
      if @is_painted or not entries.any(entry => entry.is_intersecting) { return }
      @is_painted = true
      if plaque.rack_of(keeper.herd, pair) is some(rack) { plaque.paint(canvas, rack, zoom) }
    }).observe(canvas)
  }

  <button
    class="plain plaque"
    aria-label={words.pair(keeper.herd, pair)}
    aria-pressed={bench.pairs.has(pair)}
    on.click={bench.toggle(pair)}
  >
    <canvas width="320" height="240" on.mount={paint_when_seen(element)}></canvas>
    <span>
      if @order == :winter { "{@name} " } else { "Winter {pair.year} " }
      <small>{words.age(pair.age(keeper.herd))}</small>
    </span>
  </button>
}
