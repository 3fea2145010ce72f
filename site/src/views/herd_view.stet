// The screen where the herd is tended.
import browser
import icons { Icon }
import ../art/portrait
import ../keeper
import ../playback
import ../rules/gallery
import ../rules/reindeer { Id }
import ../tending
import ../words
import ./care_panel { CarePanel }
import ./minerals_panel { MineralsPanel }
import ./planner { Planner }
import ./range_view { RangeView }
import ./rename_dialog { RenameDialog }
import ./story { Story }
import ./take_back { TakeBack }

pub view HerdView() {
  task keep_time { await playback.run() }

  <RangeView/>
  <div class="tending">
    <Roster/>
    <Portrait/>
    <CarePanel id={tending.picked} key={tending.picked}/>
    <MineralsPanel id={tending.picked}/>
  </div>
  <TakeBack/>
  <Planner/>
  <Story id={tending.picked}/>
}

view Roster() {
  <div class="roster" role="group" aria-label="Your reindeer">
    for id in keeper.herd.at_home() {
      member = keeper.herd.members[id]
      warning = warning_for(id)
      <button
        class="plain"
        data-tip={warning}
        aria-label={member.name}
        aria-pressed={id == tending.picked}
        on.click={tending.pick(id)}
      >
        <strong>{member.name}</strong>
        <small>{words.summary(member.animal)}</small>
        if warning is not none {
          <span class="edge-tag stalls"><Icon name={icons.triangle_alert}/>"Growth stalls"</span>
        }
      </button>
    }
  </div>
}

// The plans may be below the fold, so the roster repeats their warnings.
fn warning_for(id: Id) -> Text? {
  told = try tending.forecast_for(id)
  warnings = told.barren_parts().map(part => "{words.barren(told, part)}.")
  if warnings.is_empty() { none } else { warnings.join(" ") }
}

view Portrait() {
  var renaming: Id? = none

  live member = keeper.herd.members[tending.picked]
  live has_trace =
    keeper.herd.season != :winter and not gallery.life(keeper.herd, tending.picked).is_empty()

  <figure class="portrait">
    <canvas
      role="img"
      aria-label="A portrait of {@member.name}"
      on.mount={await keep_painting(element)}
    ></canvas>
    <figcaption>
      <h2>{@member.name}</h2>
      <button
        class="ghost icon small"
        aria-label="Rename {@member.name}"
        on.click={@renaming = tending.picked}
      >
        <Icon name={icons.pencil}/>
      </button>
      if @has_trace { <small>"The faint lines are last year’s set."</small> }
    </figcaption>
  </figure>
  if @renaming is some(id) and keeper.herd.is_home(id) {
    <RenameDialog id={id} on.close={@renaming = none}/>
  }
}

fn keep_painting(canvas: HTMLCanvasElement) {
  loop {
    portrait.paint(canvas, keeper.herd, tending.picked, playback.light)
    _ = await Window.next_frame()
  }
}
