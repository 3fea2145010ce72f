// The passing of time. The herd moves on in whole weeks, and the light follows it smoothly.
import widgets/toasts
import ./art/light { Light }
import ./frames { each_frame }
import ./keeper
import ./words

pub var light = Light.of(keeper.herd.season)
pub var is_playing = false

live is_settled = @light.has_reached(keeper.herd.season)

// A season can't be ended until it has been seen, so a double click can't skip one.
pub live can_go_on = if keeper.herd.season is :summer(_) {
  @light.winter < 0.001
} else {
  @is_settled
}

// Runs for as long as the herd is on the screen, and starts out paused.
pub fn run() {
  @is_playing = false
  @light = Light.of(keeper.herd.season)
  is_calm = Window.matches_media("(prefers-reduced-motion: reduce)")
  await each_frame(seconds => {
    @light.approach(keeper.herd.season, seconds)
    if not is_calm { @light.seconds += seconds }
    if @is_playing and @is_settled { pass_week() }
  })
}

pub fn pause() { @is_playing = false }

pub fn pass_week() {
  if keeper.herd.season is :summer(week) and keeper.pass_week() {
    for news in words.knocks(keeper.herd, week) { toasts.show(news, kind: :warning, duration: 7s) }
  }

  if keeper.herd.season is not :summer(_) { @is_playing = false }
}

// Does whatever comes next in the year.
pub fn go_on() {
  if not @can_go_on { return }
  match keeper.herd.season {
    :summer(_) => @is_playing = not @is_playing
    :autumn => keeper.shed()
    :winter => begin_spring()
  }
}

fn begin_spring() {
  earlier = keeper.herd.at_home()
  if not keeper.begin_spring() { return }
  for news in words.comings_and_goings(keeper.herd, earlier) { toasts.show(news, duration: 7s) }
}
