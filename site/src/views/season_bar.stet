// The date, and the buttons that move it on.
import icons { Icon }
import ../keeper
import ../playback
import ../words

pub view SeasonBar() {
  live season = keeper.herd.season
  live is_summer = @season is :summer(_)

  <div class="season-bar">
    <p class="date">
      <span>"Year {keeper.herd.year}"</span> <strong>{words.season(@season)}</strong>
    </p>
    <button disabled={not @is_summer or playback.is_playing} on.click={playback.pass_week()}>
      <Icon name={icons.step_forward}/>
      "One week"
    </button>
    // This stays one button all year, so that it keeps the focus.
    <button class="primary" aria-disabled={not playback.can_go_on} on.click={playback.go_on()}>
      match @season {
        :summer(_) => if playback.is_playing {
          <Icon name={icons.pause}/>
          "Pause"
        } else {
          <Icon name={icons.play}/>
          "Let them grow"
        }
        :autumn => {
          <Icon name={icons.snowflake}/>
          "Wait for winter"
        }
        :winter => {
          <Icon name={icons.sprout}/>
          "Wait for spring"
        }
      }
    </button>
  </div>
}
