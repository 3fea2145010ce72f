// The button that takes back the latest choice, and which choice that is.
import icons { Icon }
import ../keeper
import ../rules/history { Choice }
import ../words

pub view TakeBack() { <Offer named={keeper.latest_choice}/> }

// A parameter holds what was last drawn, so a press is for the choice that could be read.
view Offer(named: Choice?) {
  <div class="take-back">
    <button
      aria-describedby="latest-choice"
      disabled={named is none}
      on.click={if named is some(choice) { keeper.take_back(choice) }}
    >
      <Icon name={icons.undo_2}/>
      "Take back"
    </button>
    <p id="latest-choice" role="status" class.muted={named is none}>
      if named is some(choice) { {words.choice(choice)} } else { "No choice to take back" }
    </p>
  </div>
}
