// The button that takes back the latest choice, and which choice that is.
import browser
import icons { Icon }
import ../keeper
import ../rules/history { MadeChoice }
import ../saving
import ../words

pub view TakeBack() { <Offer named={keeper.latest_choice}/> }

// A parameter holds what was last drawn, so a press is for the choice that could be read.
view Offer(named: MadeChoice?) {
  fn press() {
    choice = named else return
    keeper.take_back(choice)

    // A disabled button can't keep the focus.
    if keeper.latest_choice is none { Window.focus("latest-choice") }
  }

  <div class="take-back" class.under-warning={saving.is_unsaved}>
    <button aria-describedby="latest-choice" disabled={named is none} on.click={press()}>
      <Icon name={icons.undo_2}/>
      "Take back"
    </button>
    <p id="latest-choice" role="status" tabindex="-1" class.muted={named is none}>
      if named is some(choice) {
        {words.choice(choice)}
      } else {
        "None to take back. A week, spring, a reload, another tab, a copy or a new herd can make a choice final."
      }
    </p>
  </div>
}
