// A list of the keeper's choices, which is a select or a group of radio buttons. The browser
// reports each entry that the keys pass, so here those wait for Enter, or for the list to be left.
import browser

// The list has to draw `shown`, hand each change to `reach`, and lie in a ChoiceList.
pub helper choice_list<T: Copy + Owned + Equal>(chosen: T, on.choose: T) {
  var reached: T? = none
  var is_key_down = false

  pub live shown: T = @reached else chosen
  pub live is_waiting = @shown != chosen

  pub fn reach(entry: T) {
    @reached = if entry == chosen { none } else { some(entry) }
    if not @is_key_down { settle() }
  }

  // Chooses the entry on show, if it's waiting.
  pub fn settle() {
    entry = @shown
    forget()
    if entry != chosen { on.choose(entry) }
  }

  pub fn forget() {
    @reached = none
    @is_key_down = false
  }

  pub fn press_key(event: KeyEvent) {
    if event.key == "Escape" { forget() }
    if event.key == "Enter" and @is_waiting {
      event.prevent_default()
      settle()
    }

    @is_key_down = true
  }

  pub fn release_key() { @is_key_down = false }
}

pub view ChoiceList<T: Copy + Owned + Equal>(list: choice_list<T>, children: view()) {
  // A press may remove the list before it loses the focus, and a finger may not move the focus.
  task settle_at_press_elsewhere {
    run while list.is_waiting

    await Window.wait_for_press_outside(".choice-list.waiting :is(select, input)")
    list.settle()
  }

  <div
    role="presentation"
    class="choice-list"
    class.waiting={list.is_waiting}
    on.keydown={list.press_key(event)}
    on.keyup={list.release_key()}
    on.pointerdown={list.forget()}
    on.click={if is_pick(event.handle) { list.settle() }}
    on.focusout={if not stays_inside(event.handle) { list.settle() }}
  >
    children()
    <span aria-live="polite">
      if list.is_waiting { <span class="edge-tag not-yet">"Not chosen yet"</span> }
    </span>
  </div>
}

// A select that a key has opened never tells of that key's release, nor of a change if the entry on
// show is picked. It does get a click for the pick, whereas a radio button gets one for each arrow.
fn is_pick(click: EventHandle) -> Bool {
  browser.event_of(click)?.target?.as<HTMLInputElement>() is none
}

// Whether the focus is only going from one of a group's radio buttons to another.
fn stays_inside(handle: EventHandle) -> Bool {
  event = browser.event_of(handle)?.as<FocusEvent>() else return false
  event.current_target?.as<Node>() is some(list) and list.contains(event.related_target?.as<Node>())
}
