// The three questions that come before something is lost. app.stet's claims hold the page to them.
import browser
import widgets/dialog
import widgets/toasts
import ./bench
import ./keeper
import ./playback
import ./rules/reindeer { Id }
import ./saves
import ./saving
import ./words

pub action ask_to_release(id: Id) {
  skip if running

  seen = keeper.scene
  is_agreed = await dialog.confirm(
    "Let {keeper.herd.members[id].name} go back to the wild herd?",
    detail: words.releasing,
    accept: "Let go",
  )

  if is_agreed { keeper.release(id, seen) }
}

pub action ask_to_start_over() {
  skip if running

  stake = keeper.stake()
  is_agreed = await dialog.confirm(
    "Start with a new herd?",
    detail: words.starting_over(stake),
    accept: "Start over",
    is_destructive: true,
  )

  if is_agreed {
    keeper.start_over(stake)
    bench.reset()
  }
}

pub action ask_to_open(file: File) {
  restart if running

  playback.pause()
  text = await Files.read_text(file)
  opened = saves.read_herd(text else "") else {
    toasts.show("That file couldn’t be read as a herd.", kind: :error)
    return
  }

  // The summer may have been started again while the file was being read.
  playback.pause()
  saving.catch_up()
  stake = keeper.stake()
  is_agreed = await dialog.confirm(
    "Replace your herd with this copy?",
    detail: words.opening(opened, stake),
    accept: "Open the copy",
    is_destructive: true,
  )

  if is_agreed and keeper.open_copy(opened, stake) { bench.reset() }
}
