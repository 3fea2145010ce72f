import browser
import site
import uploads
import widgets/dialog
import widgets/tabs
import widgets/toasts
import widgets/tooltips
import ./keeper
import ./questions
import ./saves
import ./saving
import ./screens { Screen }
import ./views/herd_view { HerdView }
import ./views/ledger_view { LedgerView }
import ./views/season_bar { SeasonBar }
import ./views/wall_view { WallView }
import ./words

// The built site works in any folder.
const config = site.Config { base: "./" }

// The herd is only replaced, or an animal let go, when the keeper has said yes. To replace the
// herd, that has to be a yes to the question about what's at stake.
claim before keeper.start_over(stake) {
  dialog.confirm(detail: words.starting_over(stake)) returned true
}

claim before keeper.open_copy(opened, stake) {
  dialog.confirm(detail: words.opening(opened, stake)) returned true
}

claim before keeper.change(step, _) {
  if step is :choice(:release(_)) { dialog.confirm returned true }
}

// Nothing else writes to the browser's storage.
claim never uses Storage.set except [keeper.change, keeper.start_over, keeper.open_copy]

// A good herd is copied from the screen, since the browser may not have saved it.
fn download_copy() {
  if saving.status != :unreadable {
    Files.download(File([saves.write_herd(keeper.herd)], "herd-year-{keeper.herd.year}.json"))
  } else if saving.saved_text() is some(text) {
    Files.download(File([text], "herd.json"))
  }
}

view Page() {
  <div class="page dark">
    <header>
      <h1>"Antlers " <em>"Under the Midnight Sun"</em></h1>
      if saving.status != :unreadable {
        <tabs.Tabs
          id="screens"
          aria-label="Screens"
          items={Screen.all}
          selected={screens.current}
          on.select={screens.open(value)}
        >
          view label(tab) { {tab.label} }
        </tabs.Tabs>
        if screens.current == :herd { <SeasonBar/> }
      }
    </header>
    // This can't be dismissed, since all that's done while it shows may be lost.
    if saving.is_unsaved {
      <div class="alert warning unsaved" role="alert">
        <strong>"Your latest changes aren’t saved."</strong>
        <p>
          if saving.status == :overtaken {
            "Another tab has saved a change, which this one won’t write over. Download a copy keeps this herd."
          } else {
            "This browser’s storage was full or turned off. They’ll be lost unless a later step can be saved."
          }
        </p>
      </div>
    }
    <main key={(keeper.herd.seed, keeper.replacements)}>
      if saving.status == :unreadable {
        <div class="alert warning" role="alert">
          <strong>"The saved herd couldn’t be read."</strong>
          <p>
            "It may be damaged, or from a later version of this page. It stays in this browser as it is, unless you open a copy or start a new herd."
          </p>
        </div>
      } else {
        <tabs.Panel id="screens">
          match screens.current {
            :herd => <HerdView/>
            :wall => <WallView/>
            :ledger => <LedgerView/>
          }
        </tabs.Panel>
      }
    </main>
    <footer>
      <p class="hint">
        "These reindeer and their ways are invented."
        if not saving.is_unsaved { " Your herd is saved in this browser." }
      </p>
      <div class="row">
        <button on.click={download_copy()}>"Download a copy"</button>
        <uploads.FileButton
          multiple={false}
          on.files={for file in value { questions.ask_to_open(file) }}
        >
          "Open a copy…"
        </uploads.FileButton>
        <button on.click={questions.ask_to_start_over()}>"New herd…"</button>
      </div>
    </footer>
    <dialog.ConfirmDialog/>
    <toasts.ToastList/>
    <tooltips.Tooltips/>
  </div>
}
