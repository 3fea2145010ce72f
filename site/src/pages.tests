// What the page tests share.
import json
import test_tabs { BrowserTab, TestColor, TestFile, becomes_true, css, open_tab }
import ./art/antlers { Rack }
import ./art/plaque
import ./art/point { Point }
import ./rules/bumps { Side }
import ./rules/herd { Herd }
import ./rules/samples { pass_to_winter, pass_year, trio }
import ./saves { read_herd }

pub fn first_visit(browser: Str = "tab") -> BrowserTab {
  tab = open_tab("/", browser: browser)
  tab.set_frame_rate(2)
  tab
}

pub fn open_with(herd: Herd) -> BrowserTab { open_with_text(json.encode(herd)) }

pub fn open_with_text(saved: Str) -> BrowserTab {
  tab = open_tab("/")
  store_text(tab, saved)
  tab.reload()

  // Every frame has to be drawn, so a low rate keeps the tests quick.
  tab.set_frame_rate(5)
  tab
}

// Saves a herd as another tab would. Unless `is_heard`, the news of that hasn't yet reached `tab`.
pub fn store_herd(tab: BrowserTab, herd: Herd, is_heard: Bool = true) {
  store_text(tab, json.encode(herd), is_heard: is_heard)
}

// The same for any text, where none clears the save.
pub fn store_text(tab: BrowserTab, text: Text?, is_heard: Bool = true) {
  tab.store(:local, "herd", text, is_heard: is_heard)
}

pub fn stored_text(tab: BrowserTab) -> Text? { tab.stored(:local, "herd") }

pub fn saved_herd(tab: BrowserTab) -> Herd {
  json.try_decode<Herd>(stored_text(tab) else "") else panic("no herd is saved")
}

// Aila and Biera spend two summers in the mire, and their calf, Kid, is there for the second.
pub fn two_winters() -> Herd {
  var herd = trio()
  herd.set_companion(0, 1)
  pass_year(edit herd)
  herd.rename(3, "Kid")
  pass_to_winter(edit herd)
  herd
}

pub fn download(tab: BrowserTab) -> TestFile {
  tab.click(css("footer button", text: "Download a copy"))
  tab.downloads().last() else panic("nothing was downloaded")
}

pub fn herd_in(file: TestFile) -> Herd { read_herd(file.text()) else panic("it isn't a herd") }

pub fn choose_file(tab: BrowserTab, contents: [u8]) {
  tab.add_file("copy.json", "application/json", contents)
  tab.type(css("input[type=file]"), "copy.json")
}

pub fn choose_herd(tab: BrowserTab, herd: Herd) { choose_file(tab, json.encode(herd)) }

pub fn play_to_winter(tab: BrowserTab) {
  while tab.is_enabled("One week") { tab.click("One week") }
  end_season(tab, "Wait for winter")
}

pub fn wait_for_spring(tab: BrowserTab) { end_season(tab, "Wait for spring") }

// A season can't be ended until it has been seen.
fn end_season(tab: BrowserTab, button: Str) {
  expect becomes_true(20s, () => tab.attribute(button, "aria-disabled") != "true")
  tab.click(button)
}

// Picks an animal and types a new name for it, which leaves Save to be pressed.
pub fn type_name(tab: BrowserTab, from: Str, to: Str) {
  tab.click(from)
  tab.click("Rename {from}")
  tab.type("Name", to)
}

pub fn rename(tab: BrowserTab, from: Str, to: Str) {
  type_name(tab, from, to)
  tab.click("Save")
}

pub type Replacement = new_herd | opened_copy

// Brings up the question about a new herd, or else about a copy of `copied`.
pub fn ask_for(tab: BrowserTab, replacement: Replacement, copied: Herd) {
  if replacement == :new_herd { tab.click("New herd…") } else { choose_herd(tab, copied) }
}

// What the open dialog says under its title.
pub fn question(tab: BrowserTab) -> Text { tab.texts(css("dialog p")).join(" ") }

// Agrees to a copy or a new herd, whichever is being asked about.
pub fn say_yes(tab: BrowserTab) { tab.click(css("dialog .danger")) }

// Such as "Year 5, Week 8 of 12".
pub fn date(tab: BrowserTab) -> Text { tab.texts(css(".date > *")).join(", ") }

pub fn roster(tab: BrowserTab) -> List<Text> { tab.texts(css(".roster strong")) }

pub fn is_on(tab: BrowserTab, name: Str, pasture: Str, lick: Str) -> Bool {
  tab.click(name)
  tab.is_checked(pasture) and tab.is_checked(lick)
}

// Each animal's final pair and its chance of a knock, such as "1,320 g 20 points 0%".
pub fn totals(tab: BrowserTab) -> List<Text> {
  chances = tab.texts(css(".knock"))
  List.filled_by(chances.size, row => "{tab.texts(css(".pair"))[row]} {chances[row]}")
}

pub fn weights(tab: BrowserTab) -> List<Text> { tab.texts(css(".pair .grams")) }

// The titles of the pairs that are side by side.
pub fn compared(tab: BrowserTab) -> List<Text> { tab.texts(css("article:not(.overlay) h3")) }

// A plaque's color at a place on one of its antlers. `shown` has the pairs that share its scale.
pub fn color_on_plaque(
  tab: BrowserTab,
  picture: Str,
  shown: [Rack],
  side: Side,
  at: Point,
) -> TestColor {
  zoom = plaque.zoom_to_fit(shown)
  scale = tab.bounding_box(css(picture)).width / 190.0
  across = (5.0 + at.x) * zoom
  x = if side == :left { 95.0 + across } else { 95.0 - across }
  tab.color_at(css(picture), x * scale, (123.0 + at.y * zoom) * scale)
}
