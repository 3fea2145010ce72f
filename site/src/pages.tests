// What the page tests share.
import json
import test_tabs { BrowserTab, TestFile, becomes_true, css, open_tab }
import ./rules/herd { Herd }
import ./rules/samples { pass_summer, trio }

pub fn first_visit(browser: Str = "tab") -> BrowserTab {
  tab = open_tab("/", browser: browser)
  tab.set_frame_rate(2)
  tab
}

pub fn open_with(herd: Herd) -> BrowserTab { open_with_text(json.encode(herd)) }

pub fn open_with_text(saved: Str) -> BrowserTab {
  tab = open_tab("/")
  tab.store(:local, "herd", saved)
  tab.reload()

  // Every frame has to be drawn, so a low rate keeps the tests quick.
  tab.set_frame_rate(5)
  tab
}

pub fn saved_herd(tab: BrowserTab) -> Herd {
  json.try_decode<Herd>(tab.stored(:local, "herd") else "") else panic("no herd is saved")
}

// Aila and Biera spend two summers in the mire, and their calf, Kid, is there for the second.
pub fn two_winters() -> Herd {
  var herd = trio()
  herd.set_companion(0, 1)
  pass_summer(edit herd)
  herd.shed()
  herd.begin_spring()
  herd.rename(3, "Kid")
  pass_summer(edit herd)
  herd.shed()
  herd
}

pub fn download(tab: BrowserTab) -> TestFile {
  tab.click(css("footer button", text: "Download a copy"))
  tab.downloads().last() else panic("nothing was downloaded")
}

pub fn choose_file(tab: BrowserTab, contents: [u8]) {
  tab.add_file("copy.json", "application/json", contents)
  tab.type(css("input[type=file]"), "copy.json")
}

pub fn choose_herd(tab: BrowserTab, herd: Herd) { choose_file(tab, json.encode(herd)) }

pub fn play_to_winter(tab: BrowserTab) {
  while tab.is_enabled("One week") { tab.click("One week") }

  // Winter can't be called for until the autumn has been seen.
  expect becomes_true(20s, () => tab.attribute("Wait for winter", "aria-disabled") != "true")
  tab.click("Wait for winter")
}

pub fn is_on(tab: BrowserTab, name: Str, pasture: Str, lick: Str) -> Bool {
  tab.click(name)
  tab.is_checked(pasture) and tab.is_checked(lick)
}

// Each animal's final pair and its chance of a knock, such as "1,320 g 20 points 0%".
pub fn totals(tab: BrowserTab) -> List<Text> {
  chances = tab.texts(css(".knock"))
  List.filled_by(chances.size, row => "{tab.texts(css(".pair"))[row]} {chances[row]}")
}

pub fn weights(tab: BrowserTab) -> List<Text> { tab.texts(css(".pair .grams")) }
