// A saved herd that can't be read.
import json
import test_tabs { role, wait }
import ./pages {
  choose_herd, open_with, open_with_text, question, saved_herd, store_herd, store_text, stored_text,
  two_winters,
}
import ./rules/samples { first_herd, pass_summer, trio }
import ./saves { first_version }

with test_tabs

const unreadable = "The saved herd couldn’t be read."

test "a saved herd that breaks the rules isn't loaded" {
  tab = open_with(two_winters())
  expect tab.count(role(:alert)) == 0

  // This files a right antler under the same label as its left.
  saved = stored_text(tab) else ""
  store_text(tab, saved.replace(`"side":"right"`, `"side":"left"`))
  tab.reload()
  expect tab.is_visible(unreadable)
}

test "the page opens the first version's save, but not one that would lose a set or panic" {
  tab = open_with_text(first_version)
  expect tab.is_visible("Week 3 of 12") and not tab.is_visible(unreadable)

  var herd = trio()
  pass_summer(edit herd)
  for damaged in [
    json.encode(herd).replace("autumn", "winter"),
    first_version.replace(`"mother":0`, `"mother":40`),
    first_version.replace(`"parent":0`, `"parent":40`),
  ] {
    store_text(tab, damaged)
    tab.reload()
    expect tab.is_visible(unreadable) and tab.count(role(:alert)) == 1
  }
}

test "a save with something that this version doesn't know isn't stripped of it" {
  later = json.encode(two_winters()).replace(`"antler":{`, `"antler":{"note":"Found by the tarn",`)
  tab = open_with_text(later)
  expect tab.is_visible(unreadable) and stored_text(tab) == later
}

test "a saved herd that can't be read can be downloaded just as it is" {
  damaged = json.encode(two_winters()).replace("Kid", "Čáppa").replace("winter", "wintr")
  tab = open_with_text(damaged)
  tab.click("Download a copy")
  expect tab.downloads().map(file => (file.name, file.text())) == [("herd.json", damaged)]
  expect stored_text(tab) == damaged
}

test "a tab that hasn't yet heard of an unreadable save doesn't write over it" {
  tab = open_with(trio())
  store_text(tab, "from a later version", is_heard: false)
  tab.click("One week")
  expect stored_text(tab) == "from a later version" and tab.is_visible(unreadable)
}

test "a summer that's running doesn't write over a save that has become unreadable" {
  tab = open_with(trio())
  tab.click("Let them grow")
  wait(1s)
  store_text(tab, "")
  wait(5s)
  expect stored_text(tab) == "" and tab.is_visible(unreadable)

  // Once it's mended, the page goes on from there.
  store_herd(tab, two_winters())
  wait(400ms)
  expect tab.is_visible("Year 2") and not tab.is_visible(unreadable)
}

test "a saved herd that can't be read is written over only after a yes" {
  damaged = json.encode(two_winters()).replace("winter", "wintr")
  tab = open_with_text(damaged)
  expect tab.is_visible(unreadable) and not tab.is_visible("One week")
  tab.click("New herd…")
  tab.click("Cancel")
  tab.reload()
  expect stored_text(tab) == damaged

  tab.click("New herd…")
  tab.click("Start over")
  expect not tab.is_visible(unreadable) and tab.is_visible("One week")
  expect saved_herd(tab).year == 5
}

test "whatever was saved, a new herd is all that's left in the browser's storage" {
  set_time_limit(120s)

  // The last is the size of two hundred years, so the storage has no room for a second copy.
  saved = each(
    first_version.trim(),
    "",
    first_version[..1000],
    first_version.repeat(100),
    "x".repeat(3_200_000),
  )
  tab = open_with_text(saved)
  tab.click("New herd…")
  tab.click("Start over")
  expect tab.stored_keys(:local) == ["herd"] and saved_herd(tab).year == 5
  expect not tab.is_visible(unreadable)
}

test "a yes to replacing an unreadable save doesn't erase a herd that has taken its place" {
  tab = open_with_text("damaged")
  tab.click("New herd…")
  store_herd(tab, two_winters())
  wait(400ms)
  tab.click("Start over")
  expect saved_herd(tab).year == 2
}

test "a copy replaces an unreadable save only after a yes, and leaves none of it" {
  set_time_limit(120s)
  damaged = each("damaged", "x".repeat(3_200_000))
  tab = open_with_text(damaged)
  for label in ["Download a copy", "Open a copy…", "New herd…"] {
    expect tab.count(role(:button, label)) == 1
  }

  choose_herd(tab, first_herd())
  expect question(tab)
    == "The copy is from year 5, and has 42 antlers on its wall. The unreadable save will be erased."
  tab.click("Cancel")
  expect stored_text(tab) == damaged

  choose_herd(tab, first_herd())
  tab.click("Open the copy")
  expect saved_herd(tab) == first_herd() and tab.stored_keys(:local) == ["herd"]
  tab.click("One week")
  expect saved_herd(tab).season == :summer(8)
}
