# Antlers Under the Midnight Sun

Tend a few reindeer whose antlers regrow each summer, from inherited habits, that year's grazing
and the remembered bumps of earlier years. The herd and its biology are invented.

- **The herd.** Pick a reindeer, and choose its pasture, its mineral lick and its companion. You can
  also drag it to a pasture. Press **Let them grow**, or go on by **One week**, and change your mind
  whenever you like. After twelve weeks the antlers harden, and in winter they drop.
- **The wall** keeps every shed antler, by winter or by reindeer. Pick up to three pairs to see them
  side by side and laid over each other, and replay how they grew.
- **The ledger** lists the same antlers, to sort and search.

You take over in the fifth summer, so the wall already has two families on it.

    stet run --watch    # serves the page at http://127.0.0.1:8080
    stet prove          # proves the claims
    stet test           # runs the tests, which need Chromium and Node 22.15 or later
    stet release        # writes the site to site/dist

The page is written in Stet, whose pages are experimental. It has only been tried in Chromium.

## Open questions for the owner

- **Is local storage safe enough for the wall?** Stet's guide says that a browser that's killed can
  lose its last minute of saves, and that of two tabs that save within a few milliseconds, one may
  lose its change. The wall also fills it in some 300 years. Stet's `storage.records` outlasts a
  crash and has more room, but every save would have to be moved there.
- **Should a save that has lost an earlier pair be refused?** It's read, and the wall has a gap.
  Refusing it would lock the keeper out of all the rest.
- **Should the page open a herd from a file?** An unreadable save can be downloaded, but a mended
  one can only be put back with the browser's developer tools, and a good herd has no backup.
- **Can an antler with no bone be knocked?** It can, in the first week or on a calf with nothing to
  spare, and the quirk returns in later sets. The brief says "a knock during growth", which could
  instead mean only in a week when the antler grows.

## The rules that it keeps

**Growing tips share only the minerals left after the animal's own needs are met.**
- Proved: each set starts from nothing, and grows for twelve weeks. In each of them, an animal's two
  antlers together gain exactly what it ate less what it needed, or nothing if it needed more. Its
  body always needs something, and the two antlers' gains are within a gram of each other. Until
  spring starts the next set, no tip loses bone or moves its fork, and a tip whose weeks are up
  gains none. The keeper's choices don't touch an antler until a week passes.
- Only tested, against a plain model: how much an animal eats and needs, given its pasture, lick,
  company and age, and how an antler's gain is divided among its tips.

**A bump can affect that animal's later antlers, but is never inherited.**
- Proved: an antler, worn or shed, has a quirk for each bump that its own animal had by then on that
  side, and no others. A bump comes only in a week of summer, at most once a year, and bears that
  date. Its quirk starts at 100%, loses 10 points in each of the next nine years, and is then at 0.
  An animal never loses a bump, and its habits never change.
- Proved: every calf starts with no bumps. Two herds that differ only in their bumps and antlers get
  the very same calves and wanderers in spring. No other animal's bumps change what a week does to
  one: what it eats, needs and grows, or whether and how it's knocked.
- Proved: a calf's parents are a cow and a bull who were companions, aged 2 to 8, and not found to
  be close kin. Each of its habits is within a step of one of theirs.
- Only tested: that over whole lives, the calves of parents with old bumps grow just the same
  antlers as those of unhurt ones. Also how often knocks happen, that calves take after both
  parents, and that a quirk shows in the drawing. Who counts as close kin, and that a pair who may
  have a calf gets one, are compared with a plain model.

**Each shed antler is saved unchanged under exactly one animal, side and year.**
- Proved: when winter comes, both antlers of every animal at home go on the wall as they are, under
  that animal, side and year, and nothing else goes up with them. A set is on the wall before spring
  replaces it or its animal leaves. No two antlers share a label. No step that the page can take
  changes, moves or removes an antler on the wall, and looking one up by its label finds that one.
- Proved: only two functions write to the browser's storage, the one that takes a step and the one
  for **New herd**, which discards the herd together with its wall. The page calls for that, or for
  letting an animal go, only after a yes.
- Checked before every save, and tested: a step or a yes acts only on the herd that was on the
  screen, whatever another tab has saved since. A saved herd that can't be read isn't written over,
  except by **New herd**.
- Only tested: that a herd reads back from the browser's storage as it was saved, and that one from
  the page's first version still does.

It's also proved that the herd is never empty, that spring sends off just those who have grown their
set at age 9, and that companions have each other and share a pasture. Only a renaming changes a
name, and never to one that's like another animal's. That a newcomer's isn't is only tested.

### Where the proofs stop

- **A saved herd is checked as it's read,** against all that's proved of a herd at rest. So one is
  refused if the set of this winter, or the last of an animal that has left, isn't on its wall, if
  its antlers don't match its date, or if it names a parent or a branch that isn't there. So is one
  with a field that this version doesn't know. Other edits aren't noticed, such as another name, a
  few more grams on a tip, or an earlier pair cut out of the wall.
- **Nothing is proved about panics.** A step that panics saves nothing. A test damages a save in
  some 6,000 ways, and each has to be refused, or else be a herd whose figures and shapes can be
  worked out and whose year can be played.
- **The proofs are about the rules, and about which calls the page makes.** They trust Stet's
  storage and its experimental model of a page. The few lines of keeper.stet that hand a step to the
  rules are only tested, and so is that each button takes the step that it names.
- **All that the page draws and says is only tested,** by page tests that read back its figures and
  lists, and sample its canvases. So are the limit of six animals, and when a wanderer comes.

## What was decided where the brief is silent

- A knock is a matter of chance. The birch wood, the shore and a playful or pushy companion each add
  to it. An animal has at most one a summer, and a reload doesn't change its luck.
- Salt makes new growth long and slender, chalk makes it short and stout, and ash makes it fork
  sooner. Bone takes a tint from the pasture that fed it.
- A cow and a bull who are companions when spring comes have a calf, if both are aged 2 to 8, they
  aren't close kin, and the herd has fewer than six. Each of the calf's five habits comes from one
  parent, give or take a step.
- An animal leaves for the wild herd after its set at age 9, and you can let one go in any winter. A
  wanderer joins a herd that has fewer than four, or only one sex, if there's room.
- Left and right are the animal's own, so its left antler is on your right.
- The herd is kept in the browser's local storage, and grows by about 15 KB a year. That leaves room
  for some 300 years. If a save fails you can play on, under a warning that stays until one works.
  The first visit's herd is saved at your first step.
- If another tab has replaced the herd, moved its date on or let an animal go since you chose a
  step, the step is dropped and the page says so.
- A saved herd that can't be read is left as it is. The page says so, and offers only **Download a
  copy** and **New herd**, which asks for a yes and then erases it.
- Names that differ only in case count as the same, and an animal that has left keeps its own.

## The code

| In site/src | What it has |
|-|-|
| rules/ | The herd's rules and their claims, with no vars or views. Start at herd.stet. steps.stet has all that the page can do to a herd. |
| art/ | The drawing. shape.stet turns an antler's grams into lines. |
| views/ | The screens and their panels, each with its styles. |
| keeper.stet, playback.stet, bench.stet, screens.stet | The page's state: the saved herd, the passing of time, what's being compared and which screen is showing. |
| saves.stet, damage.tests, golden/ | Which saves are read and which are refused, and one from the first version. |
| words.stet | How the herd's facts are worded. |

The page uses Stet's look, icons, tabs, dialog, toasts, tooltips and data_table. It leaves out
extra/zoomable, because the wall only scrolls one way and the bench already enlarges a pair, and
extra/tree_view, because a calf has two parents and so has no one place in a tree.
