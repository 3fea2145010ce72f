# Antlers Under the Midnight Sun

Tend a few reindeer whose antlers regrow each summer, from inherited habits, that year's grazing
and the remembered bumps of earlier years. The herd and its biology are invented.

- **The herd.** Pick a reindeer, and choose its pasture, its mineral lick and its companion. You can
  also drag it to a pasture. Press **Let them grow**, or go on by **One week**, and change your mind
  whenever you like. After twelve weeks the antlers harden, and in winter they drop.
- **The summer's plan,** further down that screen, makes those choices for you as each part of the
  summer begins, and forecasts what every animal will grow.
- **Take back,** between the two, undoes your latest choice, and says which that is.
- **The wall** keeps every shed antler, by winter or by reindeer. Pick up to three pairs to see them
  side by side and laid over each other, and replay how they grew.
- **The ledger** lists the same antlers, to sort and search.
- **Download a copy**, at the foot of the page, keeps the herd and its whole wall in a file. **Open
  a copy** brings it back, in this browser or another.

You take over in the fifth summer, so the wall already has two families on it.

    stet run --watch    # serves the page at http://127.0.0.1:8080
    stet prove          # proves the claims
    stet test           # runs the tests, which need Chromium and Node 22.15 or later
    stet release        # writes the site to site/dist

The page is written in Stet, whose pages are experimental. It has only been tried in Chromium.

## The rules that it keeps

A *step* is one of your choices, taking one back, or moving on a week or a season. A *set* is the
pair of antlers that an animal grows in one year, and a *bump* is a knock that it remembers.

**Growing tips share only the minerals left after the animal's own needs are met.**
- Proved: each set starts from nothing, and grows for twelve weeks. In each of them, an animal's two
  antlers together gain exactly what it ate less what it needed, or nothing if it needed more. Its
  body always needs something, and the two antlers' gains are within a gram of each other. Until
  spring starts the next set, no tip loses bone or moves its fork, and a tip whose weeks are up
  gains none. The keeper's choices don't touch an antler until a week passes.
- Only tested, against a plain model: how much an animal eats and needs, given its pasture, lick,
  company and age, and how an antler's gain is divided among its tips.

**A bump can affect that animal's later antlers, but is never inherited.**
- Proved: an antler, worn or shed, has a quirk for each bump that its own animal had by then on that
  side, and no others. A bump comes only in a week of summer, at most once a year, and bears that
  date. Its quirk starts at 100%, loses 10 points in each of the next nine years, and is then at 0.
  An animal never loses a bump, and its habits never change.
- Proved: every calf starts with no bumps. Two herds that differ only in their bumps and antlers get
  the very same calves and wanderers in spring. No other animal's bumps change what a week does to
  one: what it eats, needs and grows, or whether and how it's knocked.
- Proved: a calf's parents are a cow and a bull who were companions, aged 2 to 8, and not found to
  be close kin. Each of its habits is within one level of a parent's, on a scale of 1 to 9.
- Only tested: that over whole lives, the calves of parents with old bumps grow just the same
  antlers as those of unhurt ones. Also how often knocks happen, that calves take after both
  parents, and that a quirk shows in the drawing. Who counts as close kin is compared with a plain
  model.

**No calf is lost without a word.**
- Proved: a cow and a bull who may have a calf either get one if spring comes now, or are on the
  list of pairs that have no room, and never both. No other pair is on that list.
- Only tested: how much room there is, which pair comes first, and that the page shows the list.

**Each shed antler is saved unchanged under exactly one animal, side and year.**
- Proved: when winter comes, both antlers of every animal at home go on the wall as they are, under
  that animal, side and year, and nothing else goes up with them. A set is on the wall before spring
  replaces it or its animal leaves. No two antlers share a label. No step that the page can take
  changes, moves or removes an antler on the wall, and looking one up by its label finds that one.
- Proved: the page only writes to the browser's storage for a step, for **New herd** and for **Open
  a copy**. Those last two discard the herd together with its wall. They only happen after a yes,
  and so does letting an animal go.
- Checked before every save, and tested: a step or a yes acts only on the herd that was on the
  screen, whatever another tab has saved since. A saved herd that can't be read isn't written over,
  except after a yes to **New herd** or **Open a copy**.
- Only tested: that a save from the page's first version is still read. Also that after a failed
  save, a step saves just when there's room and no other tab's change, and the warning's reason.

**A copy opens as exactly the herd that was downloaded, and the same choices then grow the same
antlers.**
- Proved: the text that's written for any herd, in a save or a copy, reads back as that very herd.
- Only tested: that the file has the herd on the screen, that a yes puts the file's herd there, and
  that it then grows the same antlers in another browser.

**No antler leaves the wall without a yes to a question that told the truth about what would be
lost.**
- Proved: a herd is replaced only after a yes to the question about that very copy, or about a new
  herd. When two walls are compared, an antler counts as lost just if the copy doesn't have it
  unchanged, under the same animal, side and year.
- Checked at every yes, and tested: the antlers on the screen and in the browser's save are still
  those that the question was about. If they aren't, the yes is dropped.
- Only tested: that the right walls are compared, and the question's words and figures.

**A choice changes only what it names, apart from companions parting and walking together.**
- Proved: a lick or a name goes only to the animal that it's for. A move takes an animal and its
  companion, and nobody else. A new companion walks over, any earlier companion of either loses its
  partner, and every other pair stays together. Otherwise a pair parts only when the keeper parts it
  or one of them leaves. No choice changes the date or an antler, and only letting an animal go
  changes who's at home. An edit to a plan changes no other entry, though it may act at once. Only
  an edit, or taking one back, changes a plan.
- Only tested, on every list of the herd's screen: that keys choose just the entry that they end on.
- Pastures and licks are shared, so a choice for one animal can still change what others will grow.

**A choice that's taken straight back leaves no trace, and it's the one that the page named.**
- Proved: a choice that's taken straight back leaves the very same herd, luck and all. Until time
  moves on or another tab changes the herd, the ten newest choices that changed something are kept
  in order. Only the latest can be taken back. That sends no animal off, and doesn't touch the date,
  the wall, an antler or a bump. After a week, or when the antlers drop, the latest choice is still
  the same one, or there's none.
- Checked as each week passes and as the antlers drop: a choice is only kept if taking it back would
  give the herd that there would have been without it.
- Checked at every press, and tested: the latest choice is still the one that was on the screen.
- Only tested: the words that name a choice, and that spring, a copy and a new herd forget the
  choices. Also which choices outlast a week, and that several can then be taken back, against a
  model that plays the year again without them.

**A plan does only what the keeper could have done by hand at that moment, and grows the same
antlers, with the same knocks. Blank plans change nothing.**
- Proved: as weeks 1, 5 and 9 begin, each animal at home gets its planned lick, and the pasture
  that's planned for it or its companion, the elder's first. A blank, or the plan of an animal that
  has left, does nothing. The only other time that a plan acts is when an entry is set for the part
  under way, which makes that one choice unless it's overruled. No plan pairs or parts two animals.
  A planned pasture counts as overruled just when the companion's plan would take the animal
  elsewhere. A calf starts with its mother's plan, and a wanderer with a blank one.
- Only tested, against a model of a keeper who makes each choice by hand: that the antlers and the
  knocks are then the same, over many years. Also that a reload or a copy makes no plan act again.

**If nothing more is changed, every pair hardens at exactly the weight and points that were
forecast. A forecast changes nothing, and never gives away a knock that hasn't happened.**
- Proved: all summer, every animal at home has a forecast, and if only weeks pass, its pair ends
  with that weight and those points, whatever knocks come. The forecast's pair has the bumps that
  the animal has now, and no others. Two herds that differ only in their luck have the same
  forecast. An animal that has had its knock has a chance of 0%.
- Only tested: the grams in each part, the warnings, any other chance of a knock, and that looking
  at a forecast saves nothing.

**Every knock is as likely on the left as on the right, whatever came before.**
- Proved: a knock's side is a coin toss that depends only on the herd's luck, the date and which
  animal it is. No earlier bump, antler or choice can change it.
- Only tested: that those tosses come out even. Of some 27,000 knocks, each side gets from 40% to
  60%, however they're grouped by earlier bumps, date, animal, lick, kind or cause.

It's also proved that the herd is never empty, that spring sends off just those who have grown their
set at age 9, and that companions have each other and share a pasture. Only a renaming, or taking
one back, changes a name. A renaming never gives a name that another animal has, in capitals or
small letters, but two names can still look alike, as when one has an invisible character. That a
newcomer gets an unused name is only tested.

### Where the proofs stop

- **A saved herd is checked as it's read, but not every edit shows.** It's refused if its wall lacks
  this winter's sets or the last set of an animal that has left, if its antlers don't match its
  date, if it names a parent or a branch that isn't there, or if it has a field that this version
  doesn't know. Other edits aren't noticed, such as another name, a few more grams on a tip, or an
  earlier pair cut out of the wall.
- **Nothing is proved about panics.** A step that panics saves nothing. A test damages a save in
  some 6,000 ways, and each has to be refused, or else be a herd whose figures and shapes can be
  worked out and whose year can be played.
- **The proofs are about the rules, and about which calls the page makes.** They trust Stet's
  storage and its experimental model of a page. It's only tested that each button takes the step
  that it names, that keeper.stet hands that step to the rules, and that the result is saved.
  Clearing the browser's storage erases the wall with no question.
- **All that the page draws and says is only tested,** by page tests that read back its figures and
  lists, and sample its canvases. So are the limit of six animals, and when a wanderer comes.

## Plans and the forecast

The summer has three parts: weeks 1–4, 5–8 and 9–12. For each, an animal can have a planned pasture
and a planned lick. A blank leaves things as they are, and "No lick" is a choice. Plans start blank,
can be edited in any season, and stay from year to year.

- Plans act once, as a part begins, and the first begins after spring's comings and goings. A choice
  by hand holds until a plan next changes it, and never edits a plan.
- Setting a pasture or a lick for the part under way also makes that one choice at once, unless it's
  overruled. Any other edit changes only the plan, so clearing an entry moves nobody.
- Companions graze together. If their planned pastures differ, the elder's wins, or at the same age
  that of the one listed first. The other is kept, and is marked for as long as they're companions.
- A calf starts with a copy of its mother's plan, and a wanderer with a blank one.
- Plans are in the save and in a copy, and opening either doesn't make them act. Earlier saves and
  copies open with blank plans.
- All summer, the forecast gives each animal's grams in each part, its pair's final weight and
  points, and its chance of a knock from now on, if nothing more is changed. It warns of each part
  in whose remaining weeks the animal would gain nothing.
- The roster repeats a warning as "Growth stalls", since the plans may be below the fold. The chosen
  animal's finished pair is drawn beside the plans, and a name there picks that animal.
- An overruled pasture is marked in every season, even in a winter after which the elder will leave.
- A calf is born where its mother spent the winter, and then follows its own copy of her plan. So it
  stays behind if she only moves because of her companion's plan.

## Choosing by keyboard

**An entry that you reach by keys acts when you leave the list, or press Enter.** Until then it's
marked "Not chosen yet", and Escape drops it. That goes for the pastures, the licks, the companion
and each field of a plan.

- It's one choice, and entries that are only passed do nothing, even while the summer is running.
  Ending on the entry that's already chosen changes nothing.
- Choosing by mouse or touch, or picking from a list that's been opened, acts at once. A press on
  the list drops an entry that was waiting.
- A press anywhere else leaves the list, so the entry acts first. If the press is on **Take back**,
  that's then the choice that goes.

## Taking back a choice

A choice is a move, a lick, a companion or a parting, an edit to a plan, a renaming, or letting an
animal go. One that changed nothing doesn't count. Each press takes back the one that's named beside
the button, with all that it brought about, newest first and up to the last ten made in this tab.
The result is saved like any choice. A reload forgets them, and there's no redo.

- A choice that's taken back leaves no trace: the herd is as if it had never been made.
- Time is never taken back, since no tip may lose bone, no animal a bump and the wall no antler. So
  once a week has grown anything differently because of a choice, that choice stays, and so do all
  before it. A move or a lick lasts until the next week passes, even while the summer is running.
  A renaming, a plan that nothing has yet grown by, or a choice made in autumn outlasts it.
- Spring settles every choice, since the newcomers' names, plans and pastures come from them. So an
  animal that was let go can only be brought back in the same winter, and the question before it
  goes says that spring or a reload makes that final.
- **New herd** and **Open a copy** forget the choices. None can be taken back from a herd that
  another tab has changed since, as that would erase its work. A press that comes before this tab
  has heard of the change is dropped, and the page says so.
- When there's nothing to take back, the page lists what can make a choice final, and doesn't say
  which of those it was.
- The button lies between the pastures and the plans, and stays at the window's edge when that's out
  of view. On a phone it's just over the season's bar. A press doesn't pause the summer.

## What was decided where the brief is silent

- A knock is a matter of chance. The birch wood, the shore and a playful or pushy companion each add
  to it. An animal has at most one a summer, and a reload doesn't change its luck.
- All twelve weeks count as growth, so an antler with no bone yet can still be knocked.
- Salt makes new growth long and slender, chalk makes it short and stout, and ash makes it fork
  sooner. Bone takes a tint from the pasture that fed it.
- A cow and a bull who are companions when spring comes have a calf, if both are aged 2 to 8, they
  aren't close kin, and the herd has fewer than six. Each of the calf's five habits comes from one
  parent, give or take a level.
- If there isn't room for every calf, the pair whose cow has been in the herd longest comes first.
  That's the cow that's listed first, whenever the pair was made. Each pair that will go without is
  named beside the Companion list, whichever animal is picked.
- An animal leaves for the wild herd after its set at age 9, and you can let one go in any winter. A
  wanderer joins a herd that has fewer than four, or only one sex, if there's room.
- The date and the season's buttons fit screens from 320 px wide. Up to 416 px, those buttons have no
  icons.
- Left and right are the animal's own, so its left antler is on your right.
- The herd stays in the browser's local storage, which has limits. Clearing the browser erases it. A
  browser that's killed can lose its last minute of saves, and of two tabs that save within a few
  milliseconds, one may lose its change. The herd grows by about 15 KB a year, which leaves room for
  some 300 years. **Download a copy** is the safeguard.
- If a save fails you can play on, under a warning that stays until one works. Once there's room,
  the next step saves the herd on the screen, even if the storage has been cleared. But if another
  tab has saved a change meanwhile, no step writes over that. The warning then says so, and that
  **Download a copy** keeps this herd.
- The first visit's herd is saved at your first step.
- A copy has the herd on the screen, saved or not, in a file such as herd-year-5.json. Downloading
  it changes nothing.
- A herd opens from a file, which is read just as a save is. Choosing one pauses the summer, and any
  other file is refused in a sentence. The question gives the copy's year and antlers, and how many
  on the present wall would be lost. One is lost unless the copy has that same antler under the same
  animal, side and year, whatever the names.
- A yes replaces the whole herd and wall, saves them, puts the comparison back to the page's own
  suggestion and leaves the summer paused. Walls are never merged. If the copy can't be saved, the
  earlier save stays in the browser until a later step can save it.
- After a failed save, the browser may hold antlers that aren't on the screen, such as another
  tab's. The questions for a copy and for a new herd then say how many of those would be lost too.
- A save or a copy that lacks an earlier pair is still read, and its wall has a gap.
- If another tab has replaced the herd, moved its date on or let an animal go since you chose a
  step or were asked about a copy, that's dropped and the page says so. A yes to **New herd** is
  dropped if the herd has been replaced or its wall has changed. A copy that differs only in names,
  in plans or in this summer's choices counts as the same herd.
- A saved herd that can't be read is left as it is, and the page says so. **Download a copy** gives
  it untouched, as herd.json. **Open a copy** and **New herd** ask for a yes and then erase it.
- Names that differ only in case count as the same, and an animal that has left keeps its own.

## The code

| In site/src | What it has |
|-|-|
| rules/ | The herd's rules and their claims, with no vars or views. Start at herd.stet. steps.stet has all that the page can do to a herd. plan.stet and care.stet have the plans, and forecast.stet what will come of them. history.stet has the choices that can be taken back. |
| art/ | The drawing. shape.stet turns an antler's grams into lines. |
| views/ | The screens and their panels, each with its styles. Any list of choices goes in choice_list.stet's wrapper, which makes keys wait. |
| keeper.stet, playback.stet, bench.stet, screens.stet | The page's state: the saved herd, the passing of time, what's being compared and which screen is showing. |
| saves.stet, damage.tests, golden/ | Which saves and copies are read and which are refused, and one from the first version. |
| stakes.stet, copies.tests, unsaved.tests | What replacing the herd would cost, and the tests of downloading and opening a copy, and of failed saves. |
| words.stet | How the herd's facts are worded. |

The page uses Stet's look, icons, tabs, dialog, toasts, tooltips, data_table and the file button of
uploads, whose queue it has no use for. On a phone, the plans' table has cards of its own, since
data_table's put each cell on a line, and the three parts read better side by side. It leaves out
extra/zoomable, because the wall only scrolls one way and the bench already enlarges a pair, and
extra/tree_view, because a calf has two parents and so has no one place in a tree. It leaves out
extra/undo too, which can't name its latest step or carry one past a week, and would bring back a
whole earlier herd, date and all. The lists are the browser's own, and not the Select of
widgets/menus, where Tab closes the list without choosing.
