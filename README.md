# Antlers Under the Midnight Sun

This is a web page on which you tend a few reindeer. Their antlers regrow each summer, from
inherited habits, that year's grazing and the remembered bumps of earlier years. You choose each
animal's pasture, mineral lick and companion, and every shed antler goes on a long wall, where you
can compare families and lives. The herd and its biology are invented.

## Start it

The page is written in Stet, whose pages are experimental, and it has only been tried in Chromium.
You need `stet` and Node 22.15 or later, and the tests need Chromium too.

    stet run --watch    # serves the page at http://127.0.0.1:8080
    stet prove          # proves the claims
    stet test           # runs the tests
    stet release        # writes the site to site/dist

## Play a summer

On a first visit you take over five reindeer in week 8 of year 5, and the wall already has two
families on it. If you've played before, use a private window to get the figures below.

1. Pick **Paju**, who is on the high fell. Further down, **The summer's plan** forecasts that her
   pair will end at 1,320 g and 20 points, with a 0% chance of a knock.
2. Press **Kelp shore**, or drag her there. Her forecast becomes 1,510 g and 22 points, with a 10%
   chance of a knock. **Take back** would undo that move.
3. Press **Let them grow**, and the weeks run on until the antlers harden in autumn. You could also
   go on by **One week**, and change your mind at any time.
4. Press **Wait for winter**, and the antlers drop.
5. Press **See them on the wall**. The wall now has 26 pairs, and Paju's winters 3, 4 and 5 are side
   by side, at 980 g, 1,740 g and 1,510 g. The last has 22 points and a 77 cm beam. You can pick any
   three pairs to compare, and replay how they grew.
6. Open **The ledger**, which lists the same antlers to sort and search. It gives 755 g and 11
   points for each of Paju's two from winter 5.

Back at **The herd**, **Wait for spring** starts the next year.

## What is proved, and what is only tested

Stet's prover shows that a claim holds for every herd, while a test tries only some. The proofs
cover the heart of the page: antlers get only spare minerals, no bump is inherited, no step changes
a shed antler, a forecast comes true, and a choice that's taken straight back leaves no trace.

Each rule below says how far you can rely on it. One marked **Proved** has a proof. One marked
**Checked** is checked by the page on every call, and is tested. The rest are only tested.

The proofs are about the rules, and about which calls the page makes. They trust Stet's storage and
its experimental model of a page, and they stop short of these things:

- All that the page draws and says is only tested, by reading back its figures and sampling its
  canvases. So is the wiring: that each button takes the step that it names, and that the result is
  saved.
- Nothing is proved about panics, though a step that panics saves nothing. A test damages a save in
  some 6,000 ways, and each has to be refused, or else be a herd that can be shown and played on.

## The rules

A *choice* is a move, a lick, a companion or a parting, an edit to a plan, a renaming, or letting an
animal go. A *step* is a choice, taking one back, or moving on a week or a season. A *set* is the
pair of antlers that an animal grows in one year, and a *bump* is a knock that it remembers.

### Growth

- **Proved:** Each set starts from nothing, and grows for twelve weeks. In each, an animal's two
  antlers together gain exactly what it ate less what it needed, or nothing if it needed more. Its
  body always needs something, and the two gains are within a gram of each other.
- **Proved:** Until spring starts the next set, no tip loses bone or moves its fork, and a tip whose
  weeks are up gains none.
- What an animal eats and needs depends on its pasture, lick, company and age. Pastures and licks
  are shared, so a choice for one animal can change what others grow. These amounts, and how an
  antler's gain is divided among its tips, are tested against a plain model.
- Salt makes new growth long and slender, chalk makes it short and stout, and ash makes it fork
  sooner. Bone takes a tint from the pasture that fed it.

### Knocks and bumps

- A knock is a matter of chance, to which the birch wood, the shore and a playful or pushy companion
  each add. An antler with no bone yet can still be knocked. A reload doesn't change the luck.
- **Proved:** A bump comes only in a week of summer, at most once a year, and bears that date. An
  animal never loses one.
- **Proved:** An antler, worn or shed, has a quirk for each bump that its own animal had by then on
  that side, and no others. A quirk starts at 100%, loses 10 points in each of the next nine years,
  and is then at 0.
- **Proved:** A knock's side is a coin toss that depends only on the herd's luck, the date and which
  animal it is, so no earlier bump, antler or choice can change it.
- Those tosses come out even. Of some 27,000 knocks, each side gets from 40% to 60%, however they're
  grouped by earlier bumps, date, animal, lick, kind or cause.
- **Proved:** A bump is never inherited. Every calf starts with none, and two herds that differ only
  in their bumps and antlers get the very same calves and wanderers. No other animal's bumps change
  what one eats, needs and grows in a week, or whether and how it's knocked.
- Over whole lives, the calves of knocked parents grow the same antlers as those of unhurt ones.

### Calves, comings and goings

- **Proved:** A calf's parents are a cow and a bull who were companions when spring came, aged 2 to
  8, and not found to be close kin. Each of its five habits is within one level of a parent's, on a
  scale of 1 to 9, and an animal's habits never change.
- Close kin are a parent and its calf, or two that share a parent. A calf takes after either parent
  as often, and is born where its mother spent the winter.
- The herd has room for six. If that's too little for every calf, the cow that's listed first comes
  first, since she has been in the herd longest, whenever her pair was made.
- **Proved:** A pair who may have a calf either get one if spring comes now, or are on the list of
  pairs with no room, and never both. No other pair is on it.
- That list is shown beside the Companion list, whichever animal is picked.
- **Proved:** Spring sends off just those who have grown their set at age 9. You can let an animal
  go only in winter, and only after a yes. The herd is never empty.
- A wanderer joins a herd that has fewer than four, or only one sex, if there's room.

### The wall

- **Proved:** When winter comes, both antlers of every animal at home go on the wall as they are,
  under that animal, side and year, and nothing else goes up. A set is on the wall before spring
  replaces it or its animal leaves.
- **Proved:** No two antlers share a label, and looking one up by its label finds that one. No step
  changes, moves or removes an antler on the wall.
- Left and right are the animal's own, so its left antler is on your right.

### Choices and names

- **Proved:** A lick or a name goes only to the animal that it's for. A move takes an animal and its
  companion, and nobody else. No choice changes the date or an antler, and only letting an animal go
  changes who's at home.
- **Proved:** Companions have each other and share a pasture. A new companion walks over, any
  earlier companion of either loses its partner, and every other pair stays together. Otherwise a
  pair parts only when you part it or one of them leaves.
- **Proved:** Only a renaming, or taking one back, changes a name. A renaming never gives a name
  that another animal has, in capitals or small letters, even one that has left.
- A newcomer gets an unused name.

### Choosing by keyboard

- In the pastures, the licks, the Companion list and each field of a plan, an entry that you reach
  by keys acts when you leave the list or press Enter. Until then it's marked "Not chosen yet", and
  Escape or a press on the list drops it.
- That's one choice. Entries that are only passed do nothing, even while the summer is running, and
  ending on the entry that's already chosen changes nothing.
- A press anywhere else leaves the list, so the entry acts first. If the press is on **Take back**,
  that's then the choice that goes.
- Choosing by mouse or touch, or picking from a list that's been opened, acts at once.

### Plans

The summer has three parts: weeks 1–4, 5–8 and 9–12. For each, an animal can have a planned pasture
and a planned lick. Plans start blank, can be edited in any season, and stay from year to year.

- **Proved:** As weeks 1, 5 and 9 begin, each animal at home gets its planned lick, and the pasture
  that's planned for it or its companion. Week 1's plans act after spring's comings and goings. A
  blank does nothing, and nor does the plan of an animal that has left. No plan pairs or parts two
  animals.
- **Proved:** If companions' planned pastures differ, the elder's wins, or at the same age that of
  the one listed first. The other counts as overruled.
- An overruled pasture is kept, and is marked for as long as the two are companions, even in a
  winter after which the elder will leave. "No lick" is a choice, and not a blank.
- **Proved:** The only other time that a plan acts is when an entry is set for the part under way,
  which makes that one choice at once unless it's overruled. So clearing an entry moves nobody, and
  no plan undoes a choice by hand until the next part begins.
- **Proved:** Only an edit, or taking one back, changes a plan, and an edit changes no other entry.
  A calf starts with a copy of its mother's plan, and a wanderer with a blank one.
- A calf then follows its own copy, so it stays behind if its mother only moves by her companion's
  plan.
- Plans grow the same antlers, with the same knocks, as the same choices made by hand. That's tested
  against a model, over many years.
- Plans are in the save and in a copy, and opening either doesn't make them act. Those from before
  there were plans open with blank ones.

### The forecast

- **Proved:** All summer, every animal at home has a forecast. If only weeks pass, its pair ends
  with that weight and those points, whatever knocks come.
- **Proved:** A forecast gives no knock away. Its pair has just the bumps that the animal has now,
  and two herds that differ only in their luck have the same forecast. An animal that has had its
  knock has a chance of 0%.
- It also gives the grams in each part and the chance of a knock from now on, and looking at it
  saves nothing. The picked animal's finished pair is drawn beside the plans, where a name picks
  that animal.
- It warns of each part in whose remaining weeks an animal would gain nothing. The roster repeats
  that as "Growth stalls", since the plans may be below the fold.

### Taking back

- **Proved:** The ten newest choices that changed something are kept in order, until time moves on
  or another tab changes the herd. Only the latest can be taken back.
- **Proved:** A choice that's taken straight back leaves the very same herd, luck and all. Taking
  back sends no animal off, and doesn't touch the date, the wall, an antler or a bump. Once time has
  moved on, the latest choice is still the same one, or there's none.
- **Checked:** A choice outlasts a week, or the fall of the antlers, only if taking it back would
  give the herd that there would have been without it. Otherwise it's final, and so are all before
  it.
- So a move or a lick lasts until the next week, while a renaming, a plan that nothing has yet grown
  by, or a choice made in autumn lasts longer. That's tested against a model that plays the year
  again without them.
- Spring makes every choice final, since the newcomers' names, plans and pastures come from them. So
  do a reload, a copy, a new herd and another tab's change. The question before an animal goes warns
  of spring and a reload.
- **Checked:** A press takes back only the choice that was named beside the button. If another tab
  has changed the herd meanwhile, the press is dropped and the page says so.
- A press is saved like any choice, and doesn't pause the summer. There's no redo. With nothing to
  take back, the page lists what can make a choice final, and doesn't say which it was.

### Saving, and other tabs

- The herd is kept in the browser's local storage, from your first step on.
- **Proved:** The page writes to that storage only for a step, a new herd or a copy that's opened.
  The text that's written for any herd, in a save or a copy, reads back as that very herd.
- **Checked:** A step acts only on the herd that was on the screen. If another tab has since
  replaced it, moved its date on or let an animal go, the step is dropped and the page says so. A
  herd that differs only in names, plans or this summer's choices counts as the same.
- If a save fails you can play on, under a warning that stays until one works. Once there's room,
  the next step saves the herd on the screen, even if the storage has been cleared. But no step
  writes over a change that another tab has saved meanwhile. The warning then says so, and that
  **Download a copy** keeps this herd.
- A save can't be read if its wall lacks this winter's sets or the last set of an animal that has
  left, if its antlers don't match its date, if it names a parent or a branch that isn't there, or
  if it has a field that this version doesn't know. A save from the first version is still read.
- **Checked:** A save that can't be read is left as it is, and the page says so, until you say yes
  to a copy or a new herd.

### Copies and new herds

- **Download a copy**, at the foot of the page, changes nothing. It gives the herd on the screen,
  saved or not, in a file such as herd-year-5.json, or an unreadable save untouched, as herd.json.
- **Open a copy** pauses the summer, and reads a file just as a save is read. Any other file is
  refused in a sentence. The same choices then grow the same antlers, in this browser or another.
- **Proved:** The herd and its wall are replaced only after a yes to the question about that very
  copy, or about a **New herd**.
- The question gives the copy's year and antlers, and how many on the present wall would be lost.
  After a failed save, both questions also count the antlers that are saved but not on the screen.
- **Proved:** When two walls are compared, an antler counts as lost just if the copy doesn't have it
  unchanged, under the same animal, side and year, whatever the names.
- **Checked:** A yes is dropped, and the page says so, unless the herd and the antlers on the screen
  and in the save are still those that the question was about. A yes to a copy is also dropped
  whenever a step would be.
- A yes saves the new herd and wall, puts the comparison back to the page's own suggestion and
  leaves the summer paused. Walls are never merged.
- If the browser refuses that save, the earlier one stays until a later step can be saved. The one
  exception is that **New herd** erases an unreadable save at once.

### Small screens

- The date and the season's buttons fit screens from 320 px wide. Up to 416 px, those buttons have
  no icons.
- **Take back** lies between the pastures and the plans, and stays at the window's edge when that's
  out of view. On a phone it's just over the season's bar.

## Known limits

- Clearing the browser's storage erases the herd and its wall, with no question. It also takes a
  saved herd off a page that's open, and puts the first visit's in its place. A browser that's
  killed can lose its last minute of saves. A downloaded copy is the safeguard against both.
- The save grows by about 15 KB a year, which leaves room for some 300 years.
- Of two tabs that save at nearly the same time, one can lose its change, and neither says so. That
  has been seen with saves as much as 25 ms apart.
- The question for a copy counts only the wall. A yes also discards the antlers that are still worn,
  even finished pairs in autumn.
- Not every edit to a save or a copy is noticed. Another name or a few more grams on a tip is read
  as it stands, and an earlier pair that's cut out only leaves a gap in the wall.
- Two names can look alike, as when one has an invisible character.
- A tine that points down can be cut off by its picture's edge.

## The code

| In site/src | What it has |
|-|-|
| rules/herd.stet | The herd and its year, which is the place to start. Nothing in rules/ has vars or views. |
| rules/steps.stet, history.stet | Each step that the page can take, and the choices that can be taken back. |
| rules/care.stet, plan.stet, forecast.stet | The members and their pairing, how plans act, and what will come of them. |
| rules/weekly.stet, grazing.stet, minerals.stet | An animal's budget for a week. |
| rules/knocks.stet, bumps.stet | The dice for a knock, and the quirk that it leaves. |
| rules/reindeer.stet, antler.stet, habits.stet | One animal, how its antlers fork, and what it passes on. |
| rules/spring.stet, founding.stet | Who leaves and who joins, and a new herd's first years. |
| rules/wall.stet, gallery.stet | The shed antlers, and ways of looking along them. |
| rules/*_proofs.stet | Proofs that nothing calls. Other claims lie in the code that they're about. |
| app.stet, questions.stet | The page's frame and its claims, and the three questions that need a yes. |
| keeper.stet, stakes.stet | Every way in which the page changes the herd, and what replacing it would cost. |
| saving.stet, saves.stet | Keeping the herd in the browser, and turning it into text and back. |
| tending.stet, playback.stet, bench.stet, screens.stet | The picked animal, the passing of time, what's being compared and which screen is showing. |
| words.stet, frames.stet | The wording of the herd's facts, and the frame loop. |
| views/ | The screens and their panels, each with its styles. Any list of choices goes in choice_list.stet's wrapper, which makes keys wait. |
| art/ | The drawing. shape.stet turns an antler's grams into lines. |
| unsaved.tests, unreadable.tests, copies.tests, damage.tests | The tests of failed saves, unreadable saves, copies and damaged saves. Other tests lie beside the file that they test. |
| pages.tests, controls.tests, rules/samples.tests, golden/ | The tests' shared helpers and herds, and a save from the first version. |

Spec functions and the tests' plain models repeat some rules on purpose. Keep them apart from the
code that they check, so that one slip can't change both.

The page uses Stet's look, icons, tabs, dialog, toasts, tooltips, data_table and the file button of
uploads, whose queue it has no use for. It leaves out these parts:

- extra/zoomable isn't needed, since the wall only scrolls one way and the bench enlarges a pair.
- extra/tree_view has no one place for a calf, which has two parents.
- extra/undo can't name its latest step or carry one past a week, and would bring back a whole
  earlier herd, date and all.
- The Select of widgets/menus closes at Tab without choosing, so the lists are the browser's own.
- data_table's cards put each cell on a line, so on a phone the plans have cards of their own, with
  the three parts side by side.
