# Reviews

## 2027-01-09, at e0d81e2

I read the rules, the state and the views, and drove the built page in Chromium. I found two bugs,
and neither is in taking back or in the rules for antlers.

### Bugs, worst first

**1. Once full storage has been cleared, the open page doesn't save again.**
- Input: on a first visit, press **Chalk**, which saves the herd. Fill the site's local storage under
  another key, and play to winter, so that the page warns that storage is full. With the page still
  open, clear the site's storage, by `localStorage.clear()` in another tab or by DevTools' clearing
  of site data. Press **Wait for spring**, **Kelp shore** and **One week**, and reload.
- Right answer: year 6, week 2. The README says that the warning stays until a save works, and now
  there's room, and no other herd to write over. Clearing storage is what the warning suggests.
- What it did: it saved none of the three steps, and went on saying "This browser’s storage is full
  or turned off", though a 4 MB write succeeded. The reload gave the first visit's herd, in year 5,
  week 8, and all that had been played was gone.
- It does save if only the other key is removed, or after **Download a copy** and **Open a copy**.
  The page doesn't mention that way out.

**2. On common phones, "Let them grow" runs off the screen.** This one is only cosmetic.
- Input: a first visit on an emulated touch screen that's 360 or 375 px wide.
- Right answer: the page's main button is in full view. Its bar is fixed, so it can't be scrolled to.
- What it did: the button ends at 380 px, and at 387 px from week 10. At 360 px its last letter is
  cut, and at 320 px it reads "Let ther". It can still be pressed. With a mouse the buttons are
  smaller, and it fits in 360 px.

### For the owner to decide

I saw each of these. The README allows them, but they could hurt a keeper.

- **Choices become final without warning, and sooner than the ticket's "last ten" suggests.** While
  the summer is running, a move could be taken back for under two seconds. Rename Routa, give him
  salt and pass a week, and the renaming is final too. Let Ilta go and press **Wait for spring**, and
  she's gone for good, though the question never said so. The page then explains "A choice is final
  once antlers grow from it", while every antler is at 0 g.
- **A tab whose save has failed stops saving once another tab saves a change,** even when there's
  room again. That protects the other tab's herd, but the warning still blames full storage, and
  doesn't say that another tab is the reason or that a copy would keep the work.
- **Clearing the browser's storage also takes the herd off an open page.** The first visit's herd
  replaces it at once, with no message, and with no chance to download the one that was on screen.
- **Two animals can have names that look the same.** "Paju" with a pasted zero-width space or soft
  hyphen is accepted beside Paju, and so is a name that's only a zero-width space. The roster and
  **Take back** then show two Pajus, or no name.

### What I tried, and found right

- The ticket's cases 1 to 6, and reloads. Then 900 random actions by mouse and arrow keys, over nine
  years. The controls always matched the save, and each choice that was taken straight back left the
  save as it had been, byte for byte.
- Dragging, dropping outside the picture and Escape. Two presses in a row, and a reload mid-summer.
- Two tabs taking turns, a step on a herd that had just been replaced, and taking back while the
  storage was really full.
- Names in other cases, with markup, emoji, a tab and half of a surrogate pair.
- Copies that were cut short, empty, doubled, nested, indented or began with a byte order mark, the
  same file twice, and an older copy followed by the newer one.
- A pair of 0 g on the wall and in the ledger. Herds in years 105 and 295 (4.2 MB, 2,610 antlers),
  where opening the copy took under a second, and each press that I timed under half a second.

## 2027-01-09, at 4896b91

I drove the built page in Chromium, and looked where the review above didn't: the wall, the ledger,
calves, the browser's own habits and the gaps that the README names. I found one bug that matters,
and a rare flaw in the drawing. The program hasn't changed since that review, so its bugs stand.

### Bugs, worst first

**1. Choosing a companion by keyboard moves and parts animals that weren't chosen.**
- Input: on a first visit, pick Paju and put the focus on the closed **Companion** list. Press the
  down arrow four times, to reach Routa.
- Right answer: what choosing Routa directly gives. Paju and Routa are paired, Ilta and Ruska stay
  together in the birch wood, and Hilla stays on the shore, with forecasts of 1,400 g, 2,576 g and
  1,360 g. The README says that "every other pair stays together". It warns of the arrow keys only
  for a plan's fields, where they can't part a pair.
- What it did: it parted Ilta and Ruska, and moved both of them and Hilla to the fell, at 935 g,
  2,090 g and 945 g. **Take back** named only "Paju’s pairing with Routa". Going back up to "Nobody"
  mended nothing. After **One week** none of it could be taken back, and spring brought no calf.
- Typing "ro" for Routa also parts Ilta and Ruska, and moves Ruska to the fell.

**2. A tine that points down can be cut off by its picture's edge.** This one is only cosmetic.
- Input: I saw it in one of some 600 pairs, after twenty years of random play, and found no short
  way to it. The cow had a spread of 9, a curl of 1 and five quirks on her left antler, two of them
  kinks from week 2, at 80% and 50%.
- Right answer: the whole pair is in its frame, as the others are.
- What it did: on the bench and in the overlay, the tip of a left tine ran off the bottom.

### For the owner to decide

I saw each of these. The README allows them, but they could hurt a keeper.

- **Pairing two animals can take away another pair's calf, with no word.** On a first visit the page
  says that Ruska and Ilta will have one. Pair Paju with Routa, and it says that those two will. In
  spring only Paju does, since there's room for one. Nothing tells of the loss unless Ilta or Ruska
  is picked again, and neither the page nor the README says which pair comes first.
- **Arrowing through a plan's field for the part under way leaves the animal moved.** On Routa's
  pasture for weeks 5–8, three presses down and three up end on a blank entry again, but he has gone
  from the fell to the shore.
- **The question for a copy counts only the wall.** In the autumn of year 5, a copy from week 8 says
  "The copy is from year 5" and that no antler on the wall would be lost. A yes would still discard
  the finished pairs that haven't dropped, and nothing says that the copy is the earlier one.
- **Two tabs can lose a change over more than "a few milliseconds",** and neither says so. With the
  first herd I lost changes that were 10 ms apart, and with a herd in year 100, 25 ms apart. None
  was lost at 50 ms.
- **A killed browser lost a whole winter's antlers,** eight seconds after they had gone on the wall,
  while the page said that the herd was saved. It came back in week 8.

### What I tried, and found right

- Two herds for 21 years each, with random plans and companions, against a model of my own. Some
  2,400 weekly gains, 200 forecasts with their chances of a knock, every winter's wall and every
  calf that was promised in winter all matched.
- The ledger against the save, over all its pages, sorted by weight, and searched with accents,
  capitals, two words and "1,568".
- Coming back by the Back button, with and without the browser's cache, and by a restored session.
  No field showed or applied an earlier value.
- Another tab opening an older copy or starting a new herd, during a renaming or a drag, and under
  the wall and the ledger. Two windows running the summer at once.
- Storage that's turned off. Files of 100 MB and 700 MB that aren't herds, and one nested 200,000
  deep. Copies with a changed tip or a missing pair, where the question counted the loss rightly.
- On ten sizes of touch screen, "Start over" never appears under a finger that's on **New herd**.
