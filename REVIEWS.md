# Reviews

## 2027-01-09, at e0d81e2

I read the rules, the state and the views, and drove the built page in Chromium. I found two bugs,
and neither is in taking back or in the rules for antlers.

### Bugs, worst first

**1. Once full storage has been cleared, the open page doesn't save again.**
- Input: on a first visit, press **Chalk**, which saves the herd. Fill the site's local storage under
  another key, and play to winter, so that the page warns that storage is full. With the page still
  open, clear the site's storage, by `localStorage.clear()` in another tab or by DevTools' clearing
  of site data. Press **Wait for spring**, **Kelp shore** and **One week**, and reload.
- Right answer: year 6, week 2. The README says that the warning stays until a save works, and now
  there's room, and no other herd to write over. Clearing storage is what the warning suggests.
- What it did: it saved none of the three steps, and went on saying "This browser’s storage is full
  or turned off", though a 4 MB write succeeded. The reload gave the first visit's herd, in year 5,
  week 8, and all that had been played was gone.
- It does save if only the other key is removed, or after **Download a copy** and **Open a copy**.
  The page doesn't mention that way out.

**2. On common phones, "Let them grow" runs off the screen.** This one is only cosmetic.
- Input: a first visit on an emulated touch screen that's 360 or 375 px wide.
- Right answer: the page's main button is in full view. Its bar is fixed, so it can't be scrolled to.
- What it did: the button ends at 380 px, and at 387 px from week 10. At 360 px its last letter is
  cut, and at 320 px it reads "Let ther". It can still be pressed. With a mouse the buttons are
  smaller, and it fits in 360 px.

### For the owner to decide

I saw each of these. The README allows them, but they could hurt a keeper.

- **Choices become final without warning, and sooner than the ticket's "last ten" suggests.** While
  the summer is running, a move could be taken back for under two seconds. Rename Routa, give him
  salt and pass a week, and the renaming is final too. Let Ilta go and press **Wait for spring**, and
  she's gone for good, though the question never said so. The page then explains "A choice is final
  once antlers grow from it", while every antler is at 0 g.
- **A tab whose save has failed stops saving once another tab saves a change,** even when there's
  room again. That protects the other tab's herd, but the warning still blames full storage, and
  doesn't say that another tab is the reason or that a copy would keep the work.
- **Clearing the browser's storage also takes the herd off an open page.** The first visit's herd
  replaces it at once, with no message, and with no chance to download the one that was on screen.
- **Two animals can have names that look the same.** "Paju" with a pasted zero-width space or soft
  hyphen is accepted beside Paju, and so is a name that's only a zero-width space. The roster and
  **Take back** then show two Pajus, or no name.

### What I tried, and found right

- The ticket's cases 1 to 6, and reloads. Then 900 random actions by mouse and arrow keys, over nine
  years. The controls always matched the save, and each choice that was taken straight back left the
  save as it had been, byte for byte.
- Dragging, dropping outside the picture and Escape. Two presses in a row, and a reload mid-summer.
- Two tabs taking turns, a step on a herd that had just been replaced, and taking back while the
  storage was really full.
- Names in other cases, with markup, emoji, a tab and half of a surrogate pair.
- Copies that were cut short, empty, doubled, nested, indented or began with a byte order mark, the
  same file twice, and an older copy followed by the newer one.
- A pair of 0 g on the wall and in the ledger. Herds in years 105 and 295 (4.2 MB, 2,610 antlers),
  where opening the copy took under a second, and each press that I timed under half a second.
