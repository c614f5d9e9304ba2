# Reviews

## 2027-01-08, at 48149f2

One small bug was found. Nothing that I tried lost saved work, or gave a wrong length or a wrong moth.

### Bugs

**1. After a crash, a shared link can be dropped without a word.**

- **Input:** In a new Chromium profile, choose Fresh cloth, wait 8 seconds, and stitch `cottage C3 E5 C5 E3`. Kill the browser 20 seconds later, with SIGKILL, as site/test/crash.py does. Start it on that profile, with `/?motifs=1&village=tree-C3` as its first page.
- **Right answer:** The page asks "Open the shared village?", as it does without the crash. Open it then gives `tree C3`, with the cottages in Earlier villages. README.md says that the work outlasts a crash, and that a link shares a village.
- **What it did:** It asked nothing, and took `tree C3`. About 0.2 seconds later the four cottages took its place. There was no message, Undo was disabled, Earlier villages was empty, and the link had gone from the address bar. The player's own village is safe, and opening the link again works.
- I saw it in all nine runs where the cloth had been bare, or the example, at the browser's last ordinary save. When that save had the player's own work, the page asked, and kept the newest village.

### For the owner to decide

- **A rounded area can seem to contradict the moth book.** `hedge C4 B6 G2 pond C3 B5 F6` lists "Muslin, 3 sides, 1.0 cm²", though the book gives a Pygmy "A nook of 1 cm² or less". The exact area is 1.016 cm², so the moth is right, but the player can't see why. No order of Great and Small does this.
- **A stage of a Replay counts in the moth book.** `cottage C3 E5 C5 E3 pond A3 A4 A5 A6 wheat D8 E8 hedge D5 D2` has only Muslins, but its Replay adds the Cinnabar. A stage never meets a wish, and nothing says which way the book should go.
- **On a phone, toasts can cover the buttons under the hoop.** At 360 by 740, open Market Day, and rethread red as B3 C3 F5 E2, blue as C6 E4 D6 and green as A5 C1 G6 F7. "New in your moth book" then covers Rethread and Undo for some seconds, and a tap there goes to the toast.
- **An older link that's cut just after a plot opens as a smaller village,** with no warning, as README.md says. `/?village=cottage-C3-E5` is one. Copy link no longer makes such links.

### What I tried

All but the second and the last were on the built page, in Chromium.

- 294 random villages, of six motifs up to as many as the skeins allow, against a separate model in exact fractions. The homes, kinds, sides, areas, tangles, vacant and dark spaces, ringed knots, and the skeins in both units all agreed.
- With that model, every route of five commissions, and those of Market Day up to 170 cm. Each least length is right, and an order that meets a wish with more thread never shows the same inches as the least.
- A full hoop of 52 motifs: its link, Fresh cloth, Put back and a reload. Shuffle and Save thread each took under a quarter of a second. Tab reached all of 121 earlier villages.
- A second tab that stitches while a link's question or Earlier villages is open, and then Put back and Undo. A killed browser, full storage, every save garbled at once, and odd links.
- Undo during a keyboard drag and during a Replay, Help and the switch during a rethreading, and commissions by touch at 360 by 740.
- Seven slips, planted together in a copy, with which `stet prove` still passed. I didn't run the tests on them. They show where README.md called too much proved:
  - A link replaces the village without keeping it, by saving it directly.
  - The switch erases the village, by writing to storage directly.
  - Discard removes every village but the chosen one.
  - The latest village is taken from the tab's own memory, and not from what's saved.
  - A shorter order never replaces a best.
  - No space is ever reported vacant, which would grant "No vacant space".
  - Every move in Stitching order is refused.

## 2027-01-08, a second review, at 14ef409

Two small bugs were found. Nothing that I tried lost work that had been saved, or gave a wrong length or a wrong moth.

### Bugs

**1. With storage full, a second commission's order goes unsaved without a word.**

- **Input:** Open Two Lamps once, so that its moths are in the book, and go back to your village. Fill the site's localStorage to its quota. Open The Lodger, rethread red as C3 F3 D3 C5 F5, and dismiss "This browser has no room to save that order." Then open Two Lamps, rethread blue as C6 B6 D4 F6, and reload.
- **Right answer:** The page says that it has no room for the order of Two Lamps too. README.md says of each commission's latest order, "If the browser has no room for one, the page says so", and the first message spoke only of "that order".
- **What it did:** Two Lamps went from 82.7 cm to 83.9 cm, with no warning anywhere on the page. After the reload it was back at 82.7 cm.

**2. In a high-contrast theme, the names of the chosen motif and the picked resident can't be read.**

- **Input:** In Chromium, emulate `forced-colors: active`, which is what a Windows contrast theme sets. With a light scheme, look at the front of the example. With a dark one, turn it over and pick the first resident.
- **Right answer:** The words are as legible as those of the rows that aren't chosen.
- **What it did:** In the light scheme, "Cottage" is white on cream (#fff on #f8f2e4). In the dark one, "Cottage", "Garden Tiger" and "13.9 cm²" are black on navy (#000 on #1c2140). The chosen unit is faint too: red on navy in the first, and pale yellow on cyan in the second. The ordinary light and dark schemes are fine.

**The first review's bug is still there, and doesn't need a bare cloth.** In a new profile, open a link to `pond D4 D5`, wait 9 seconds, stitch `cottage C3 E5`, and kill the browser 3 seconds later. Start it with `/?motifs=2&village=pond-D4-D5` as its first page. In all three runs the link was dropped with no question, though without the crash the page asks. The four motifs were safe.

### For the owner to decide

- **On a phone that's held sideways, the buttons under the hoop stay out of sight until the end of the page.** At 844 by 390, the hoop stays put while the other column scrolls, so Turn it over only comes into view after 672 of the 749 pixels of scrolling. With Stitching order open, that's 1,552 of 1,631. Beginning a rethreading scrolls Take back and Cancel out of view. It's much the same at 740 by 360, and fine at 932 by 430.
- **A screen reader is told that a refused move was made.** In `tree A3 H6 A4 H5 A5 H4 H3 G3`, drag G3 to the top of Stitching order. It rightly stays eighth, and the status says "There's too little green on the skein for that order." But the list's live region says "Dropped Tree at G3, 1 of 8".

### What I tried

All but the last were on the built page, in Chromium, mostly with real mouse, touch and key events.

- Double clicks and double taps on buttons that close a dialog or a menu over the hoop, and quick taps on neighboring plots. None stitched by accident, and none was dropped.
- Dragging in Stitching order by mouse and by touch, to the end of a list that scrolls, and with Undo, Escape or a turn of the hoop partway.
- The browser's Back and Forward round a link, closing a tab straight after a stitch, storage that's blocked outright, and Undo after 1,010 changes, which went back just 1,000.
- After a crash: several tabs that open at once, a second crash, and a clock that had been set back a day.
- 1,800 random presses in two tabs. After each, the hoop matched the save, no commission had changed my village, a village that Fresh cloth or Put back replaced was kept, and nothing had thrown an error.
- All six rosettes by touch, in inches, at 360 by 740, where each wish and the hoop stay in view. Several other window sizes, 108 earlier villages on a phone, and a lasting warning among many other toasts.
- In a test that I didn't commit, 20,000 shuffled villages: none panicked, all 221,654 moths perched inside their own homes, and knots were named just when there was a dark space. In 4,409 shuffles that met a wish, running one color backward never lost it, so ties in area didn't decide a commission.
