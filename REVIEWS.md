# Reviews

## 2027-01-08, at 48149f2

One small bug was found. Nothing that I tried lost saved work, or gave a wrong length or a wrong moth.

### Bugs

**1. After a crash, a shared link can be dropped without a word.**

- **Input:** In a new Chromium profile, choose Fresh cloth, wait 8 seconds, and stitch `cottage C3 E5 C5 E3`. Kill the browser 20 seconds later, with SIGKILL, as site/test/crash.py does. Start it on that profile, with `/?motifs=1&village=tree-C3` as its first page.
- **Right answer:** The page asks "Open the shared village?", as it does without the crash. Open it then gives `tree C3`, with the cottages in Earlier villages. README.md says that the work outlasts a crash, and that a link shares a village.
- **What it did:** It asked nothing, and took `tree C3`. About 0.2 seconds later the four cottages took its place. There was no message, Undo was disabled, Earlier villages was empty, and the link had gone from the address bar. The player's own village is safe, and opening the link again works.
- I saw it in all nine runs where the cloth had been bare, or the example, at the browser's last ordinary save. When that save had the player's own work, the page asked, and kept the newest village.

### For the owner to decide

- **A rounded area can seem to contradict the moth book.** `hedge C4 B6 G2 pond C3 B5 F6` lists "Muslin, 3 sides, 1.0 cm²", though the book gives a Pygmy "A nook of 1 cm² or less". The exact area is 1.016 cm², so the moth is right, but the player can't see why. No order of Great and Small does this.
- **A stage of a Replay counts in the moth book.** `cottage C3 E5 C5 E3 pond A3 A4 A5 A6 wheat D8 E8 hedge D5 D2` has only Muslins, but its Replay adds the Cinnabar. A stage never meets a wish, and nothing says which way the book should go.
- **On a phone, toasts can cover the buttons under the hoop.** At 360 by 740, open Market Day, and rethread red as B3 C3 F5 E2, blue as C6 E4 D6 and green as A5 C1 G6 F7. "New in your moth book" then covers Rethread and Undo for some seconds, and a tap there goes to the toast.
- **An older link that's cut just after a plot opens as a smaller village,** with no warning, as README.md says. `/?village=cottage-C3-E5` is one. Copy link no longer makes such links.

### What I tried

All but the second and the last were on the built page, in Chromium.

- 294 random villages, of six motifs up to as many as the skeins allow, against a separate model in exact fractions. The homes, kinds, sides, areas, tangles, vacant and dark spaces, ringed knots, and the skeins in both units all agreed.
- With that model, every route of five commissions, and those of Market Day up to 170 cm. Each least length is right, and an order that meets a wish with more thread never shows the same inches as the least.
- A full hoop of 52 motifs: its link, Fresh cloth, Put back and a reload. Shuffle and Save thread each took under a quarter of a second. Tab reached all of 121 earlier villages.
- A second tab that stitches while a link's question or Earlier villages is open, and then Put back and Undo. A killed browser, full storage, every save garbled at once, and odd links.
- Undo during a keyboard drag and during a Replay, Help and the switch during a rethreading, and commissions by touch at 360 by 740.
- Seven slips, planted together in a copy, with which `stet prove` still passed. I didn't run the tests on them. They show where README.md called too much proved:
  - A link replaces the village without keeping it, by saving it directly.
  - The switch erases the village, by writing to storage directly.
  - Discard removes every village but the chosen one.
  - The latest village is taken from the tab's own memory, and not from what's saved.
  - A shorter order never replaces a best.
  - No space is ever reported vacant, which would grant "No vacant space".
  - Every move in Stitching order is refused.
