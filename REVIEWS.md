# Reviews

## 2027-01-08, at d3e4265

I read the rules, their claims and the views, and played the built site in Chromium, by mouse, keys and emulated touch. Storage was really filled, with another key. I tried:

- Six cases of up to 300 random steps at 1280 by 620, checking 332 Undos against what the page had drawn before. None was wrong, and none refunded an inspection.
- Following the hints in fifteen cases, including 999,999. Each was solved for par, or less where par is 18.
- Keys behind dialogs, Enter held on Undo, double taps, odd case numbers, 300 saved hints, saves that were cut short or held impossible moves, two tabs, full storage, and the build from before Undo.

### Bugs

**1. Moves that are waiting for room are never saved, if another tab saves first.**

- Input: set the key "casebook" to `{oops`, fill the storage, and open case 1. Press 1 and 2, and drag Gus onto Mabel. Free the storage. Open `?case=2` in a second tab, and press 1. Back in the first tab, press 3, 2 and 1, and then reload.
- Right answer: "5 spent", with Gus linked to Mabel. README.md says that "the first move that finds room saves those that waited too". That does happen when only one case's moves are damaged.
- What it did: "0 spent", and Gus has no cable. All six moves are lost, including the three that were made with room to spare. Until the reload, the first tab kept saying "Your changes couldn't be saved on this device", and saved nothing. The same steps lose the same moves from an undamaged save.

**2. The message for a drop on the wrong shelf hides Hint, Present and Undo.**

- Input: in a fresh case 1 at 1280 by 620, drag Gus onto Dot, and then click where Hint was. Or at 360 by 700, carry Gus onto Jinx by finger.
- Right answer: the buttons stay in sight and work. README.md promises that Undo, Hint and Present are in sight in any window of at least 1280 by 620, and the ticket wants Undo in sight there, and working by finger at 360 by 700.
- What it did: at 1280 by 620, the message covers Hint, Present, Give up and part of Undo, and the click gives no hint. It was still there 15 seconds later, with the pointer resting on it. It also covers Hint and Present at 1366 by 650, and Present at 1536 by 730. At 360 by 700, it covers all three, and the lower part of "Built by".

### For the owner to decide

I saw each of these. They may be deliberate, or no rule covers them, but each could hurt a player.

- **Undo after an inspection takes out an older cable.** Link Jinx to Lug, note that Gus has the egg, open Gus's chest, and press U. The note that the inspection rubbed out stays gone, and Jinx loses her cable, with no redo. README.md says so, but the ticket says that Undo "takes back my last move". It could be dimmed there instead.
- **On a phone, a hatch slides under the finger.** At 360 by 700, open Lug's and Gus's chests, and link Gus to Lug. Tap "Built by Mabel", and then where "Built by Ada" was. The row has dropped 41 pixels, so that opens Gus's belly, for an inspection that can't be undone. A link that clears a hint does the same. A second tap after about a third of a second did nothing, and one after half a second spent the inspection.
- **With full storage, the warning comes only once.** With an undamaged save, dismiss it and play on, and nothing says that later moves aren't saved. Give up, watch the history and reload: it's a fresh first attempt, with all three stars to be had.
- **Going back to the build from before Undo wipes each case in which Undo was used.** A solved case started afresh there, with a notice, and the next move saved over it. A tab left open on that build did not save over it.
- **An Undo that's waiting for room can take back another tab's move.** With one case damaged and the storage full, undo Gus's cable. Free the storage, and link Jinx in a second tab. Gus's cable comes back and Jinx's goes, as README.md warns.
- **Two tabs that save at the same instant lose a move,** even in different cases, and with no warning, as README.md says. It took a script to do it.
- **An old "Start this case over?" question wipes newer practice.** Leave it open in one tab, begin practice and play in another, and then say yes in the first. The open practice is emptied. The stars aren't touched.
