# Reviews

## 2027-01-08, at d3e4265

I read the rules, their claims and the views, and played the built site in Chromium, by mouse, keys and emulated touch. Storage was really filled, with another key. I tried:

- Six cases of up to 300 random steps at 1280 by 620, checking 332 Undos against what the page had drawn before. None was wrong, and none refunded an inspection.
- Following the hints in fifteen cases, including 999,999. Each was solved for par, or less where par is 18.
- Keys behind dialogs, Enter held on Undo, double taps, odd case numbers, 300 saved hints, saves that were cut short or held impossible moves, two tabs, full storage, and the build from before Undo.

### Bugs

**1. Moves that are waiting for room are never saved, if another tab saves first.**

- Input: set the key "casebook" to `{oops`, fill the storage, and open case 1. Press 1 and 2, and drag Gus onto Mabel. Free the storage. Open `?case=2` in a second tab, and press 1. Back in the first tab, press 3, 2 and 1, and then reload.
- Right answer: "5 spent", with Gus linked to Mabel. README.md says that "the first move that finds room saves those that waited too". That does happen when only one case's moves are damaged.
- What it did: "0 spent", and Gus has no cable. All six moves are lost, including the three that were made with room to spare. Until the reload, the first tab kept saying "Your changes couldn't be saved on this device", and saved nothing. The same steps lose the same moves from an undamaged save.

**2. The message for a drop on the wrong shelf hides Hint, Present and Undo.**

- Input: in a fresh case 1 at 1280 by 620, drag Gus onto Dot, and then click where Hint was. Or at 360 by 700, carry Gus onto Jinx by finger.
- Right answer: the buttons stay in sight and work. README.md promises that Undo, Hint and Present are in sight in any window of at least 1280 by 620, and the ticket wants Undo in sight there, and working by finger at 360 by 700.
- What it did: at 1280 by 620, the message covers Hint, Present, Give up and part of Undo, and the click gives no hint. It was still there 15 seconds later, with the pointer resting on it. It also covers Hint and Present at 1366 by 650, and Present at 1536 by 730. At 360 by 700, it covers all three, and the lower part of "Built by".

### For the owner to decide

I saw each of these. They may be deliberate, or no rule covers them, but each could hurt a player.

- **Undo after an inspection takes out an older cable.** Link Jinx to Lug, note that Gus has the egg, open Gus's chest, and press U. The note that the inspection rubbed out stays gone, and Jinx loses her cable, with no redo. README.md says so, but the ticket says that Undo "takes back my last move". It could be dimmed there instead.
- **On a phone, a hatch slides under the finger.** At 360 by 700, open Lug's and Gus's chests, and link Gus to Lug. Tap "Built by Mabel", and then where "Built by Ada" was. The row has dropped 41 pixels, so that opens Gus's belly, for an inspection that can't be undone. A link that clears a hint does the same. A second tap after about a third of a second did nothing, and one after half a second spent the inspection.
- **With full storage, the warning comes only once.** With an undamaged save, dismiss it and play on, and nothing says that later moves aren't saved. Give up, watch the history and reload: it's a fresh first attempt, with all three stars to be had.
- **Going back to the build from before Undo wipes each case in which Undo was used.** A solved case started afresh there, with a notice, and the next move saved over it. A tab left open on that build did not save over it.
- **An Undo that's waiting for room can take back another tab's move.** With one case damaged and the storage full, undo Gus's cable. Free the storage, and link Jinx in a second tab. Gus's cable comes back and Jinx's goes, as README.md warns.
- **Two tabs that save at the same instant lose a move,** even in different cases, and with no warning, as README.md says. It took a script to do it.
- **An old "Start this case over?" question wipes newer practice.** Leave it open in one tab, begin practice and play in another, and then say yes in the first. The open practice is emptied. The stars aren't touched.

## 2027-01-08, at ce9813e

A second look at the same code, where the review above didn't go. **I found no new bug.** The two above are still unfixed. I played the built site in Chromium, with touch and display settings emulated, and tried:

- Thirty cases of random play, checked against a separate model of the rules. That covered the tags, cables and traces in 2,008 positions, 101 hints, 80 verdicts, 420 scenes of the history, and each case's stars and marking. Nothing differed.
- The hints in cases 1 to 30, against a search of every possible tree. They never stopped asking for inspections while a second tree still fitted.
- Par in cases 1 to 10,000. It's at most 33, in case 6844, so none allows more inspections than there are hatches.
- Double clicks and double taps on Present, Give up and the dialogs' buttons in eleven sizes of window, and Enter held on Present, Give up and Start over. None spent a second try or pressed anything behind a dialog.
- Keys with Caps Lock, Ctrl, Alt and the number pad, keys and a second finger during a drag, and Tab in four sizes of window.
- Back during a verdict, Back from another page after a second tab had played, a frozen tab, a killed browser, storage that's blocked or cleared during play, and a save of 501 cases. With that save and a processor slowed fourfold, a press took 0.2 to 0.6 seconds.
- A long hint with a striped cable in twenty sizes of window, dark mode, reduced motion and high contrast.

### For the owner to decide

I saw each of these. None breaks a written rule, but each could hurt a player.

- **In high contrast, a "lacks" note looks like a "has" note.** Turn on forced colors, as Windows's contrast themes do. In case 1, note that Mabel has the egg and that Ada lacks it, and choose Gus. Ada's egg has lost its stroke, and is only a little fainter than Mabel's. The stroke goes from the workbench's doors too, and survives only on the chosen robot's tag.
- **A hint's reason can go in a circle.** Follow the hints in case 6, until "Only Jinx can have built Dot. Clank has a teapot for a boiler, and Dot can’t." Dot's belly is shut, and she's known to lack the teapot only because Clank didn't build her. The evidence that rules Clank out is the hanger, which that sentence doesn't mention. Every fact is true, as README.md promises, but the player has paid a star for a reason that can't be checked. In 75 of the first 200 cases, some reason cites a fact that the game works out only after ruling that same suspect out.
- **The hints can ask for inspections when only one tree fits,** as README.md warns. That happened in four of the first thirty cases. In case 2, the tree is settled after 12 inspections, and they ask for 16.
- **A killed browser reopens a closed case,** as README.md warns. Give up, kill the browser a second later, and open it again. The first attempt is open, with all three stars to be had and the latest inspection refunded.
- **An old "Give up on this case?" question ends newer practice,** like the old "Start over" question above. Leave it open in one tab, close the case and begin practice in another, and then say yes in the first. The practice is given up. The stars aren't touched.
- **The shelves don't scroll while a finger carries a robot.** At 360 by 700, scroll until Boris is just under the meter, and carry him to the top edge. The shelf above stays out of reach, so the player has to let go and scroll, or use "Built by".
