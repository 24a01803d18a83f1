# Copies of Copies

Copies of Copies is a game for people who enjoy detective work, and it's played in a web browser. A workshop was left alone, and now it holds fourteen robots of declining quality. Each has all of its builder's flaws, and one more. You open a few hatches, work out who built whom, and then watch the sorry history acted out.

## Running it

You need Stet, and Node 22.15 or later. Run this command in the project's folder, and then open http://127.0.0.1:8080/?case=1.

    stet run --watch

`stet test` runs the tests, `stet prove` proves the claims, and `stet release` writes the site to site/dist.

## An example

These moves begin in a fresh case 1, where the page says "25 inspections left". Lug is on the workbench.

1. Open Lug's chest. One of its parts is marked "pickle!".
2. Click Gus, on the third shelf, and open his chest. It has "spoon!" and "egg!", but its fuse is sound. The page says "2 spent, par 19".
3. Beside "Built by", press Lug. The cable is striped, and the page says "Lug can’t have built Gus: Lug has a pickle for a fuse, and Gus doesn’t."
4. Press Mabel instead. The stripes go, and the page says "9 still to link".

## What's proved, and what's only tested

The game's rules, in site/src/rules, are proved:

- A robot's flaws are exactly its builder's, plus one that appears nowhere earlier.
- Only the true tree is accepted, and a wrong one is answered with a flaw that contradicts it.
- A hint picks its inspection from what you've seen, and every fact that it gives is true.
- Notes are never evidence, and Undo never gives back anything that was spent.
- Once a case has closed, no move changes its stars, and its marking is true.
- Making a case and replaying its moves never crash or hang, whatever moves a save holds. The other proofs say what's true of an answer, if one is given.

Every rule also relies on two things that are only tested:

- **The page** turns a press, a key or a drag into the right move in the right case. It also draws all that's on the screen: figures, tags, notes, striped and dotted cables, stars, scenes, wording and the layout. The animations were only checked by eye.
- **Saving** writes and reads the save, shares it between tabs, and copes with full storage and damage. What's proved to stay, such as a spent inspection, lasts past a reload only if its move was saved and can be read.

It's also only tested that the hints are useful, and that a case's number always gives the same puzzle. The compiler's limits, and not a proof, keep the page from peeking at the answer.

## The rules

Each rule is given once, under the words that say whether it's proved. *Findings* are what the player has seen: each robot's shelf, and the parts behind the open hatches. A link is *contradicted* if a flaw has been seen in the builder, and a sound part in the same place in its copy.

### Cases

It's proved that:

- **A robot's flaws are exactly its builder's, plus one that appears nowhere earlier.** The first robot was built by the inventor, and has one flaw. So a robot's shelf tells you how many flaws it has.
- A case has fourteen robots, with one to four on each of five shelves.
- A case starts with three tries, no notes, every hatch shut, and only the second shelf linked.
- Each move does just what rules/rulebook.stet says, and a list of moves is played in order, with none left out.
- No move changes the family or par, shuts a hatch, or gives back an inspection, a try or a star.
- The game gives out the true history, and only once the case is closed. No move changes a closed case.

It's only tested that:

- **A case's number always gives the same puzzle,** so `?case=12` is the same for everyone. Saves and shared links rely on that. The tests have recorded the family and names of all 999,999 cases, the par and some verdicts of 200, the hatches and links that the hints name in 200, and one save.
- Par is what following the hints would spend, or 18 if that's more, and following them solves the case.

### Inspecting and linking

Pick a robot, and open its head, chest or belly. Drag each robot onto its builder, or use the "Built by" buttons. With a finger, hold the robot first. It's proved that:

- An inspection opens one hatch, and is spent only if that hatch was shut. You get six inspections beyond par, and can never spend more. No more hatches are open than inspections and lost tries have paid for.
- The findings start with just the shelves, opening a hatch adds only what's behind it, and they're never wrong.
- A link is allowed exactly when it goes up one shelf. Making or removing one changes that robot's cable alone, and no other move changes the tree, except Undo and a cross on the current builder.
- A cable counts as striped exactly when it's contradicted, which never happens to a true one.

### Presenting the tree

**A wrong tree is answered with a specific flaw that contradicts it.** It's proved that:

- A finished tree is accepted exactly when it's the true one, and an unfinished one isn't judged.
- Any other is answered with one of its links, and a flaw that the supposed builder has and its copy lacks.
- If a contradiction had already been seen, that's the answer, and it costs nothing and opens nothing. Otherwise it costs one of the three tries, and opens those two hatches and no others. The case is lost exactly when no tries are left.

### Hints

**The hint picks an inspection using only what the player has already seen.** It's proved that:

- The hatch that it picks, and its reason, depend on the findings alone. Anything else that it says depends only on those, the player's cables, the tries left, and whether any inspections are left. The number of inspections comes from par, and so from the hidden family, but the hint only learns whether they've run out.
- It costs the star for taking no hints, and nothing else.
- A suggested hatch is shut, and there's an inspection left to open it.
- Each fact in a hint's reason is true. "May have built" means one shelf up, with no contradiction seen.
- A link that the hint names is a true one that the tree lacks, and every other robot on the builder's shelf is ruled out for a true reason.
- No reason against a suspect depends on that suspect's being ruled out. Each comes from a deduction that starts at the findings, and never strikes that suspect off for that robot.
- It says "Present your tree" only if the tree is right, and would be for any family that fits what's been seen.
- It asks for a guess only once there are no inspections left, it has no link to name, and no link is contradicted. Its promise that a wrong tree brings a fresh clue, with the case still open, is proved for a finished tree that's presented just as it stood at the hint.

It's only tested that a reason that can be read straight off the tags comes first, and that its inspections are useful.

### The pencil

With the pencil, you note which flaws you think a robot has or lacks, and cross out suspects. **Notes are free, and are never evidence.** It's proved that:

- Whatever has been noted, a link, an inspection, a hint or a verdict has the same result and the same cost. A dotted cable is presented and judged like any other.
- Writing or rubbing out a note changes nothing but the notes, so it leaves a hint on the screen. The one exception is a cross on the current builder, which does just what unlinking would.
- **While a case is open, notes give nothing away.** What a move does to the notes and cables, and which notes it calls wrong, depend only on the findings and on the player's own cables and notes. Undo depends on the player's earlier moves too, and on nothing hidden.
- Any flaw can be noted behind a shut hatch, true or not, and nothing behind an open one.
- Opening a hatch, by inspection or verdict, rubs out its notes and no others. Exactly those that it contradicts are called wrong, until the next move that would clear a hint.
- A cable counts as dotted exactly when the findings and notes together are against it, and the findings alone aren't. That is, its builder would have a flaw that its copy lacks, and the flaw that's named is such a one.
- **No robot is ever linked to a suspect that's crossed out for it,** whatever moves a save holds. A link rubs out its own cross, and no other note.
- Any suspect but the last can be crossed out. A cross never adds a cable, so the last suspect isn't linked for you.

It's only tested that:

- The "Pencil" button, or P, turns it on and off. It's off whenever a case is opened or started over, and each tab has its own.
- While it's on, nothing spends an inspection, so the keys 1, 2 and 3 do nothing. B and dragging link as usual, and B always skips crossed-out suspects.
- Each shut hatch offers its five flaws, and a press goes from blank to "has", to "lacks", to blank. A "Built by" button crosses a suspect out, or restores it.
- Notes on flaws show on the workbench, on the robot's tag and when that flaw is traced. They don't count as flaws found, so a flaw that has only been noted can't be traced.

### Undo

The "Undo" button, or U, takes back the last change to a cable or a note, and then the one before. It's proved that:

- **Changing a cable or a note, and then pressing Undo, leaves every cable and note exactly as it was.** That holds for every change that's made by linking, unlinking or the pencil, such as a cross and the cable that it took out.
- Such a press counts as one move if it changed a cable or a note, and otherwise doesn't count. Each Undo takes back the latest such move, and changes only that move's robot. There's no redo.
- Going further back works the same way. If the cables and notes are as an earlier move left them, undoing it puts them back as they were before it. But it doesn't bring back the notes on a hatch that has been opened since.
- **It never takes back an inspection, a hint, a verdict or giving up,** since what's spent stays spent and what's seen stays seen. It never closes or reopens a case.
- It leaves a hint on the screen, unless it changes a cable. It doesn't bring back a hint that the move had cleared.
- With nothing to take back, or once the case has closed, it does nothing.

It's only tested that:

- It passes over an inspection, a hint or a verdict to the cable or note before them. It also passes over the notes on a hatch that has been opened since, as an open hatch has no notes.
- It puts the robot concerned on the workbench, and leaves the pencil as it is.
- With nothing to take back, the button is dimmed, and U does nothing. Holding U down takes back just one move.

### Stars, marking and practice

It's proved that:

- There's a star each for being right first time, staying within par, and taking no hints. Each is earned exactly when the case is solved on its terms.
- **Once a case has closed, nothing changes its stars,** whether it was solved, lost or given up. They're those that its first attempt's moves earn, and no later move and no starting over, in this case or another, changes them.
- "Start over" begins an empty practice if the first attempt has closed, and otherwise does nothing. It changes no other case.
- **The marking is true.** There's one exactly when the case is closed. It counts the right and the missing cables and the remaining notes, and lists just the wrong cables and the wrong notes. Each wrong cable comes with the true builder, and a flaw that the supposed builder has and its copy lacks.

It's only tested that:

- Giving up and starting over need a yes.
- Practice goes by the same rules, as often as you like, and the stars that are shown are always the first attempt's.
- "How did I do?" shows the marking of the attempt that was just played.

### Saving

The browser keeps your moves in each case, and a note or an Undo is a move like any other. It's proved that:

- Every move is added to the attempt that's being played in its own case, and changes no other.
- **An unreadable move in one case never changes another case.** Once a damaged save has been split into its cases, each one whose moves can all be read keeps them, and its practice.
- Any other case starts afresh, and is flagged as unreadable. If only its practice was damaged, it keeps its first attempt and so its stars, and stays in practice. Otherwise it gets a new first attempt.
- A move clears its own case's flag, and no other.

It's only tested that:

- Moves outlast a reload and are shared between tabs, so Undo works after a reload and from another tab.
- Older saves still open. In one from before there was practice, each case's moves are its first attempt, and Undo reaches the moves in one from before there was Undo.
- A damaged save is split into its cases, and the page says that a flagged case has started afresh whenever it's opened.
- If the save as a whole can't be read, every case starts afresh, and the page says that until the next move. A tab that had already read it carries on.
- A damaged text of either kind is copied to the key "casebook.unread" before it's saved over. With no room for that copy, nothing is saved over.
- While there's no room for a move or for that copy, play goes on unsaved, and the page says so. A warning that's been dismissed stays away until its moves have been saved and others have to wait.
- **When a tab saves a move, it saves every move that was waiting there,** after whatever other tabs have saved, and the warning goes. Until then, it shows its waiting moves on top of theirs.

### The screen

These rules are only tested, in over twenty sizes of window. test/contrast.mjs emulates forced colors.

- In any window of at least 1280 by 620, all fourteen robots with their names and tags, the meter, Pencil, Undo, Hint and Present are in sight without scrolling, however many notes there are. Long advice scrolls by itself.
- At every size, an open hatch on the workbench keeps its name.
- In any window of at least 360 by 700 or 1280 by 620, the message for a drop on the wrong shelf and the warning about unsaved moves are in sight, and cover nothing on the workbench or under it. They lie over the wall, and can be dismissed.
- In any window of at least 360 by 700, pressing a "Built by" button leaves that row and the hatches where they were, whatever message or hint comes or goes. On a phone, hints and the messages about a cable are above the hatches for that reason.
- With forced colors, in a light theme or a dark one, a "lacks" note has its stroke wherever it's drawn, and the text on the chosen robot and on a pressed button is readable.

### No peeking

**While a case is open, the page shows nothing of its family but the shelves, par, the open hatches and what hints and verdicts have said.** This isn't proved. Instead, a game's family is a private field, and the compiler enforces these limits in package.stet on every view, including one that's added later:

- Only casebook.stet may generate a family, and it gives out just the game in play and the case's stars.
- Only the generator and the cast may use `random`, so a view can't repeat the generator's draws with it.
- A view may read that game, but can't try a move on a copy of it or of the save, such as giving up to see the history.
- Only saving.stet may change a save, and only casebook.stet may ask it to, or replay one.

test/peeks.sh plants ten such peeks and expects each to be refused, and a test measures the order of the "Built by" buttons on the screen.

## Known limits

- Stet's pages are experimental, and this one has only been tried in Chromium.
- A browser that's killed can lose the last minute of moves, and if two tabs save within a few milliseconds, one move can be lost. That goes for the move that closed a case too.
- A reload loses the moves that are waiting for room. With full storage, for example, a case that was given up comes back as a first attempt.
- An Undo that's waiting for room goes after any move that another tab saves meanwhile, and so takes that one back instead.
- The key "casebook.unread" holds only the latest damaged text.
- A question that's left open in one tab acts on practice that was begun in another. A yes to "Give up on this case?" ends that practice, and a yes to "Start this case over?" empties it. The stars aren't touched.
- A version from before there was Undo can't read one. It starts each case in which Undo was used afresh, with a notice, and its next move saves over that case.
- The shelves don't scroll while a robot is carried. If its builder is out of sight, let go and scroll, or use "Built by".
- The hint's reasoning isn't complete, so it can ask for an inspection or a guess where a sharper player could work the link out. A reason against one suspect may rely on another's being ruled out.
- These ways of peeking could still slip by:
  - A leak in a module that the limits let through: casebook.stet, saving.stet, story/cast.stet, or family.stet, game.stet and save.stet in rules/. So could a change to the limits that none of the ten peeks notices.
  - Answers that are written into the code or the styles, or a copy of the generator with its own arithmetic for the random numbers.
  - A view that remembers the history of a closed case and shows it during practice, or that makes a real move without being asked.
  - A view that shows what can be worked out from the open hatches, which would be a free hint.

## The code

site/layouts.css names the layouts, and says what has to change together. The names are Tailwind's variants, which the build turns into plain media queries, and nothing else of Tailwind is used. The program is in site/src:

- rules/ is the game, with no vars or views. Start at game.stet. rulebook.stet says what each move has to do, and harmless.stet, undoing.stet, replaying.stet, soundness.stet, sparing.stet and progress.stet serve only proofs. findings.stet is what has been seen, notes.stet is what has been written in pencil, and the trail is what Undo can take back.
- story/ has the cast, their lines and the wording of the hints.
- art/ draws the robots, the parts and the scenery in SVG.
- views/ has the pieces of the page, each with its styles. session.stet has what they share.
- address.stet picks the case, saving.stet stores the moves in the form that rules/save.stet gives, and casebook.stet replays them to get the game.
- layouts/ has the tests of the layouts. The page tests share a player's steps in player.tests, and saves to begin from in saves.tests.

A case is generated from its number, so a change to the generator, the hints or the flaw that a verdict cites changes the cases that people have saved. cases.tests is there to notice that.

Of Stet's parts, it uses the look, icons, dialog, toasts, tooltips, shortcuts, and extra/sortable's `dragging`. It leaves these:

- extra/tree_view draws an indented outline, where this needs a picture with a shelf for each generation.
- extra/sortable's lists put rows in order, where a drop here picks a builder.
- extra/data_table could list the findings, but they're easier to compare on tags beside the robots, so there's no table.
- extra/zoomable isn't needed, since the tree fits a phone's width, and it would compete for drags.
- extra/undo keeps a whole copy for each step, and puts it back as it was. Here the game is replayed from its moves at every press, so that would copy all the notes for each move, and a copy would bring back the notes on a hatch that has since been opened.
- notices could draw the storage slot's own warning, but that would lie apart from the toasts, and the two could overlap. So the warning is a toast.
