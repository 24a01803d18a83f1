# Copies of Copies

A workshop was left alone, and now it holds fourteen robots of declining quality. Work out who built whom from the flaws that they inherited, and then watch the sorry history acted out.

- **Inspect.** Pick a robot and open its head, chest or belly. Each hatch costs one of a limited number of inspections. A robot's shelf tells you how many flaws it has.
- **Link.** Drag each robot onto its builder, one shelf up, or use the "Built by" buttons. With a finger, hold the robot first. A cable turns striped if you've seen a flaw in the builder and a sound part in its copy.
- **Pencil.** The "Pencil" button, or P, turns it on and off. While it's on, nothing spends an inspection. You note which flaws you think a robot has or lacks, and cross out suspects. Notes are free, and are never evidence.
- **Undo.** The "Undo" button, or U, takes back the last change to a cable or a note, and then the one before. There's no redo.
- **Present the tree.** You have three tries. There's a star each for being right first time, staying within par, and taking no hints.
- **Marking.** Once a case closes, "How did I do?" marks the cables and the remaining notes of the attempt that was just played.
- **Practice.** A case's stars are settled when it first closes, whether it's solved, lost or given up. "Start over" then begins practice, by the same rules and as often as you like. The stars that are shown are always the first attempt's. In a save from before there was practice, each case's moves are its first attempt.

Par is what following the hints would spend, or 18 if that's more, and you get six inspections beyond it. Cases are numbered, so `?case=12` is the same puzzle for everyone, and the browser keeps your moves in each.

The pencil's rules are these:

- It's off whenever a case is opened or started over, and each tab has its own. While it's on, the keys 1, 2 and 3 do nothing, and B and dragging link as usual.
- Each shut hatch offers its five flaws, and a press goes from blank to "has", to "lacks", to blank. These notes show on the workbench, on the robot's tag and when that flaw is traced. They don't count as flaws found, so a flaw that has only been noted can't be traced.
- Opening a hatch, by inspection or verdict, rubs out its notes. The page names the wrong ones, until the next move that would clear a hint. Undo doesn't bring them back.
- A "Built by" button crosses a suspect out, or restores it. Crossing out the current builder removes the cable. The last suspect can't be crossed out, and isn't linked for you. B skips crossed-out suspects, and linking to one any other way rubs out its cross.
- A cable that isn't striped is dotted if its builder has a flaw that its copy lacks, going by findings and notes together. It's presented and judged like any other.
- A note leaves a hint on the screen, unless it takes a cable out.
- A note is saved as a move. So it belongs to its attempt, is shared between tabs, and can't change once the case closes.

Undo's rules are these:

- It takes back one move at a time, and the whole of it, such as a cross and the cable that it took out. A press that changed no cable and no note doesn't count.
- **It never takes back an inspection, a hint, a verdict or giving up,** since what's spent stays spent and what's seen stays seen. It passes over those to the cable or note before them, and does nothing once the case has closed.
- It also passes over the notes on a hatch that has been opened since, as an open hatch has no notes.
- It puts the robot concerned on the workbench, and leaves the pencil as it is. With nothing to take back, the button is dimmed, and U does nothing. Holding U down takes back just one move.
- It leaves a hint on the screen, unless it changes a cable. It doesn't bring back a hint that the move had cleared.
- It's saved as a move. So it belongs to its attempt, works after a reload and from another tab, and reaches the moves in a save from before there was Undo. An Undo that's waiting for room to be saved, as below, goes after any move that another tab saves meanwhile, and so takes that one back instead.

If a saved move or note can't be read, only its case starts afresh, and the page says so whenever that case is opened, until a move is made in it. A case's stars are read from its first attempt's moves. So a bad move in practice costs only that practice, and a bad move in a first attempt brings a new first attempt. If the save as a whole can't be read, every case starts afresh, and the page says that until the next move, though a tab that had already read it carries on. Either way, the old text is copied to the key "casebook.unread" before it's saved over. With no room for that copy, nothing is saved over. That key holds only the latest damaged text.

While there's no room for a move or for that copy, play goes on unsaved, and the page says so. **When a tab saves a move, it saves every move that was waiting there,** after whatever other tabs have saved, and the warning goes. Until then, it shows its waiting moves on top of theirs, and a reload loses them.

A browser that's killed can lose the last minute of moves, and if two tabs save within a few milliseconds, one move can be lost. That goes for the move that closed a case too.

In any window of at least 1280 by 620, all fourteen robots with their names and tags, the meter, Pencil, Undo, Hint and Present are in sight without scrolling, however many notes there are. Long advice scrolls by itself. At every size, an open hatch on the workbench keeps its name.

In any window of at least 360 by 700 or 1280 by 620, the message for a drop on the wrong shelf and the warning about unsaved moves are in sight, and cover nothing on the workbench or under it. They lie over the wall, and can be dismissed. A warning that's been dismissed stays away until its moves have been saved and others have to wait.

In any window of at least 360 by 700, pressing a "Built by" button leaves that row and the hatches where they were, whatever message or hint comes or goes. On a phone, hints and the messages about a cable are above the hatches for that reason.

With forced colors, in a light theme or a dark one, a "lacks" note has its stroke wherever it's drawn, and the text on the chosen robot and on a pressed button is readable.

It's written in Stet, whose pages are experimental. It has only been tried in Chromium.

    stet run --watch    # serves the page, and needs Node 22.15 or later
    stet test           # runs the tests
    stet prove          # proves the claims
    stet release        # writes the site to site/dist

## The rules that it keeps

The proofs are about the game's rules, in site/src/rules. It's proved that making a case and replaying its moves never crash or hang, whatever moves a save holds. The other proofs say what's true of an answer, if one is given.

Every rule below also relies on two things that are only tested:

- **The page.** That's turning a press, a key or a drag into the right move in the right case, and all that's on the screen: figures, tags, notes, striped and dotted cables, stars, scenes, wording, the layout in over twenty sizes of window, and forced colors, which test/contrast.mjs emulates. It includes that B skips crosses, that no inspection is spent with the pencil on, and that giving up and starting over need a yes. The animations were only checked by eye.
- **Saving.** That's writing and reading the save, reloading, sharing it between tabs, saving the moves that waited for room, and keeping a copy of a damaged one. What's proved to stay, such as a spent inspection or a closed case, lasts past a reload only if its move was saved and can be read. With full storage, for example, a case that was given up comes back as a first attempt.

Below, *findings* are what the player has seen: each robot's shelf, and the parts behind the open hatches. A link is *contradicted* if a flaw has been seen in the builder, and a sound part in the same place in its copy.

**A robot's flaws are exactly its builder's, plus one that appears nowhere earlier.** This is proved of every family, and so is that a case has fourteen robots, with one to four on each of five shelves. The first robot was built by the inventor, and has one flaw.

**A wrong tree is answered with a specific flaw that contradicts it.** It's proved that:

- A finished tree is accepted exactly when it's the true one, and an unfinished one isn't judged.
- Any other is answered with one of its links, and a flaw that the supposed builder has and its copy lacks.
- If a contradiction had already been seen, that's the answer, and it costs nothing and opens nothing. Otherwise it costs one of the three tries, and opens those two hatches and no others. The case is lost exactly when no tries are left.

**The hint picks an inspection using only what the player has already seen.** It's proved that:

- The hatch that it picks, and its reason, depend on the findings alone. Anything else that it says depends only on those, the player's cables, the tries left, and whether any inspections are left. It costs the star for taking no hints, and nothing else.
- The findings start with just the shelves, and opening a hatch adds only what's behind it. The number of inspections comes from par, and so from the hidden family, but the hint only learns whether they've run out.
- A suggested hatch is shut, and there's an inspection left to open it.
- Each fact in a hint's reason is true. "May have built" means one shelf up, with no contradiction seen.
- A link that the hint names is a true one that the tree lacks, and every other robot on the builder's shelf is ruled out for a true reason.
- No reason against a suspect depends on that suspect's being ruled out. Each comes from a deduction that starts at the findings, and never strikes that suspect off for that robot. It may rely on another suspect's being ruled out.
- It says "Present your tree" only if the tree is right, and would be for any family that fits what's been seen.
- It asks for a guess only once there are no inspections left, it has no link to name, and no link is contradicted. Its promise that a wrong tree brings a fresh clue, with the case still open, is proved for a finished tree that's presented just as it stood at the hint.

It's only tested that a reason that can be read straight off the tags comes first, that its inspections are useful, and that following it solves a case for exactly par, or for less where par is 18. Its reasoning isn't complete, so it can ask for an inspection or a guess where a sharper player could work the link out.

**Notes are never evidence.** It's proved that:

- Whatever has been noted, a link, an inspection, a hint or a verdict has the same result and the same cost.
- Writing or rubbing out a note changes nothing but the notes, except that a cross on the current builder does just what unlinking would.

**While a case is open, notes give nothing away.** It's proved that:

- What a move does to the notes and cables, and which notes it calls wrong, depend only on the findings and on the player's own cables and notes. Undo depends on the player's earlier moves too, and on nothing hidden.
- Any flaw can be noted behind a shut hatch, true or not, and nothing behind an open one. Opening a hatch rubs out its notes and no others, and those that are found wrong are exactly those that it contradicts.
- A cable counts as dotted exactly when the findings and notes together are against it, and the findings alone aren't. The flaw that's named is one that shows this.

**No robot is ever linked to a suspect that's crossed out for it.** This is proved of every game, whatever moves a save holds. So is that any suspect but the last can be crossed out, that a cross never adds a cable, and that a link rubs out its own cross and no other note.

**Changing a cable or a note, and then pressing Undo, leaves every cable and note exactly as it was.** This is proved of every change that's made by linking, unlinking or the pencil. It isn't true of the notes that are rubbed out when a hatch opens: Undo doesn't bring those back, and takes back an earlier move instead. It's also proved that:

- Linking, unlinking or using the pencil counts as one move if it changed a cable or a note, and otherwise doesn't count. Each Undo takes back the latest such move, changes only that move's robot, and can't itself be undone.
- Going further back works the same way. If the cables and notes are as an earlier move left them, undoing it puts them back as they were before it, apart from notes on hatches that have been opened since.
- Undo shuts no hatch, gives back no inspection, try or star, and never closes or reopens a case. With nothing to take back, it does nothing.

Which moves Undo passes over once a hatch has opened is only tested.

**Undo changes no other case.** It's proved that every move, including Undo, is added to the attempt that's being played in its own case, and changes no other.

**The marking is true.** It's proved that there's one exactly when the case is closed, that it counts the right and the missing cables and the notes, and that it lists just the wrong cables and the wrong notes. Each wrong cable comes with the true builder, and a flaw that the supposed builder has and its copy lacks.

**Once a case has closed, nothing changes its stars.** It's proved that:

- In a first attempt, the stars are those that its moves earn. Once that has closed, no move and no starting over, in this case or another, changes them.
- Starting over begins an empty practice if the first attempt has closed, and otherwise does nothing. It changes no other case.

**An unreadable move in one case never changes another case.** Splitting a damaged save into its cases is only tested. From there, it's proved that:

- A case whose moves can all be read keeps them, and its practice.
- Any other starts afresh, and is flagged as unreadable. If only its practice was damaged, it keeps its first attempt, and stays in practice. Otherwise it gets a new first attempt.
- A move clears its own case's flag, and no other.

**While a case is open, the page shows nothing of its family but the shelves, par, the open hatches and what hints and verdicts have said.** This isn't proved. Instead, a game's family is a private field, and the compiler enforces these limits in package.stet on every view, including one that's added later:

- Only casebook.stet may generate a family, and it gives out just the game in play and the case's stars.
- Only the generator and the cast may use `random`, so a view can't repeat the generator's draws with it.
- A view may read that game, but can't try a move on a copy of it or of the save, such as giving up to see the history.

test/peeks.sh plants eight such peeks and expects each to be refused, and a test measures the order of the "Built by" buttons on the screen. These could still slip by:

- A leak in a module that the limits let through: casebook.stet, story/cast.stet, or family.stet, game.stet and save.stet in rules/. So could a change to the limits that none of the eight notices.
- Answers that are written into the code or the styles, or a copy of the generator with its own arithmetic for the random numbers.
- A view that remembers the history of a closed case and shows it during practice, or that makes a real move without being asked.
- A view that shows what can be worked out from the open hatches, which would be a free hint.

**A case's number always gives the same puzzle,** which saves and shared links rely on. This is only tested, against recorded values: the family and names of all 999,999 cases, the par and some verdicts of 200, the hatches and links that the hints name in 200, and one save.

Also proved:

- Each move does just what rules/rulebook.stet says, and a list of moves is played in order, with none left out.
- A case starts with three tries, no notes, every hatch shut, and only the second shelf linked.
- An inspection opens one hatch, is spent only if that hatch was shut, and never exceeds the allowance. No more hatches are open than inspections and lost tries have paid for.
- A link is allowed exactly when it goes up one shelf. Making or removing one changes that robot's cable alone, and no other move changes the tree, except Undo and a cross on the current builder.
- The findings are never wrong. A cable counts as striped exactly when it's contradicted, which never happens to a true one.
- No move changes the family or par, shuts a hatch, or gives back an inspection, a try or a star. Each star is earned exactly when the case is solved on its terms.
- The game gives out the true history, and only once the case is closed. No move changes a closed case.

## The code

In site/src:

- rules/ is the game, with no vars or views. Start at game.stet. rulebook.stet says what each move has to do, and harmless.stet, undoing.stet, soundness.stet, sparing.stet and progress.stet hold only proofs. The notebook holds the findings, notes.stet is what has been written in pencil, and the trail is what Undo can take back.
- story/ has the cast, their lines and the wording of the hints.
- art/ draws the robots, the parts and the scenery in SVG.
- views/ has the pieces of the page, each with its styles.
- casebook.stet saves the moves, in the form that rules/save.stet gives, and replays them to get the game. session.stet has what the views share. A case is generated from its number, so a change to the generator, the hints or the flaw that a verdict cites changes the cases that people have saved. cases.tests is there to notice that.

Of Stet's parts, it uses the look, icons, dialog, toasts, tooltips, shortcuts, and extra/sortable's `dragging`. It leaves these:

- extra/tree_view draws an indented outline, where this needs a picture with a shelf for each generation.
- extra/sortable's lists put rows in order, where a drop here picks a builder.
- extra/data_table could list the findings, but they're easier to compare on tags beside the robots, so there's no table.
- extra/zoomable isn't needed, since the tree fits a phone's width, and it would compete for drags.
- extra/undo keeps a whole copy for each step, and puts it back as it was. Here the game is replayed from its moves at every press, so that would copy all the notes for each move, and a copy would bring back the notes on a hatch that has since been opened.
- notices could draw the storage slot's own warning, but that would lie apart from the toasts, and the two could overlap. So the warning is a toast.
