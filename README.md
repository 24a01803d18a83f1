# Copies of Copies

A workshop was left alone, and now it holds fourteen robots of declining quality. Work out who built whom from the flaws that they inherited, and then watch the sorry history acted out.

- **Inspect.** Pick a robot and open its head, chest or belly. Each hatch costs one of a limited number of inspections. A robot's shelf tells you how many flaws it has.
- **Link.** Drag each robot onto its builder, one shelf up, or use the "Built by" buttons. With a finger, hold the robot first. A cable turns striped if you've seen a flaw in the builder and a sound part in its copy.
- **Present the tree.** You have three tries. There's a star each for being right first time, staying within par, and taking no hints.

Par is what following the hints would spend, or 18 if that's more, and you get six inspections beyond it. Cases are numbered, so `?case=12` is the same puzzle for everyone, and the browser keeps your moves in each.

It's written in Stet, whose pages are experimental. It has only been tried in Chromium.

    stet run --watch    # serves the page, and needs Node 22.15 or later
    stet test           # runs the tests
    stet prove          # proves the claims
    stet release        # writes the site to site/dist

## The rules that it keeps

The proofs are about the code in site/src/rules, and about calls that return. That none of them panics or runs forever is only tested.

**A robot's flaws are exactly its builder's, plus one that appears nowhere earlier.** This is proved of every family, and so is that a case has fourteen robots. That the generator offers an unused flaw is checked on every call. The first robot was built by the inventor, and has one flaw.

**A wrong tree is answered with a specific flaw that contradicts it.** It's proved that a finished tree is accepted exactly when it's the true one. Any other is answered with one of its links, and a flaw that the supposed builder has and its copy lacks, and both of those hatches are then open. A link that doesn't go up exactly one shelf can't be made. It's only tested that a wrong tree costs a try, unless the contradiction had already been seen.

**The hint picks an inspection using only what the player has already seen.** It's proved that the hint depends only on the player's notebook, tree and inspections left, and that it picks a hatch that's shut. The notebook holds just the shelves and what was behind the open hatches, and it's proved that a hatch shows nothing about the rest of the family. When there's nothing more to open, the hint names a link, which is proved to be a true one. It's only tested that its inspections are useful, that following it solves a case within par, and that its explanations are worded rightly.

Also proved:

- The notebook is never wrong, and a true link is never found to contradict it.
- An inspection opens one hatch, is spent only if that hatch was shut, and never exceeds the allowance.
- The game gives out its history only once the case is closed, and no move changes a closed case.

All that's on the screen is only tested: the figures, tags, cables, stars and scenes, and also dragging, the keys, saving and the phone's layout. The animations were only checked by eye.

## The code

In site/src:

- rules/ is the game, with no vars or views. Start at game.stet.
- story/ has the cast, their lines and the wording of the hints.
- art/ draws the robots, the parts and the scenery in SVG.
- views/ has the pieces of the page, each with its styles.
- casebook.stet saves the moves, and session.stet replays them to get the game. A case is generated from its number, so a change to the generator or the hints changes the cases that people have saved.

Of Stet's parts, it uses the look, icons, dialog, toasts, tooltips, shortcuts, and extra/sortable's `dragging`. It leaves these:

- extra/tree_view draws an indented outline, where this needs a picture with a shelf for each generation.
- extra/sortable's lists put rows in order, where a drop here picks a builder.
- extra/data_table could list the findings, but they're easier to compare on tags beside the robots, so there's no table.
- extra/zoomable isn't needed, since the tree fits a phone's width, and it would compete for drags.
- extra/undo has nothing to do, since an inspection can't be unseen and any link can be changed directly.
