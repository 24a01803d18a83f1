import json
import test_tabs { BoundingBox, BrowserTab, css, open_tab, wait }
import ./player { choose, give_up, guess, has_cable, inspect, link, start_over, suspect, tag }
import ./rules/game { Game, Move }
import ./rules/notebook { Spot }
import ./saves {
  every_note, moves_to_fullest_notes, moves_to_fullest_workbench, open_after, open_with_save,
  save_of, save_with_long_advice,
}

with test_tabs

test "fourteen different robots stand on five shelves" {
  tab = open_tab("/")
  expect Set.of(tab.texts(css(".robot .name"))).size == 14
  expect tab.texts(css(".shelf b")) == ["1 flaw", "2 flaws", "3 flaws", "4 flaws", "5 flaws"]
}

test "the rules can be read and put away" {
  tab = open_tab("/")
  tab.click("How to play")
  expect tab.is_visible("A workshop was left alone")
  expect tab.has_text(css(".help"), "Notes are free, and are never evidence.")
  tab.click("Got it")
  expect not tab.is_visible("A workshop was left alone")
}

test "the workshop and the theater both fit a small phone" {
  set_time_limit(120s)
  tab = open_tab("/")
  tab.resize(360, 700)
  expect not tab.overflows_horizontally(css("html"))
  door = tab.bounding_box("Open Lug’s belly")
  expect door.y + door.height <= 700.0
  give_up(tab)
  expect not tab.overflows_horizontally(css("html"))
}

test "on a phone, the stage is in view when the history starts and when a scene is picked" {
  set_time_limit(120s)
  tab = open_tab("/")
  tab.resize(360, 700)
  choose(tab, "Hob")
  give_up(tab)
  expect tab.bounding_box(css(".stage")).y > -1.0
  tab.click("Hob, the first with a cookie for a chip")
  expect tab.bounding_box(css(".stage")).y > -1.0
}

test "poking at the workshop or the theater never breaks the page" {
  set_time_limit(240s)
  tab = open_tab("/")
  if each(false, true) { give_up(tab) }
  tab.run_random_steps(40)
}

test "on a phone that's held sideways, the workbench doesn't hide the robot that a hint picks" {
  tab = open_tab("/")
  tab.resize(667, 375)
  tab.click("Hint")
  robot = tab.bounding_box(css(".robot[aria-pressed=true]"))
  expect not robot.overlaps(tab.bounding_box(css("aside")))
}

test "on a phone that's held sideways, the history starts with the actors' heads in view" {
  tab = open_tab("/")
  tab.resize(667, 375)
  give_up(tab)
  expect tab.bounding_box(css(".stage")).y > -1.0
}

test "on a tablet, the inspections left can be seen from the bottom shelf" {
  tab = open_tab("/")
  tab.resize(1024, 768)
  choose(tab, "Hob")
  expect tab.bounding_box(css(".meter")).y > -1.0
}

// Phones and tablets either way up, and a laptop at its own size and zoomed to 200% and 400%.
const windows = [
  (320, 568), (568, 320), (375, 667), (667, 375), (844, 390), (768, 1024), (1024, 768), (1280, 800),
  (640, 400), (320, 256),
]

fn is_inside(box: BoundingBox, height: Int) -> Bool {
  box.y > -1.0 and box.y + box.height < F64(height) + 1.0
}

test "in any window, the chosen robot, its tag and the meter are all in sight" {
  set_time_limit(240s)
  (width, height) = each(windows)
  tab = open_tab("/")
  tab.resize(width, height)
  expect not tab.overflows_horizontally(css("html"))
  for name in ["Hob", "Dot", "Ivy", "the hint's"] {
    if name == "the hint's" { tab.click("Hint") } else { choose(tab, name) }
    covers = tab.bounding_boxes(css(".meter, aside"))
    for box in tab.bounding_boxes(css(".robot[aria-pressed=true], [aria-pressed=true] .tag")) {
      expect is_inside(box, height) and not covers.any(cover => cover.overlaps(box))
    }

    expect is_inside(tab.bounding_box(css(".meter")), height)
    expect not tab.overflows_horizontally(css("aside"))
  }
}

test "in any window, the whole stage is in sight at the start and when a scene is picked" {
  set_time_limit(240s)
  (width, height) = each(windows)
  tab = open_tab("/")
  tab.resize(width, height)
  choose(tab, "Hob")
  give_up(tab)
  expect is_inside(tab.bounding_box(css(".stage")), height)
  tab.click("Hob, the first with a cookie for a chip")
  expect is_inside(tab.bounding_box(css(".stage")), height)
  expect not tab.overflows_horizontally(css("html"))
}

fn open_with_hob_striped(width: Int, height: Int) -> BrowserTab {
  tab = open_tab("/")
  tab.resize(width, height)
  inspect(tab, "Ivy", "chest")
  for hatch in ["head", "chest", "belly"] { inspect(tab, "Hob", hatch) }
  link(tab, "Hob", "Ivy")
  expect tab.name_of(css(".is-refuted")) == "Ivy built Hob"
  tab
}

fn encloses(outer: BoundingBox, inner: BoundingBox) -> Bool {
  inner.x > outer.x - 1.0
    and inner.y > outer.y - 1.0
    and inner.x + inner.width < outer.x + outer.width + 1.0
    and inner.y + inner.height < outer.y + outer.height + 1.0
}

fn expect_whole_game_in_sight(tab: BrowserTab, width: Int, height: Int) {
  window = BoundingBox { x: 0.0, y: 0.0, width: F64(width), height: F64(height) }
  pieces = tab.bounding_boxes(css(".robot :is(.portrait, .name, .tag), .meter, .desk button"))
  covers = tab.bounding_boxes(css(".note, .clues, .unread, .bench, .advice"))
  expect pieces.size == 14 * 3 + 1 + 4
  expect tab.bounding_box(css("main")).y == 0.0  // The page hasn't scrolled.
  for box in pieces + covers { expect encloses(window, box) }
  for box in pieces { expect not covers.any(cover => cover.overlaps(box)) }
  for button in [".present", ".undo", ".pencil"] {
    expect encloses(tab.bounding_box(css("aside")), tab.bounding_box(css(button)))
  }
}

test "on a common laptop, a striped cable pushes nothing out of sight" {
  set_time_limit(120s)
  (width, height) = each((1280, 620), (1366, 650))
  expect_whole_game_in_sight(open_with_hob_striped(width, height), width, height)
}

const laptop_windows = [
  (1280, 620), (1366, 650), (1280, 699), (1536, 730), (1280, 759), (1280, 760), (1920, 800),
  (2560, 620), (1280, 1400), (2560, 1300),
]

test "in any window of at least 1280 by 620, the whole game is in sight, whatever it has to say" {
  set_time_limit(240s)
  (save, words) = each(
    (save_of(moves_to_fullest_workbench()), "Only Gus can have built Ivy."),
    (save_with_long_advice(), "lacks two of"),
    (
      `{"latest":999999,"moves":[[999999,["give_up"]]],"practices":[[999999,[0]]]}`,
      "couldn’t be read",
    ),
    (save_of([:ask_for_hint], number: 12), "Try "),
    ("\{oops", "couldn’t be read"),
  )
  tab = open_with_save(save)
  expect tab.has_text(css("main"), words)
  for (width, height) in laptop_windows {
    tab.resize(width, height)
    expect_whole_game_in_sight(tab, width, height)

    // There's room for the advice's heading and two more lines.
    if tab.count(css(".advice p")) == 3 { expect tab.bounding_box(css(".advice")).height >= 72.0 }
  }
}

test "with a note on every flaw, the whole game is in sight, and no note spills out of its tag" {
  set_time_limit(240s)
  tab = open_after([Move.inspect(Spot { robot: 6, hatch: :chest }), Move.link(6, 2)] + every_note())
  tab.click("Pencil")
  for (width, height) in [(1280, 620), (2560, 1300), (360, 700)] {
    tab.resize(width, height)
    if width >= 1280 { expect_whole_game_in_sight(tab, width, height) }
    tags = tab.bounding_boxes(css(".tag"))
    notes = tab.bounding_boxes(css(".tag .sketch .part-icon"))
    expect notes.size == 14 * 15 - 5
    for box in notes {
      expect box.width >= 12.0 and tags.any(tag => encloses(tag, box))
    }
  }
}

test "in any window of at least 1280 by 620, what the notes have to say pushes nothing out of sight" {
  set_time_limit(240s)
  tab = open_after(moves_to_fullest_notes())
  choose(tab, "Ivy")
  expect tab.has_text(css(".advice"), "10 notes were wrong.")
  expect tab.count(css(".doubt, .choices .cross")) == 2
  for (width, height) in laptop_windows {
    tab.resize(width, height)
    tab.press("p")
    expect_whole_game_in_sight(tab, width, height)
    expect tab.bounding_box(css(".advice")).height >= 72.0
  }
}

test "on a small phone, the pencil works by finger, and a dotted cable moves no button" {
  set_time_limit(120s)
  tab = open_after([:inspect(Spot { robot: 6, hatch: :chest }), :link(8, 6)])
  tab.resize(360, 700)
  for target in [css("#robot-8"), css(".pencil"), guess("spoon")] { tab.tap(target) }
  buttons = tab.bounding_boxes(css(".guess, .pencil, .choices button"))
  expect buttons.size == 15 + 1 + 4
  for box in buttons {
    expect box.width >= 32.0 and box.height >= 32.0 and is_inside(box, 700)
  }

  tab.tap(guess("spoon"))
  expect tab.name_of(css(".is-doubted")) == "Gus built Ivy"
  expect tab.bounding_boxes(css(".guess, .pencil, .choices button")) == buttons
  tab.tap(suspect("Gus"))
  expect tab.texts(css(".robot:has(.cross) .name")) == ["Gus"] and tab.count(css(".cable")) == 3
  expect tab.is_visible("24 inspections left") and not tab.overflows_horizontally(css("html"))
}

test "on a small phone, Undo works by finger, stays under it, and brings its robot into sight" {
  set_time_limit(120s)
  tab = open_after([
    :link(6, 2), :note(:has(0, :egg)), :note(:has(8, :sock)), :note(:lacks(13, :sock)),
    :link(13, 8), :link(13, 9), :ask_for_hint,
  ])
  tab.resize(360, 700)
  button = tab.bounding_box("Undo")
  expect button.width >= 44.0 and button.height >= 42.0 and is_inside(button, 700)
  for name in ["Hob", "Hob", "Hob", "Ivy", "Dot", "Gus"] {
    tab.tap("Undo")
    expect tab.texts(css(".bench h2")) == [name] and encloses(button, tab.bounding_box("Undo"))
    robot = tab.bounding_box(css(".robot[aria-pressed=true]"))
    expect is_inside(robot, 700) and not robot.overlaps(tab.bounding_box(css("aside")))
  }

  expect tab.is_disabled("Undo") and tab.count(css(".cable")) == 3
  expect tab.count(css(".sketch")) == 0 and not tab.overflows_horizontally(css("html"))
}

test "the workbench names each open hatch, on a laptop and on a phone" {
  set_time_limit(120s)
  (width, height) = each((1280, 620), (1366, 650), (360, 700))
  tab = open_with_hob_striped(width, height)
  expect tab.texts(css(".hatch-name")) == ["head", "chest", "belly"]
  for box in tab.bounding_boxes(css(".hatch-name")) { expect is_inside(box, height) }
}

test "in any window, an open hatch's name is in sight beside its parts, and covers none of them" {
  set_time_limit(240s)
  tab = open_with_hob_striped(1280, 800)
  for (width, height) in windows[..] + laptop_windows[..] {
    tab.resize(width, height)
    names = tab.bounding_boxes(css(".hatch-name"))
    parts = tab.bounding_boxes(css(".compartment li"))
    expect names.size == 3
    for at, compartment in tab.bounding_boxes(css(".compartment")) {
      for box in [names[at]] + parts[at * 5..at * 5 + 5] { expect encloses(compartment, box) }
      expect not parts.any(part => part.overlaps(names[at]))
    }

    for at in 1..=3 {
      expect not tab.overflows_horizontally(css(".compartment:nth-child({at}) .hatch-name"))
    }
  }
}

test "in any window, the masthead has room for a closed practice of a long-numbered case" {
  set_time_limit(120s)
  tab = open_with_save(save_of([:give_up], number: 999_998))
  start_over(tab)
  give_up(tab)
  expect tab.texts(css("nav :is(b, .practice)")) == ["Case 999998", "Practice"]
  for (width, height) in windows {
    tab.resize(width, height)
    expect not tab.overflows_horizontally(css("header"))
  }
}

const wrong_shelf = "Gus has 3 flaws, so its builder has 2. Try the shelf just above it."

test "on a laptop, Hint can be clicked straight after a drop on the wrong shelf" {
  tab = open_tab("/")
  tab.resize(1280, 620)
  tab.drag("Gus", "Dot")
  expect tab.is_visible(wrong_shelf)
  tab.point_at("Hint", 26.0, 21.0)  // This fails if something else is there.
  tab.click("Hint")
  expect tab.is_visible("Try Lug’s head.")
}

fn carry(tab: BrowserTab, name: Str, other: Str) {
  tab.scroll_by(css("aside"), 0.0, tab.bounding_box(name).y - 150.0)
  tab.finger_down(name, 24.0, 40.0)
  wait(1s)
  tab.finger_move(other, 24.0, 40.0)
  tab.finger_up()
}

test "on a phone, Hint can be tapped while a message is showing" {
  set_time_limit(120s)
  (drop, message) = each<((Str, Str)?, Str)>(
    (("Gus", "Jinx"), wrong_shelf),
    (("Dot", "Lug"), "No robot built Dot. That was the inventor."),
    (none, "Your changes couldn't be saved on this device."),
  )
  tab = open_tab("/")
  tab.resize(360, 700)
  if drop is some((name, other)) {
    carry(tab, name, other)
  } else {
    tab.set_storage_full(true)
    inspect(tab, "Gus", "head")
  }

  expect tab.has_text(css("body"), message)
  tab.point_at("Hint", 24.0, 21.0)
  tab.tap("Hint")
  expect tab.texts(css(".advice b"))[0].starts_with("Try ")
}

// Each layout at its narrowest and its widest, and in windows that are taller than the page.
const roomy_windows = [
  (360, 700), (719, 700), (360, 1600), (720, 700), (1179, 700), (768, 1400), (1180, 700),
  (1280, 620), (2560, 620), (2560, 1300),
]

// To the top of the page, to its middle and to its end.
const scrolls = [-2000.0, 300.0, 2000.0]

const save_with_damaged_case = `{"moves":[[2,["dance"]]]}`

test "in any roomy window, every message is in sight, and covers nothing of the workbench" {
  set_time_limit(240s)
  tab = open_with_save(
    each(
      `{}`,
      save_with_damaged_case,
      save_of(moves_to_fullest_workbench()),
      save_with_long_advice(),
    )
  )
  tab.set_storage_full(true)
  tab.click("Hint")
  for _ in 0..3 { tab.drag(css("#robot-8"), css("#robot-0")) }
  for (width, height) in roomy_windows {
    tab.resize(width, height)
    window = BoundingBox { x: 0.0, y: 0.0, width: F64(width), height: F64(height) }
    for distance in scrolls {
      tab.scroll_by(css(".meter"), 0.0, distance)
      messages = tab.bounding_boxes(css(".toast, [role=alert]:not(.unread, .toast *)"))
      covered = tab.bounding_boxes(css("aside"))
      expect messages.size == 4
      for at, message in messages {
        expect encloses(window, message)
        expect not (covered + messages[..at]).any(other => other.overlaps(message))
      }
    }
  }
}

test "on a phone, the storage warning makes way for a question, and can be dismissed" {
  tab = open_tab("/")
  tab.resize(360, 700)
  tab.set_storage_full(true)
  tab.click("Hint")
  tab.click("Give up")
  warning = tab.bounding_box(css(".toast"))
  expect is_inside(warning, 700) and not warning.overlaps(tab.bounding_box(css("dialog")))
  tab.click("Keep going")
  expect not tab.bounding_box(css(".toast")).overlaps(tab.bounding_box(css("aside")))
  tab.click("Dismiss")
  tab.click(css(".is-hinted"))
  expect tab.is_visible("1 spent, par 19") and tab.count(css(".toast")) == 0
}

fn hatches_and_builders(tab: BrowserTab) -> List<BoundingBox> {
  tab.bounding_boxes(css(".compartment, .choices button"))
}

test "on a phone, a link that clears a stripe leaves the next builder under the finger" {
  tab = open_tab("/")
  tab.resize(360, 700)
  for name in ["Lug", "Gus"] { inspect(tab, name, "chest") }
  link(tab, "Gus", "Lug")
  before = hatches_and_builders(tab)
  tab.tap("Built by Mabel")
  expect hatches_and_builders(tab) == before
  tab.tap("Built by Ada")
  expect has_cable(tab, "Ada", "Gus") and tag(tab, "Gus")[2] == "belly?"
  expect tab.is_visible("2 spent, par 19")
}

test "on a phone, a link that clears a hint moves no hatch or builder" {
  tab = open_tab("/")
  tab.resize(360, 700)
  tab.tap("Hint")
  choose(tab, "Gus")
  before = hatches_and_builders(tab)
  expect tab.is_visible("Try Lug’s head.")
  tab.tap("Built by Mabel")
  expect not tab.is_visible("Try Lug’s head.") and hatches_and_builders(tab) == before
}

test "in any roomy window, no “Built by” button moves its row or the hatches, whatever comes or goes" {
  set_time_limit(240s)
  (width, height) = each(roomy_windows)
  tab = open_tab("/")
  tab.resize(width, height)

  // The first has a stripe, a long hint and a damaged case, whose copy won't find room at first.
  // The second has a dotted cable, ten wrong notes and a notice in the masthead.
  saves = [
    json.fill(`{"moves":[[1,?],[2,["dance"]]]}`, moves_to_fullest_workbench()),
    json.fill(`{"moves":[[1,?]],"unread":[1]}`, moves_to_fullest_notes()),
  ]
  for distance in [-2000.0, 2000.0] {
    for save in saves {
      tab.store(:local, "casebook.unread", none)
      tab.store(:local, "casebook", save)
      choose(tab, "Ivy")
      tab.scroll_by(css(".meter"), 0.0, distance)
      before = hatches_and_builders(tab)
      for is_penciled in [false, true] {
        tab.set_storage_full(not is_penciled)
        for name in ["Fizz", "Gus", "Clank", "Jinx"] {
          tab.click(suspect(name))

          // A page scrolls by whole pixels, so at its end it can be out by a fraction of one.
          for at, box in hatches_and_builders(tab) {
            expect encloses(before[at], box) and encloses(box, before[at])
          }
        }

        expect tab.count(css(".refusal")) == Int(is_penciled)
        tab.press("p")
      }
    }
  }
}
