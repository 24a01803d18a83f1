// On a laptop, the whole game is in sight without scrolling.
import test_tabs { BrowserTab, css, open_tab }
import ../player { choose }
import ../rules/findings { Spot }
import ../rules/game { Move }
import ../saves {
  every_note, moves_to_fullest_notes, moves_to_fullest_workbench, open_after, open_with_save,
  save_of, save_with_long_advice,
}
import ./windows { encloses, laptop_windows, open_with_hob_striped, window }

with test_tabs

fn expect_whole_game_in_sight(tab: BrowserTab, width: Int, height: Int) {
  pieces = tab.bounding_boxes(css(".robot :is(.portrait, .name, .tag), .meter, .desk button"))
  covers = tab.bounding_boxes(css(".pinned-rules, .clues, .save-notice, .bench, .advice"))
  expect pieces.size == 14 * 3 + 1 + 4
  expect tab.bounding_box(css("main")).y == 0.0  // The page hasn't scrolled.
  for box in pieces + covers { expect encloses(window(width, height), box) }
  for box in pieces { expect not covers.any(cover => cover.overlaps(box)) }
  for button in [".present", ".undo", ".pencil"] {
    expect encloses(tab.bounding_box(css("aside")), tab.bounding_box(css(button)))
  }
}

test "on a common laptop, a striped cable pushes nothing out of sight" {
  set_time_limit(120s)
  (width, height) = each((1280, 620), (1366, 650))
  expect_whole_game_in_sight(open_with_hob_striped(width, height), width, height)
}

test "in any window of at least 1280 by 620, the whole game is in sight, whatever it has to say" {
  set_time_limit(240s)
  (save, words) = each(
    (save_of(moves_to_fullest_workbench()), "Only Gus can have built Ivy."),
    (save_with_long_advice(), "lacks two of"),
    (
      `{"latest":999999,"moves":[[999999,["give_up"]]],"practices":[[999999,[0]]]}`,
      "couldn’t be read",
    ),
    (save_of([:ask_for_hint], number: 12), "Try "),
    ("\{oops", "couldn’t be read"),
  )
  tab = open_with_save(save)
  expect tab.has_text(css("main"), words)
  for (width, height) in laptop_windows {
    tab.resize(width, height)
    expect_whole_game_in_sight(tab, width, height)

    // There's room for the advice's heading and two more lines.
    if tab.count(css(".advice p")) == 3 { expect tab.bounding_box(css(".advice")).height >= 72.0 }
  }
}

test "with a note on every flaw, the whole game is in sight, and no note spills out of its tag" {
  set_time_limit(240s)
  tab = open_after([Move.inspect(Spot { robot: 6, hatch: :chest }), Move.link(6, 2)] + every_note())
  tab.click("Pencil")
  for (width, height) in [(1280, 620), (2560, 1300), (360, 700)] {
    tab.resize(width, height)
    if width >= 1280 { expect_whole_game_in_sight(tab, width, height) }
    tags = tab.bounding_boxes(css(".tag"))
    notes = tab.bounding_boxes(css(".tag .sketch .part-icon"))
    expect notes.size == 14 * 15 - 5
    for box in notes {
      expect box.width >= 12.0 and tags.any(tag => encloses(tag, box))
    }
  }
}

test "in any window of at least 1280 by 620, what the notes have to say pushes nothing out of sight" {
  set_time_limit(240s)
  tab = open_after(moves_to_fullest_notes())
  choose(tab, "Ivy")
  expect tab.has_text(css(".advice"), "10 notes were wrong.")
  expect tab.count(css(".doubt, .choices .cross")) == 2
  for (width, height) in laptop_windows {
    tab.resize(width, height)
    tab.press("p")
    expect_whole_game_in_sight(tab, width, height)
    expect tab.bounding_box(css(".advice")).height >= 72.0
  }
}
