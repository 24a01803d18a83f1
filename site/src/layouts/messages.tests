// A message that comes or goes neither covers a button nor moves one.
import json
import test_tabs { BoundingBox, BrowserTab, css, open_tab, wait }
import ../player { choose, has_cable, inspect, link, suspect, tag }
import ../saves {
  moves_to_fullest_notes, moves_to_fullest_workbench, open_with_save, save_of,
  save_with_long_advice,
}
import ./windows { encloses, roomy_windows, window }

with test_tabs

const wrong_shelf = "Gus has 3 flaws, so its builder has 2. Try the shelf just above it."

const save_with_damaged_case = `{"moves":[[2,["dance"]]]}`

// To the top of the page, to its middle and to its end.
const scrolls = [-2000.0, 300.0, 2000.0]

fn carry(tab: BrowserTab, name: Str, other: Str) {
  tab.scroll_by(css("aside"), 0.0, tab.bounding_box(name).y - 150.0)
  tab.finger_down(name, 24.0, 40.0)
  wait(1s)
  tab.finger_move(other, 24.0, 40.0)
  tab.finger_up()
}

fn hatches_and_builders(tab: BrowserTab) -> List<BoundingBox> {
  tab.bounding_boxes(css(".compartment, .choices button"))
}

test "on a laptop, Hint can be clicked straight after a drop on the wrong shelf" {
  tab = open_tab("/")
  tab.resize(1280, 620)
  tab.drag("Gus", "Dot")
  expect tab.is_visible(wrong_shelf)
  tab.point_at("Hint", 26.0, 21.0)  // This fails if something else is there.
  tab.click("Hint")
  expect tab.is_visible("Try Lug’s head.")
}

test "on a phone, Hint can be tapped while a message is showing" {
  set_time_limit(120s)
  (drop, message) = each<((Str, Str)?, Str)>(
    (("Gus", "Jinx"), wrong_shelf),
    (("Dot", "Lug"), "No robot built Dot. That was the inventor."),
    (none, "Your changes couldn't be saved on this device."),
  )
  tab = open_tab("/")
  tab.resize(360, 700)
  if drop is some((name, other)) {
    carry(tab, name, other)
  } else {
    tab.set_storage_full(true)
    inspect(tab, "Gus", "head")
  }

  expect tab.has_text(css("body"), message)
  tab.point_at("Hint", 24.0, 21.0)
  tab.tap("Hint")
  expect tab.texts(css(".advice b"))[0].starts_with("Try ")
}

test "in any roomy window, every message is in sight, and covers nothing of the workbench" {
  set_time_limit(240s)
  tab = open_with_save(
    each(
      `{}`,
      save_with_damaged_case,
      save_of(moves_to_fullest_workbench()),
      save_with_long_advice(),
    )
  )
  tab.set_storage_full(true)
  tab.click("Hint")
  for _ in 0..3 { tab.drag(css("#robot-8"), css("#robot-0")) }
  for (width, height) in roomy_windows {
    tab.resize(width, height)
    for distance in scrolls {
      tab.scroll_by(css(".meter"), 0.0, distance)
      messages = tab.bounding_boxes(css(".toast, [role=alert]:not(.save-notice, .toast *)"))
      covered = tab.bounding_boxes(css("aside"))
      expect messages.size == 4
      for at, message in messages {
        expect encloses(window(width, height), message)
        expect not (covered + messages[..at]).any(other => other.overlaps(message))
      }
    }
  }
}

test "on a phone, the storage warning makes way for a question, and can be dismissed" {
  tab = open_tab("/")
  tab.resize(360, 700)
  tab.set_storage_full(true)
  tab.click("Hint")
  tab.click("Give up")
  warning = tab.bounding_box(css(".toast"))
  expect encloses(window(360, 700), warning)
    and not warning.overlaps(tab.bounding_box(css("dialog")))
  tab.click("Keep going")
  expect not tab.bounding_box(css(".toast")).overlaps(tab.bounding_box(css("aside")))
  tab.click("Dismiss")
  tab.click(css(".is-hinted"))
  expect tab.is_visible("1 spent, par 19") and tab.count(css(".toast")) == 0
}

test "on a phone, a link that clears a stripe leaves the next builder under the finger" {
  tab = open_tab("/")
  tab.resize(360, 700)
  for name in ["Lug", "Gus"] { inspect(tab, name, "chest") }
  link(tab, "Gus", "Lug")
  before = hatches_and_builders(tab)
  tab.tap("Built by Mabel")
  expect hatches_and_builders(tab) == before
  tab.tap("Built by Ada")
  expect has_cable(tab, "Ada", "Gus") and tag(tab, "Gus")[2] == "belly?"
  expect tab.is_visible("2 spent, par 19")
}

test "on a phone, a link that clears a hint moves no hatch or builder" {
  tab = open_tab("/")
  tab.resize(360, 700)
  tab.tap("Hint")
  choose(tab, "Gus")
  before = hatches_and_builders(tab)
  expect tab.is_visible("Try Lug’s head.")
  tab.tap("Built by Mabel")
  expect not tab.is_visible("Try Lug’s head.") and hatches_and_builders(tab) == before
}

test "in any roomy window, no “Built by” button moves its row or the hatches, whatever comes or goes" {
  set_time_limit(240s)
  (width, height) = each(roomy_windows)
  tab = open_tab("/")
  tab.resize(width, height)

  // The first has a stripe, a long hint and a damaged case, whose copy won't find room at first.
  // The second has a dotted cable, ten wrong notes and a notice in the masthead.
  saves = [
    json.fill(`{"moves":[[1,?],[2,["dance"]]]}`, moves_to_fullest_workbench()),
    json.fill(`{"moves":[[1,?]],"unread":[1]}`, moves_to_fullest_notes()),
  ]
  for distance in [-2000.0, 2000.0] {
    for save in saves {
      tab.store(:local, "casebook.unread", none)
      tab.store(:local, "casebook", save)
      choose(tab, "Ivy")
      tab.scroll_by(css(".meter"), 0.0, distance)
      before = hatches_and_builders(tab)
      for is_penciled in [false, true] {
        tab.set_storage_full(not is_penciled)
        for name in ["Fizz", "Gus", "Clank", "Jinx"] {
          tab.click(suspect(name))

          // A page scrolls by whole pixels, so at its end it can be out by a fraction of one.
          for at, box in hatches_and_builders(tab) {
            expect encloses(before[at], box) and encloses(box, before[at])
          }
        }

        expect tab.count(css(".refusal")) == Int(is_penciled)
        tab.press("p")
      }
    }
  }
}
