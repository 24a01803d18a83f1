// The game fits a phone, either way up, and works by finger.
import test_tabs { css, open_tab }
import ../player { choose, give_up, guess, suspect }
import ../rules/findings { Spot }
import ../saves { open_after }
import ./windows { encloses, window }

with test_tabs

test "the workshop and the theater both fit a small phone" {
  set_time_limit(120s)
  tab = open_tab("/")
  tab.resize(360, 700)
  expect not tab.overflows_horizontally(css("html"))
  door = tab.bounding_box("Open Lug’s belly")
  expect door.y + door.height <= 700.0
  give_up(tab)
  expect not tab.overflows_horizontally(css("html"))
}

test "on a phone, the stage is in view when the history starts and when a scene is picked" {
  set_time_limit(120s)
  tab = open_tab("/")
  tab.resize(360, 700)
  choose(tab, "Hob")
  give_up(tab)
  expect tab.bounding_box(css(".stage")).y > -1.0
  tab.click("Hob, the first with a cookie for a chip")
  expect tab.bounding_box(css(".stage")).y > -1.0
}

test "on a phone that's held sideways, the workbench doesn't hide the robot that a hint picks" {
  tab = open_tab("/")
  tab.resize(667, 375)
  tab.click("Hint")
  robot = tab.bounding_box(css(".robot[aria-pressed=true]"))
  expect not robot.overlaps(tab.bounding_box(css("aside")))
}

test "on a phone that's held sideways, the history starts with the actors' heads in view" {
  tab = open_tab("/")
  tab.resize(667, 375)
  give_up(tab)
  expect tab.bounding_box(css(".stage")).y > -1.0
}

test "on a small phone, the pencil works by finger, and a dotted cable moves no button" {
  set_time_limit(120s)
  tab = open_after([:inspect(Spot { robot: 6, hatch: :chest }), :link(8, 6)])
  tab.resize(360, 700)
  for target in [css("#robot-8"), css(".pencil"), guess("spoon")] { tab.tap(target) }
  buttons = tab.bounding_boxes(css(".guess, .pencil, .choices button"))
  expect buttons.size == 15 + 1 + 4
  for box in buttons {
    expect box.width >= 32.0 and box.height >= 32.0 and encloses(window(360, 700), box)
  }

  tab.tap(guess("spoon"))
  expect tab.name_of(css(".is-doubted")) == "Gus built Ivy"
  expect tab.bounding_boxes(css(".guess, .pencil, .choices button")) == buttons
  tab.tap(suspect("Gus"))
  expect tab.texts(css(".robot:has(.cross) .name")) == ["Gus"] and tab.count(css(".cable")) == 3
  expect tab.is_visible("24 inspections left") and not tab.overflows_horizontally(css("html"))
}

test "on a small phone, Undo works by finger, stays under it, and brings its robot into sight" {
  set_time_limit(120s)
  tab = open_after([
    :link(6, 2), :note(:has(0, :egg)), :note(:has(8, :sock)), :note(:lacks(13, :sock)),
    :link(13, 8), :link(13, 9), :ask_for_hint,
  ])
  tab.resize(360, 700)
  button = tab.bounding_box("Undo")
  expect button.width >= 44.0 and button.height >= 42.0 and encloses(window(360, 700), button)
  for name in ["Hob", "Hob", "Hob", "Ivy", "Dot", "Gus"] {
    tab.tap("Undo")
    expect tab.texts(css(".bench h2")) == [name] and encloses(button, tab.bounding_box("Undo"))
    robot = tab.bounding_box(css(".robot[aria-pressed=true]"))
    expect encloses(window(360, 700), robot) and not robot.overlaps(tab.bounding_box(css("aside")))
  }

  expect tab.is_disabled("Undo") and tab.count(css(".cable")) == 3
  expect tab.count(css(".sketch")) == 0 and not tab.overflows_horizontally(css("html"))
}
