// What stays in sight, whatever the size of the window.
import test_tabs { css, open_tab }
import ../player { choose, give_up, start_over }
import ../saves { open_with_save, save_of }
import ./windows { common_windows, encloses, laptop_windows, open_with_hob_striped, window }

with test_tabs

test "in any window, the chosen robot, its tag and the meter are all in sight" {
  set_time_limit(240s)
  (width, height) = each(common_windows)
  tab = open_tab("/")
  tab.resize(width, height)
  expect not tab.overflows_horizontally(css("html"))
  for name in ["Hob", "Dot", "Ivy", "the hint's"] {
    if name == "the hint's" { tab.click("Hint") } else { choose(tab, name) }
    covers = tab.bounding_boxes(css(".meter, aside"))
    for box in tab.bounding_boxes(css(".robot[aria-pressed=true], [aria-pressed=true] .tag")) {
      expect encloses(window(width, height), box) and not covers.any(cover => cover.overlaps(box))
    }

    expect encloses(window(width, height), tab.bounding_box(css(".meter")))
    expect not tab.overflows_horizontally(css("aside"))
  }
}

test "on a tablet, the inspections left can be seen from the bottom shelf" {
  tab = open_tab("/")
  tab.resize(1024, 768)
  choose(tab, "Hob")
  expect tab.bounding_box(css(".meter")).y > -1.0
}

test "in any window, the whole stage is in sight at the start and when a scene is picked" {
  set_time_limit(240s)
  (width, height) = each(common_windows)
  tab = open_tab("/")
  tab.resize(width, height)
  choose(tab, "Hob")
  give_up(tab)
  expect encloses(window(width, height), tab.bounding_box(css(".stage")))
  tab.click("Hob, the first with a cookie for a chip")
  expect encloses(window(width, height), tab.bounding_box(css(".stage")))
  expect not tab.overflows_horizontally(css("html"))
}

test "the workbench names each open hatch, on a laptop and on a phone" {
  set_time_limit(120s)
  (width, height) = each((1280, 620), (1366, 650), (360, 700))
  tab = open_with_hob_striped(width, height)
  expect tab.texts(css(".hatch-name")) == ["head", "chest", "belly"]
  for box in tab.bounding_boxes(css(".hatch-name")) { expect encloses(window(width, height), box) }
}

test "in any window, an open hatch's name is in sight beside its parts, and covers none of them" {
  set_time_limit(240s)
  tab = open_with_hob_striped(1280, 800)
  for (width, height) in common_windows[..] + laptop_windows[..] {
    tab.resize(width, height)
    names = tab.bounding_boxes(css(".hatch-name"))
    parts = tab.bounding_boxes(css(".compartment li"))
    expect names.size == 3
    for at, compartment in tab.bounding_boxes(css(".compartment")) {
      for box in [names[at]] + parts[at * 5..at * 5 + 5] { expect encloses(compartment, box) }
      expect not parts.any(part => part.overlaps(names[at]))
    }

    for at in 1..=3 {
      expect not tab.overflows_horizontally(css(".compartment:nth-child({at}) .hatch-name"))
    }
  }
}

test "in any window, the masthead has room for a closed practice of a long-numbered case" {
  set_time_limit(120s)
  tab = open_with_save(save_of([:give_up], number: 999_998))
  start_over(tab)
  give_up(tab)
  expect tab.texts(css("nav :is(b, .practice)")) == ["Case 999998", "Practice"]
  for (width, height) in common_windows {
    tab.resize(width, height)
    expect not tab.overflows_horizontally(css("header"))
  }
}
