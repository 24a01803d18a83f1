import test_tabs { BoundingBox, BrowserTab, css, open_tab, wait }
import ../player { has_cable, link }

with test_tabs

fn hold_over(tab: BrowserTab, name: Str, other: Str) {
  tab.point_at(name, 30.0, 50.0)
  tab.pointer_down()
  tab.point_at(name, 30.0, 30.0)
  tab.point_at(other, 30.0, 50.0)
}

test "a click only puts a robot on the workbench" {
  tab = open_tab("/")
  tab.click("Gus")
  expect tab.texts(css(".bench h2")) == ["Gus"] and tab.count(css(".carried")) == 0
}

test "a robot is linked to the builder that it's dropped on" {
  tab = open_tab("/")
  hold_over(tab, "Gus", "Mabel")
  expect tab.texts(css(".is-offered .name")) == ["Lug", "Mabel", "Ada"]
  expect tab.texts(css(".is-target .name")) == ["Mabel"] and tab.count(css(".carried")) == 1
  tab.pointer_up()
  expect has_cable(tab, "Mabel", "Gus") and tab.count(css(".carried, .is-offered")) == 0
  expect tab.texts(css(".bench h2")) == ["Gus"]
}

test "a drop on the wrong shelf is explained, and a drop on nothing changes nothing" {
  tab = open_tab("/")
  link(tab, "Ivy", "Gus")
  tab.drag("Ivy", "Mabel")
  expect tab.is_visible("Ivy has 4 flaws, so its builder has 3. Try the shelf just above it.")
  tab.drag("Ivy", css("h1"))
  expect has_cable(tab, "Gus", "Ivy") and tab.count(css(".cable")) == 4
}

test "Escape puts the robot back" {
  tab = open_tab("/")
  hold_over(tab, "Gus", "Mabel")
  tab.press("escape")
  tab.pointer_up()
  expect not has_cable(tab, "Mabel", "Gus") and tab.count(css(".carried")) == 0
}

test "a finger can carry a robot, unless it's interrupted" {
  is_interrupted = each(false, true)
  tab = open_tab("/")
  tab.finger_down("Gus", 30.0, 50.0)
  wait(1s)
  tab.finger_move("Mabel", 30.0, 50.0)
  if is_interrupted { tab.cancel_touch() } else { tab.finger_up() }
  expect has_cable(tab, "Mabel", "Gus") == not is_interrupted
  expect tab.count(css(".carried")) == 0
}

// The third and fourth shelves are in view, and the fifth is behind the workbench.
fn open_on_a_phone() -> BrowserTab {
  tab = open_tab("/")
  tab.resize(360, 640)
  tab.scroll_by(css("h1"), 0.0, tab.bounding_box("Gus").y - 50.0)
  tab
}

test "a drop at the edge of a robot's tag isn't taken by its neighbor" {
  tab = open_on_a_phone()
  hold_over(tab, "Ivy", "Gus")
  tab.point_at(css("[aria-label=Clank] .tag"), 2.0, 20.0)
  tab.pointer_up()
  expect has_cable(tab, "Clank", "Ivy")
}

test "a drop on the meter doesn't reach the robot that's hidden behind it" {
  tab = open_on_a_phone()
  hold_over(tab, "Gus", "Fizz")
  tab.point_at(css(".meter"), 300.0, 10.0)
  tab.pointer_up()
  expect not has_cable(tab, "Ada", "Gus")
}

test "a robot is aimed at right up to its edges, but only where it's in sight" {
  set_time_limit(120s)
  (width, shelf_top) = each((320, 50.0), (360, 2.0), (360, 350.0), (720, 200.0), (1180, 300.0))
  tab = open_on_a_phone()
  hold_over(tab, "Ivy", "Gus")
  tab.resize(width, 640)
  tab.scroll_by(css("aside"), 0.0, tab.bounding_box("Gus").y - shelf_top)
  covers = tab.bounding_boxes(css(".meter, aside"))
  for name in ["Jinx", "Clank", "Gus", "Fizz"] {
    for piece in [css("[aria-label={name}]"), css("[aria-label={name}] .tag")] {
      box = tab.bounding_box(piece)
      for (x, y) in [(2.0, 2.0), (box.width - 2.0, box.height - 2.0)] {
        tab.point_at(piece, x, y)
        pointer = BoundingBox { x: box.x + x, y: box.y + y, width: 0.1, height: 0.1 }
        expected: List<Text> = if covers.any(cover => cover.overlaps(pointer)) {
          []
        } else {
          [name]
        }

        expect tab.texts(css(".is-target .name")) == expected
      }
    }
  }
}

test "going back in the middle of a drag doesn't move a cable in the other case" {
  tab = open_tab("/")
  link(tab, "Gus", "Lug")
  tab.click("Next case")
  hold_over(tab, css("#robot-6"), css("#robot-2"))
  tab.back()
  tab.point_at("Mabel", 30.0, 50.0)
  tab.pointer_up()
  expect has_cable(tab, "Lug", "Gus")
}
