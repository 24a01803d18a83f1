import test_tabs { BrowserTab, css, open_tab }
import ./player { give_up, has_cable, inspect, is_practice, link, note, start_over, tag }
import ./rules/findings { Spot }
import ./rules/samples { save_with }
import ./saves { open_after, open_with_save }

with test_tabs

const bad_move_in_case_2 = `{"latest":1,"moves":[[1,[{"inspect":{"robot":6,"hatch":"chest"}},{"link":[6,2]}]],[12,["give_up"]],[2,["dance"]]]}`
const unread_case_notice = "This case’s moves couldn’t be read, so it has started afresh."
const unread_save_notice = "Your save couldn’t be read, so every case has started afresh."

const no_room_notice =
  "There’s no room to keep a copy of your damaged save, so your moves aren’t being saved."

const warning = "Your changes couldn't be saved on this device."

fn save_notices(tab: BrowserTab) -> List<Text> { tab.texts(css(".save-notice")) }

fn has_warning(tab: BrowserTab) -> Bool { tab.has_text(css("body"), "saved") }

test "a move that can't be read costs only its own case, which says so until it's played" {
  tab = open_with_save(bad_move_in_case_2)
  expect tab.is_visible("1 spent, par 19") and has_cable(tab, "Mabel", "Gus")
  inspect(tab, "Ivy", "head")
  tab.reload()
  expect tab.is_visible("2 spent, par 19") and save_notices(tab) == []
  tab.visit("/?case=12")
  expect tab.is_visible("The inventor builds Clank")

  tab.visit("/?case=2")
  expect tab.is_visible("0 spent, par 18") and save_notices(tab) == [unread_case_notice]
  tab.reload()
  expect save_notices(tab) == [unread_case_notice] and not is_practice(tab)
  inspect(tab, "Gus", "head")
  expect save_notices(tab) == []
  tab.reload()
  expect tab.is_visible("1 spent, par 18") and save_notices(tab) == []
  expect tab.stored(:local, "casebook.unread") == bad_move_in_case_2
}

test "a note that can't be read is treated as such a move" {
  save = bad_move_in_case_2.replace(`"dance"`, `{"note":{"has":[6,"egg"]}},{"note":{"has":[6]}}`)
  tab = open_with_save(save)
  expect tab.is_visible("1 spent, par 19") and save_notices(tab) == []
  tab.visit("/?case=2")
  expect save_notices(tab) == [unread_case_notice] and tab.count(css(".sketch")) == 0
  note(tab, ["Gus has egg"])
  expect save_notices(tab) == [] and tab.stored(:local, "casebook.unread") == save
}

test "the page says when the whole save can't be read, and not when there isn't one" {
  tab = open_with_save("\{oops")
  expect tab.is_visible("25 inspections left") and save_notices(tab) == [unread_save_notice]
  inspect(tab, "Gus", "head")
  expect save_notices(tab) == [] and tab.stored(:local, "casebook.unread") == "\{oops"
  expect save_notices(open_tab("/", browser: "unused")) == []
}

test "wherever a bad move is, its case starts afresh and no other changes" {
  set_time_limit(120s)
  (place, harmed) = each(("@a", 1), ("@b", 2), ("@c", 12), ("@d", 2))
  save = save_with(`"dance"`, place)
  tab = open_with_save(save)
  unharmed = open_with_save(save_with("", "nowhere"), browser: "unharmed")
  expect tab.address() == "/?case=12"

  // This saves whatever was read.
  for it in [tab, unharmed] {
    it.visit("/?case=3")
    it.click("Hint")
  }

  expect tab.stored(:local, "casebook.unread") == save
  for number in [1, 2, 12] {
    for it in [tab, unharmed] { it.visit("/?case={number}") }
    if number == harmed {
      expect save_notices(tab) == [unread_case_notice]
        and tab.texts(css(".par"))[0].starts_with("0 spent")
      expect is_practice(tab) == (place == "@d")
    } else {
      expect tab.screen() == unharmed.screen()
    }
  }
}

test "a save that's damaged while the page is open is salvaged too" {
  tab = open_with_save(each("\{oops", `{"moves":[[1,["dance"]]]}`, `{"moves":[]}`))
  tab.store(:local, "casebook", bad_move_in_case_2)
  expect tab.is_visible("1 spent, par 19") and save_notices(tab) == []
  inspect(tab, "Ivy", "head")
  other = open_tab("/?case=2")
  expect save_notices(other) == [unread_case_notice]
  inspect(other, "Ivy", "head")
  expect tab.is_visible("2 spent, par 19")
}

test "a tab that's open when the whole save is ruined carries on, and puts it back" {
  tab = open_tab("/")
  inspect(tab, "Gus", "head")
  tab.store(:local, "casebook", "\{oops")
  expect tab.is_visible("1 spent, par 19") and save_notices(tab) == []
  inspect(tab, "Ivy", "head")
  tab.reload()
  expect tab.is_visible("2 spent, par 19") and tab.stored(:local, "casebook.unread") == "\{oops"
}

test "a tab that didn't hear of the damage doesn't save over the other cases" {
  tab = open_tab("/?case=3")
  tab.store(:local, "casebook", bad_move_in_case_2, is_heard: false)
  tab.click("Hint")
  tab.visit("/?case=1")
  expect tab.is_visible("1 spent, par 19")
  expect tab.stored(:local, "casebook.unread") == bad_move_in_case_2
}

test "the game can still be played when nothing can be saved" {
  tab = open_tab("/")
  tab.set_storage_full(true)
  inspect(tab, "Gus", "chest")
  inspect(tab, "Gus", "head")
  expect tab.is_visible("23 inspections left")
}

test "a damaged save that's too big to copy is left alone, though what's left of it would fit" {
  set_time_limit(120s)
  save = bad_move_in_case_2.replace("dance", "dance".repeat(600_000))
  tab = open_with_save(save)
  inspect(tab, "Ivy", "head")
  expect tab.is_visible("2 spent, par 19")
  expect tab.stored(:local, "casebook")?.size == save.size
  expect tab.stored_keys(:local) == ["casebook"] and save_notices(tab) == [no_room_notice]
}

test "so is a text that's too big to copy and can't be read at all" {
  set_time_limit(120s)
  save = "oops".repeat(750_000)
  tab = open_with_save(save)
  inspect(tab, "Ivy", "head")
  expect tab.is_visible("1 spent, par 19")
  expect tab.stored(:local, "casebook")?.size == save.size
}

test "with no room for a copy, play goes on unsaved, and is all saved once there's room" {
  save = each(bad_move_in_case_2, "\{oops")
  tab = open_with_save(save)
  tab.visit("/?case=2")
  tab.set_storage_full(true)
  give_up(tab)
  start_over(tab)
  inspect(tab, "Gus", "head")
  expect is_practice(tab) and tab.is_visible("1 spent, par 18")
  expect tab.stored(:local, "casebook") == save and tab.has_text(css("body"), "saved")

  tab.set_storage_full(false)
  inspect(tab, "Gus", "chest")
  expect tab.stored(:local, "casebook.unread") == save and save_notices(tab) == []
  tab.reload()
  expect is_practice(tab) and tab.is_visible("2 spent, par 18")
}

test "moves that are waiting for room are added to those that another tab has saved since" {
  one = open_with_save(bad_move_in_case_2)
  one.set_storage_full(true)
  inspect(one, "Ivy", "head")
  one.set_storage_full(false)
  other = open_tab("/")
  inspect(other, "Ivy", "chest")
  expect one.is_visible("3 spent, par 19") and other.is_visible("2 spent, par 19")
  inspect(one, "Ivy", "belly")
  expect one.is_visible("4 spent, par 19") and other.is_visible("4 spent, par 19")
  expect one.stored(:local, "casebook.unread") == bad_move_in_case_2
}

test "moves that waited for room are saved, though another tab has saved another case first" {
  is_unreadable = each(false, true)
  one = if is_unreadable { open_with_save("\{oops") } else { open_tab("/") }
  if not is_unreadable { inspect(one, "Dot", "head") }
  one.set_storage_full(true)
  for hatch in ["head", "chest"] { inspect(one, "Lug", hatch) }
  link(one, "Gus", "Mabel")
  expect has_warning(one)

  one.set_storage_full(false)
  other = open_tab("/?case=2")
  inspect(other, "Gus", "head")
  for hatch in ["head", "chest", "belly"] { inspect(one, "Gus", hatch) }
  expect not has_warning(one)
  for tab in [one, other] { tab.reload() }
  expect one.is_visible(if is_unreadable { "5 spent, par 19" } else { "6 spent, par 19" })
  expect has_cable(one, "Mabel", "Gus") and other.is_visible("1 spent, par 18")
  expect one.stored(:local, "casebook.unread") == if is_unreadable { some("\{oops") } else { none }
}

test "moves that waited for room are saved, though another tab has saved the same case first" {
  one = open_tab("/")
  inspect(one, "Dot", "head")
  one.set_storage_full(true)
  inspect(one, "Lug", "head")
  link(one, "Gus", "Mabel")
  one.set_storage_full(false)
  other = open_tab("/?case=1")
  inspect(other, "Ivy", "head")
  inspect(one, "Gus", "belly")
  one.reload()
  for tab in [one, other] {
    expect tab.is_visible("4 spent, par 19") and has_cable(tab, "Mabel", "Gus")
  }
}

type Start = no_save | sound_save | damaged_case | unreadable_save
type Side = left | right
data Turn { side: Side, has_room: Bool }

fn any_turn() -> Turn { Turn { side: each(Side.all), has_room: each(false, true) } }

// The moves of case 1 that the browser holds.
fn saved_moves(tab: BrowserTab) -> List<Move> {
  kept = save.from_text(tab.stored(:local, "casebook") else "") else return []
  kept.moves(1)
}

test "whatever the save and whoever plays, a move that finds room saves all that waited in its tab" {
  set_time_limit(240s)
  first = match each(Start.all) {
    :no_save => open_tab("/")
    :sound_save => open_after([:link(6, 2)])
    :damaged_case => open_with_save(bad_move_in_case_2)
    :unreadable_save => open_with_save("\{oops")
  }

  turns = [
    Turn { side: :left, has_room: false }, any_turn(), any_turn(),
    Turn { side: :left, has_room: true }, Turn { side: :right, has_room: true },
  ]
  tabs = [first, open_tab("/")]
  var kept = saved_moves(first), unsaved = [List<Move>(), List<Move>()]
  for robot, turn in turns {
    side = Int(turn.side)
    for tab in tabs { tab.set_storage_full(not turn.has_room) }
    tabs[side].press_in(css("#robot-{robot}"), "enter")
    tabs[side].press("1")
    unsaved[side].push(:inspect(Spot { robot, hatch: :head }))
    if turn.has_room { kept.append(replace(edit unsaved[side], [])) }

    expect saved_moves(first) == kept
    for at, tab in tabs {
      spent = (kept + unsaved[at]).count(move => move is :inspect(_))
      expect tab.texts(css(".par")) == ["{spent} spent, par 19"]
      expect has_warning(tab) == not unsaved[at].is_empty()
    }
  }
}

test "moves go on waiting while the save is ruined, cleared, or changed unheard" {
  (text, is_heard, spent) = each<(Text?, Bool, Int)>(
    (some("\{oops"), true, 3),
    (none, true, 2),
    (some(bad_move_in_case_2), false, 3),
  )
  tab = open_tab("/")
  inspect(tab, "Dot", "head")
  tab.set_storage_full(true)
  inspect(tab, "Lug", "head")
  tab.set_storage_full(false)
  tab.store(:local, "casebook", text, is_heard: is_heard)
  inspect(tab, "Ivy", "head")
  expect not has_warning(tab) and tab.stored(:local, "casebook.unread") == text
  tab.reload()
  expect tab.is_visible("{spent} spent, par 19") and tag(tab, "Lug")[0] == "head ok"
}

test "a warning that's been dismissed stays away until its moves are saved and others have to wait" {
  tab = open_tab("/")
  tab.set_storage_full(true)
  inspect(tab, "Dot", "head")
  expect tab.is_visible(warning)
  tab.click("Dismiss")
  inspect(tab, "Dot", "chest")
  expect not has_warning(tab)
  tab.set_storage_full(false)
  inspect(tab, "Dot", "belly")
  tab.set_storage_full(true)
  inspect(tab, "Lug", "head")
  expect tab.is_visible(warning) and tab.is_visible("4 spent, par 19")
  tab.reload()
  expect tab.is_visible("3 spent, par 19") and not has_warning(tab)
}

test "a damaged case's notice gives way to the one about room, which goes with the warning" {
  save = `{"latest":2,"moves":[[2,["dance"]]]}`
  tab = open_with_save(save)
  expect save_notices(tab) == [unread_case_notice]
  tab.set_storage_full(true)
  tab.press("1")
  expect save_notices(tab) == [no_room_notice] and tab.is_visible(warning)
  tab.set_storage_full(false)
  tab.press("2")
  expect save_notices(tab) == [] and not has_warning(tab) and tab.is_visible("2 spent, par 18")
  expect tab.stored(:local, "casebook.unread") == save
}
