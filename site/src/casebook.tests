import test_tabs { BrowserTab, css, open_blank_tab, open_tab }
import ./player {
  give_up, has_cable, inspect, is_practice, link, link_everyone_rightly, open_with_save, present,
}
import ./rules/notebook { Spot }
import ./rules/samples { save_with }
import ./rules/save

with test_tabs

test "a reload keeps the tree, and doesn't refund an inspection" {
  tab = open_tab("/")
  inspect(tab, "Gus", "chest")
  link(tab, "Gus", "Mabel")
  tab.reload()
  expect tab.is_visible("24 inspections left") and has_cable(tab, "Mabel", "Gus")
}

test "each case keeps its own moves, and the page opens at the latest one" {
  tab = open_tab("/")
  give_up(tab)
  tab.click("Next case")
  expect tab.is_visible("Case 2") and tab.is_visible("0 spent, par 18")
  inspect(tab, "Gus", "head")
  tab.back()
  expect tab.is_visible("The inventor builds Dot")
  tab.visit("/")
  expect tab.address() == "/?case=2" and tab.is_visible("1 spent, par 18")
}

test "a closed case can be started over" {
  tab = open_tab("/")
  inspect(tab, "Gus", "chest")
  give_up(tab)
  tab.click("Start over")
  tab.click("Shut the hatches")
  expect tab.is_visible("25 inspections left")
}

test "starting over needs a yes, and leaves another case's moves alone" {
  is_sure = each(false, true)
  tab = open_tab("/")
  inspect(tab, "Gus", "chest")
  tab.click("Next case")
  give_up(tab)
  tab.click("Start over")
  tab.click(if is_sure { "Shut the hatches" } else { "Cancel" })
  expect tab.is_visible("0 spent, par 18") == is_sure
  tab.visit("/?case=1")
  expect tab.is_visible("1 spent, par 19")
}

test "a reload gives back neither a try nor the star for taking no hints" {
  tab = open_tab("/")
  tab.click("Hint")
  link_everyone_rightly(tab)
  link(tab, "Ivy", "Fizz")
  present(tab)
  tab.reload()
  expect tab.texts(css(".present small")) == ["2 tries left"]
  link(tab, "Ivy", "Gus")
  present(tab)
  expect tab.texts(css(".verdict .is-earned")) == ["Within par"]
}

test "two tabs share one case's inspections, and neither changes the other's case" {
  (one, other) = (open_tab("/"), open_tab("/"))
  inspect(one, "Gus", "chest")
  inspect(other, "Ivy", "chest")
  expect one.is_visible("23 inspections left") and other.is_visible("23 inspections left")
  other.click("Next case")
  inspect(other, "Ivy", "chest")
  expect one.is_visible("Case 1") and one.is_visible("2 spent, par 19")
}

test "going back while a question is open doesn't give up the wrong case" {
  tab = open_tab("/")
  tab.click("Next case")
  tab.click("Give up")
  tab.back()
  if tab.is_visible("Show me") { tab.click("Show me") }
  expect tab.is_visible("Case 1") and tab.is_visible("25 inspections left")
}

test "a bad address or a damaged save gives a fresh first case" {
  tab = open_blank_tab()
  impossible = `{"latest":1,"moves":[[1,[{"link":[99,0]},{"unlink":99},"present"]]]}`
  tab.store(:local, "casebook", each("\{oops", impossible))
  tab.visit(each("/?case=0", "/?case=spoon"))
  expect tab.is_visible("Case 1") and tab.is_visible("25 inspections left")
}

test "the game can still be played when nothing can be saved" {
  tab = open_tab("/")
  tab.set_storage_full(true)
  inspect(tab, "Gus", "chest")
  inspect(tab, "Gus", "head")
  expect tab.is_visible("23 inspections left")
}

type Gesture = press | drag | giving_up | starting_over

test "nothing that's begun in one case can be finished in another" {
  set_time_limit(120s)
  gesture = each(Gesture.all)
  tab = open_tab("/")
  if gesture == :starting_over { give_up(tab) }
  tab.click("Next case")
  if gesture == :starting_over { give_up(tab) }
  save = tab.stored(:local, "casebook")

  match gesture {
    :press | :drag => {
      tab.point_at(css("#robot-6"), 30.0, 50.0)
      tab.pointer_down()
      if gesture == :drag { tab.point_at(css("#robot-6"), 30.0, 30.0) }
      tab.back()
      for name in ["Lug", "Mabel"] { tab.point_at(name, 30.0, 50.0) }
      tab.pointer_up()
    }
    :giving_up | :starting_over => {
      tab.click(if gesture == :giving_up { "Give up" } else { "Start over" })
      expect tab.count(css("dialog")) == 1
      tab.back()
    }
  }

  expect tab.is_visible("Case 1") and tab.count(css(".carried, dialog")) == 0
  expect tab.stored(:local, "casebook") == save
}

const bad_move_in_case_2 = `{"latest":1,"moves":[[1,[{"inspect":{"robot":6,"hatch":"chest"}},{"link":[6,2]}]],[12,["give_up"]],[2,["dance"]]]}`
const case_notice = "This case’s moves couldn’t be read, so it has started afresh."
const save_notice = "Your save couldn’t be read, so every case has started afresh."

fn notices(tab: BrowserTab) -> List<Text> { tab.texts(css(".unread")) }

test "a move that can't be read costs only its own case, which says so until it's played" {
  tab = open_with_save(bad_move_in_case_2)
  expect tab.is_visible("1 spent, par 19") and has_cable(tab, "Mabel", "Gus")
  inspect(tab, "Ivy", "head")
  tab.reload()
  expect tab.is_visible("2 spent, par 19") and notices(tab) == []
  tab.visit("/?case=12")
  expect tab.is_visible("The inventor builds Clank")

  tab.visit("/?case=2")
  expect tab.is_visible("0 spent, par 18") and notices(tab) == [case_notice]
  tab.reload()
  expect notices(tab) == [case_notice] and not is_practice(tab)
  inspect(tab, "Gus", "head")
  expect notices(tab) == []
  tab.reload()
  expect tab.is_visible("1 spent, par 18") and notices(tab) == []
  expect tab.stored(:local, "casebook.unread") == bad_move_in_case_2
}

test "a note that can't be read is treated as such a move" {
  save = bad_move_in_case_2.replace(`"dance"`, `{"note":{"has":[6,"egg"]}},{"note":{"has":[6]}}`)
  tab = open_with_save(save)
  expect tab.is_visible("1 spent, par 19") and notices(tab) == []
  tab.visit("/?case=2")
  expect notices(tab) == [case_notice] and tab.count(css(".sketch")) == 0
  player.note(tab, ["Gus has egg"])
  expect notices(tab) == [] and tab.stored(:local, "casebook.unread") == save
}

test "the page says when the whole save can't be read, and not when there isn't one" {
  tab = open_with_save("\{oops")
  expect tab.is_visible("25 inspections left") and notices(tab) == [save_notice]
  inspect(tab, "Gus", "head")
  expect notices(tab) == [] and tab.stored(:local, "casebook.unread") == "\{oops"
  expect notices(open_tab("/", browser: "unused")) == []
}

test "wherever a bad move is, its case starts afresh and no other changes" {
  set_time_limit(120s)
  (place, harmed) = each(("@a", 1), ("@b", 2), ("@c", 12), ("@d", 2))
  save = save_with(`"dance"`, place)
  tab = open_with_save(save)
  unharmed = open_with_save(save_with("", "nowhere"), browser: "unharmed")
  expect tab.address() == "/?case=12"

  // This saves whatever was read.
  for it in [tab, unharmed] {
    it.visit("/?case=3")
    it.click("Hint")
  }

  expect tab.stored(:local, "casebook.unread") == save
  for number in [1, 2, 12] {
    for it in [tab, unharmed] { it.visit("/?case={number}") }
    if number == harmed {
      expect notices(tab) == [case_notice] and tab.texts(css(".par"))[0].starts_with("0 spent")
      expect is_practice(tab) == (place == "@d")
    } else {
      expect tab.screen() == unharmed.screen()
    }
  }
}

test "a save that's damaged while the page is open is salvaged too" {
  tab = open_with_save(each("\{oops", `{"moves":[[1,["dance"]]]}`, `{"moves":[]}`))
  tab.store(:local, "casebook", bad_move_in_case_2)
  expect tab.is_visible("1 spent, par 19") and notices(tab) == []
  inspect(tab, "Ivy", "head")
  other = open_tab("/?case=2")
  expect notices(other) == [case_notice]
  inspect(other, "Ivy", "head")
  expect tab.is_visible("2 spent, par 19")
}

test "a tab that's open when the whole save is ruined carries on, and puts it back" {
  tab = open_tab("/")
  inspect(tab, "Gus", "head")
  tab.store(:local, "casebook", "\{oops")
  expect tab.is_visible("1 spent, par 19") and notices(tab) == []
  inspect(tab, "Ivy", "head")
  tab.reload()
  expect tab.is_visible("2 spent, par 19") and tab.stored(:local, "casebook.unread") == "\{oops"
}

test "a tab that didn't hear of the damage doesn't save over the other cases" {
  tab = open_tab("/?case=3")
  tab.store(:local, "casebook", bad_move_in_case_2, is_heard: false)
  tab.click("Hint")
  tab.visit("/?case=1")
  expect tab.is_visible("1 spent, par 19")
  expect tab.stored(:local, "casebook.unread") == bad_move_in_case_2
}

const unsaved_notice =
  "There’s no room to keep a copy of your damaged save, so your moves aren’t being saved."

test "a damaged save that's too big to copy is left alone, though what's left of it would fit" {
  set_time_limit(120s)
  save = bad_move_in_case_2.replace("dance", "dance".repeat(600_000))
  tab = open_with_save(save)
  inspect(tab, "Ivy", "head")
  expect tab.is_visible("2 spent, par 19")
  expect tab.stored(:local, "casebook")?.size == save.size
  expect tab.stored_keys(:local) == ["casebook"] and notices(tab) == [unsaved_notice]
}

test "so is a text that's too big to copy and can't be read at all" {
  set_time_limit(120s)
  save = "oops".repeat(750_000)
  tab = open_with_save(save)
  inspect(tab, "Ivy", "head")
  expect tab.is_visible("1 spent, par 19")
  expect tab.stored(:local, "casebook")?.size == save.size
}

test "with no room for a copy, play goes on unsaved, and is all saved once there's room" {
  save = each(bad_move_in_case_2, "\{oops")
  tab = open_with_save(save)
  tab.visit("/?case=2")
  tab.set_storage_full(true)
  give_up(tab)
  player.start_over(tab)
  inspect(tab, "Gus", "head")
  expect is_practice(tab) and tab.is_visible("1 spent, par 18")
  expect tab.stored(:local, "casebook") == save and tab.has_text(css("body"), "saved")

  tab.set_storage_full(false)
  inspect(tab, "Gus", "chest")
  expect tab.stored(:local, "casebook.unread") == save and notices(tab) == []
  tab.reload()
  expect is_practice(tab) and tab.is_visible("2 spent, par 18")
}

test "moves that are waiting for room are added to those that another tab has saved since" {
  one = open_with_save(bad_move_in_case_2)
  one.set_storage_full(true)
  inspect(one, "Ivy", "head")
  one.set_storage_full(false)
  other = open_tab("/")
  inspect(other, "Ivy", "chest")
  expect one.is_visible("3 spent, par 19") and other.is_visible("2 spent, par 19")
  inspect(one, "Ivy", "belly")
  expect one.is_visible("4 spent, par 19") and other.is_visible("4 spent, par 19")
  expect one.stored(:local, "casebook.unread") == bad_move_in_case_2
}

fn has_warning(tab: BrowserTab) -> Bool { tab.has_text(css("body"), "saved") }

test "moves that waited for room are saved, though another tab has saved another case first" {
  is_unreadable = each(false, true)
  one = if is_unreadable { open_with_save("\{oops") } else { open_tab("/") }
  if not is_unreadable { inspect(one, "Dot", "head") }
  one.set_storage_full(true)
  for hatch in ["head", "chest"] { inspect(one, "Lug", hatch) }
  link(one, "Gus", "Mabel")
  expect has_warning(one)

  one.set_storage_full(false)
  other = open_tab("/?case=2")
  inspect(other, "Gus", "head")
  for hatch in ["head", "chest", "belly"] { inspect(one, "Gus", hatch) }
  expect not has_warning(one)
  for tab in [one, other] { tab.reload() }
  expect one.is_visible(if is_unreadable { "5 spent, par 19" } else { "6 spent, par 19" })
  expect has_cable(one, "Mabel", "Gus") and other.is_visible("1 spent, par 18")
  expect one.stored(:local, "casebook.unread") == if is_unreadable { some("\{oops") } else { none }
}

test "moves that waited for room are saved, though another tab has saved the same case first" {
  one = open_tab("/")
  inspect(one, "Dot", "head")
  one.set_storage_full(true)
  inspect(one, "Lug", "head")
  link(one, "Gus", "Mabel")
  one.set_storage_full(false)
  other = open_tab("/?case=1")
  inspect(other, "Ivy", "head")
  inspect(one, "Gus", "belly")
  one.reload()
  for tab in [one, other] {
    expect tab.is_visible("4 spent, par 19") and has_cable(tab, "Mabel", "Gus")
  }
}

type Start = no_save | sound_save | damaged_case | unreadable_save
type Side = left | right
data Turn { side: Side, has_room: Bool }

fn any_turn() -> Turn { Turn { side: each(Side.all), has_room: each(false, true) } }

// The moves of case 1 that the browser holds.
fn saved_moves(tab: BrowserTab) -> List<Move> {
  kept = save.from_text(tab.stored(:local, "casebook") else "") else return []
  kept.moves(1)
}

test "whatever the save and whoever plays, a move that finds room saves all that waited in its tab" {
  set_time_limit(240s)
  first = match each(Start.all) {
    :no_save => open_tab("/")
    :sound_save => open_with_save(`{"moves":[[1,[{"link":[6,2]}]]]}`)
    :damaged_case => open_with_save(bad_move_in_case_2)
    :unreadable_save => open_with_save("\{oops")
  }

  turns = [
    Turn { side: :left, has_room: false }, any_turn(), any_turn(),
    Turn { side: :left, has_room: true }, Turn { side: :right, has_room: true },
  ]
  tabs = [first, open_tab("/")]
  var kept = saved_moves(first), waiting = [List<Move>(), List<Move>()]
  for robot, turn in turns {
    side = Int(turn.side)
    for tab in tabs { tab.set_storage_full(not turn.has_room) }
    tabs[side].press_in(css("#robot-{robot}"), "enter")
    tabs[side].press("1")
    waiting[side].push(:inspect(Spot { robot, hatch: :head }))
    if turn.has_room { kept.append(replace(edit waiting[side], [])) }

    expect saved_moves(first) == kept
    for at, tab in tabs {
      spent = (kept + waiting[at]).count(move => move is :inspect(_))
      expect tab.texts(css(".par")) == ["{spent} spent, par 19"]
      expect has_warning(tab) == not waiting[at].is_empty()
    }
  }
}

test "moves go on waiting while the save is ruined, cleared, or changed unheard" {
  (text, is_heard, spent) = each<(Text?, Bool, Int)>(
    (some("\{oops"), true, 3),
    (none, true, 2),
    (some(bad_move_in_case_2), false, 3),
  )
  tab = open_tab("/")
  inspect(tab, "Dot", "head")
  tab.set_storage_full(true)
  inspect(tab, "Lug", "head")
  tab.set_storage_full(false)
  tab.store(:local, "casebook", text, is_heard: is_heard)
  inspect(tab, "Ivy", "head")
  expect not has_warning(tab) and tab.stored(:local, "casebook.unread") == text
  tab.reload()
  expect tab.is_visible("{spent} spent, par 19") and player.tag(tab, "Lug")[0] == "head ok"
}

const warning = "Your changes couldn't be saved on this device."

test "a warning that's been dismissed stays away until its moves are saved and others have to wait" {
  tab = open_tab("/")
  tab.set_storage_full(true)
  inspect(tab, "Dot", "head")
  expect tab.is_visible(warning)
  tab.click("Dismiss")
  inspect(tab, "Dot", "chest")
  expect not has_warning(tab)
  tab.set_storage_full(false)
  inspect(tab, "Dot", "belly")
  tab.set_storage_full(true)
  inspect(tab, "Lug", "head")
  expect tab.is_visible(warning) and tab.is_visible("4 spent, par 19")
  tab.reload()
  expect tab.is_visible("3 spent, par 19") and not has_warning(tab)
}

test "a damaged case's notice gives way to the one about room, which goes with the warning" {
  save = `{"latest":2,"moves":[[2,["dance"]]]}`
  tab = open_with_save(save)
  expect notices(tab) == [case_notice]
  tab.set_storage_full(true)
  tab.press("1")
  expect notices(tab) == [unsaved_notice] and tab.is_visible(warning)
  tab.set_storage_full(false)
  tab.press("2")
  expect notices(tab) == [] and not has_warning(tab) and tab.is_visible("2 spent, par 18")
  expect tab.stored(:local, "casebook.unread") == save
}

test "there's no case before the first or after the last, and such an address opens the latest" {
  tab = open_tab("/")
  expect tab.is_visible("Next case") and not tab.is_visible("Previous case")
  tab.visit("/?case=999999")
  expect tab.is_visible("Previous case") and not tab.is_visible("Next case")
  tab.click("Previous case")
  tab.press("1")
  tab.visit("/?case=1000000")
  expect tab.address() == "/?case=999998"
  expect tab.is_visible("Case 999998") and tab.is_visible("1 spent, par 21")
}
