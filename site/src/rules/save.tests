import ./samples { save_with }

const bad_moves = [
  `"dance"`, `null`, `1e999`, `[["present"]]`, `{}`, `{"link":[6]}`, `{"unlink":-1}`,
  `{"unlink":1,"unlink":2}`, `{"inspect":{"robot":6,"hatch":"knee"}}`, `"\ud800"`,
  `{"note":{"has":[6,"kazoo"]}}`, `{"note":{"suspects":[6,"egg"]}}`, `{"rub_out":null}`,
]

test "whatever the bad move and wherever it is, its case starts afresh and no other changes" {
  (place, harmed) = each(("@a", 1), ("@b", 2), ("@c", 12), ("@d", 2))
  text = save_with(each(bad_moves), place)
  salvaged = from_text(text) else panic("nothing was salvaged")
  unharmed = json.decode<Save>(save_with("", "nowhere"))
  expect is_damaged(text) and salvaged.latest == 12
  expect salvaged.is_unread(harmed) and salvaged.moves(harmed).is_empty()
  expect salvaged.is_practice(harmed) == (place == "@d")
  for number in [1, 2, 12].filter(it => it != harmed) {
    expect salvaged.first_attempt(number) == unharmed.first_attempt(number)
    expect salvaged.practices.get(number) == unharmed.practices.get(number)
    expect not salvaged.is_unread(number)
  }

  expect json.try_decode<Save>(json.encode(salvaged)) == salvaged
}

test "a case whose moves aren't even a list is dropped alone, and earlier marks are kept" {
  attempt = each("null", "7", `"give_up"`, `{}`)
  text = `{"moves":[[1,["present"]],[2,` + attempt + `]],"unread":[3]}`
  expect from_text(text) == json.decode<Save>(`{"moves":[[1,["present"]]],"unread":[3,2]}`)
}

test "a text whose cases can't be told apart isn't read" {
  expect from_text(each("", "\{oops", "[]", `{"moves":7}`, `{"moves":[[1,["present"]]`)) is none
}
