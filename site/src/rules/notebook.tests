import ./samples { notes }

test "an open hatch shows each of its parts, and a shut one shows nothing" {
  notebook = notes([(3, :chest), (3, :belly)])
  expect notebook.findings(Spot { robot: 3, hatch: :chest }) == some([:spoon, :duck])
  expect notebook.findings(Spot { robot: 3, hatch: :belly }) == some([])
  expect notebook.findings(Spot { robot: 3, hatch: :head }) is none
  expect notebook.saw_with(3, :spoon) and notebook.saw_without(3, :potato)
  expect not notebook.saw_with(3, :wires) and not notebook.saw_without(3, :candle)
}

test "the order of the findings doesn't say which flaw came first" {
  var family = Family(:duck)
  family.build(0, :spoon)
  chest = Spot { robot: 1, hatch: :chest }
  expect flaws_behind(family, chest) == [:spoon, :duck]
}
