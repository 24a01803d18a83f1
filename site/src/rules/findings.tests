import ./samples { findings_behind }

test "an open hatch shows each of its parts, and a shut one shows nothing" {
  findings = findings_behind([(3, :chest), (3, :belly)])
  expect findings.behind(Spot { robot: 3, hatch: :chest }) == some([:spoon, :duck])
  expect findings.behind(Spot { robot: 3, hatch: :belly }) == some([])
  expect findings.behind(Spot { robot: 3, hatch: :head }) is none
  expect findings.saw_with(3, :spoon) and findings.saw_without(3, :potato)
  expect not findings.saw_with(3, :wires) and not findings.saw_without(3, :candle)
}

test "the order of the findings doesn't say which flaw came first" {
  var family = Family(:duck)
  family.build(0, :spoon)
  chest = Spot { robot: 1, hatch: :chest }
  expect flaws_behind(family, chest) == [:spoon, :duck]
}
