import ./family { generate }
import ./samples { findings_behind, small_family }

test "a hint asks for the hatch where two suspects differ" {
  hint = pick(findings_behind([(1, :chest), (2, :chest), (3, :chest)]))
  expect hint == Hint { spot: Spot { robot: 4, hatch: :chest }, reason: :tell_apart(:spoon, 1, 2) }
}

test "with nothing seen yet, a hint studies a robot that may have built another" {
  expect pick(findings_behind([]))
    == Hint { spot: Spot { robot: 1, hatch: :head }, reason: :study(3) }
}

test "a hint follows a flaw up the tree" {
  hint = pick(findings_behind([(4, :belly)]))
  expect hint == Hint { spot: Spot { robot: 1, hatch: :belly }, reason: :trace(:sock, 4) }
}

test "once there's enough to go on, it names a link and no more hatches" {
  findings = findings_behind([(1, :chest), (2, :chest), (3, :chest), (4, :chest)])
  expect pick(findings) is none

  var tree = Tree(small_family().generations())
  _ = tree.link(3, 1)
  _ = tree.link(4, 1)
  expect conclude(findings, tree)
    == Conclusion { robot: 4, builder: 2, alibis: [(1, :not_passed_on(:spoon))] }
  _ = tree.link(4, 2)
  expect conclude(findings, tree) is none
}

test "from any start, the hints lead to the whole tree and never ask for what's known" (
  seed: Int,
  start: List<(u8, Hatch)>,
) {
  family = generate(seed)
  var findings = Findings(family)
  for (number, hatch) in start { findings.open(family, Spot { robot: number % 14, hatch }) }
  while pick(findings) is some(hint) {
    known = deduce(findings)
    parts = Flaw.all.filter(flaw => flaw.hatch == hint.spot.hatch)
    expect parts.any(
      flaw => not known.has(hint.spot.robot, flaw) and not known.lacks(hint.spot.robot, flaw)
    )
    findings.open(family, hint.spot)
  }

  var tree = Tree(family.generations())
  while conclude(findings, tree) is some(conclusion) {
    elders = family.generations().count(it => it == family.generation(conclusion.builder))
    expect conclusion.alibis.size == elders - 1
    expect tree.link(conclusion.robot, conclusion.builder)
  }

  expect tree.builders == family.members.map(member => member.builder)
}

test "an alibi that was seen is given before one that was only worked out" {
  findings = findings_behind([(0, :head), (2, :chest), (2, :belly), (3, :chest)])
  expect deduce_alibi(findings, 2, 3) == :not_passed_on(:sock)
  expect alibis(findings, 3, 1) == [(2, :two_new(:spoon, :duck))]
}
