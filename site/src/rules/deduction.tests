import ./family { generate }
import ./findings { Spot }
import ./flaws { Hatch }
import ./samples { findings_behind }

fn alibi(opened: [(Robot, Hatch)], suspect: Robot, robot: Robot) -> Alibi? {
  deduce_alibi(findings_behind(opened), suspect, robot)
}

test "at first, everyone in the generation before is a suspect" {
  known = deduce(findings_behind([]))
  expect known.suspects(0).is_empty() and known.suspects(1) == [0] and known.suspects(4) == [1, 2]
}

test "a suspect is cleared by a flaw that the robot lacks" {
  known = deduce(findings_behind([(1, :chest), (4, :chest)]))
  expect alibi([(1, :chest), (4, :chest)], 1, 4) == :not_passed_on(:spoon)
  expect known.builder(4) == 2 and known.builder(3) is none
}

test "a suspect is cleared by lacking two of the robot's flaws, but not by lacking one" {
  expect alibi([(2, :chest), (3, :chest)], 2, 3) == :two_new(:spoon, :duck)
  expect alibi([(1, :head), (4, :head)], 1, 4) is none
}

test "a suspect is cleared by lacking a flaw that's older than the robot" {
  known = deduce(findings_behind([(2, :belly), (4, :belly)]))
  expect known.builder(4) is none

  // Once the first robot's one flaw is found, the sock has to be robot 2's own.
  expect alibi([(2, :belly), (4, :belly), (0, :head)], 1, 4) == :not_new(:sock)
}

test "nothing is concluded from ruling out a suspect that's spared" {
  findings = findings_behind([(1, :chest), (4, :chest), (2, :belly), (0, :head)])
  expect deduce(findings).has(4, :sock)
  known = first_impressions(findings).followed_through(Spared { suspect: 1, robot: 4 })
  expect known.suspects(4) == [1, 2] and not known.has(4, :sock)
}

test "the first robot's flaw is in everyone, and leaves it no room for another" {
  known = deduce(findings_behind([(0, :head)]))
  expect known.has(4, :wires) and known.lacks(0, :sock) and not known.lacks(1, :sock)
}

test "with every hatch open, every builder is found" (seed: Int) {
  family = generate(seed)
  var findings = Findings(family)
  for robot in 0..family.size() {
    for hatch in Hatch.all { findings.open(family, Spot { robot, hatch }) }
  }

  known = deduce(findings)
  for robot, member in family.members { expect known.builder(robot) == member.builder }
}
