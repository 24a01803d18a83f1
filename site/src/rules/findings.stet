// All that the player has seen: each robot's generation, and what was behind each open hatch. What
// the player has only guessed is in notes.stet.
import ./family { Family, Robot }
import ./flaws { Flaw, Hatch }

// One hatch on one robot.
pub data Spot { robot: Robot, hatch: Hatch }

pub type Findings { pub readonly generations: List<Size>, opened: Map<Spot, List<Flaw>> }

pub fn Findings.new(family: Family) -> Findings {
  claim result.is_true_of(family)
  claim every spot: Spot { not result.is_open(spot) }

  Findings { generations: family.generations(), opened: Map() }
}

pub fn Findings.size(self) -> Size { @generations.size }

pub fn Findings.is_open(self, spot: Spot) -> Bool {
  claim result == (@behind(spot) is not none)

  @opened.has(spot)
}

pub spec fn Findings.open_count(self) -> Int { @opened.size }

// How many hatches are shut on the first `count` robots.
pub spec fn Findings.shut_count(self, count: Size) -> Int {
  claim result >= 0

  if count == 0 { return 0 }
  @shut_count(count - 1) + Hatch.all.count(hatch => not @is_open(Spot { robot: count - 1, hatch }))
}

pub spec fn Findings.is_full(self) -> Bool {
  every spot: Spot { spot.robot >= @size() or @is_open(spot) }
}

// The flaws that were behind a hatch, or none if it's still shut.
pub fn Findings.behind(self, spot: Spot) -> List<Flaw>? { @opened.get(spot) }

pub fn Findings.saw_with(self, robot: Robot, flaw: Flaw) -> Bool {
  @opened.get(Spot { robot, hatch: flaw.hatch }) is some(found) and found.has(flaw)
}

pub fn Findings.saw_without(self, robot: Robot, flaw: Flaw) -> Bool {
  @opened.get(Spot { robot, hatch: flaw.hatch }) is some(found) and not found.has(flaw)
}

// An open hatch shows each of its parts as either flawed or sound, and a shut one shows neither.
pub proof fn only_an_open_hatch_is_seen(findings: Findings, robot: Robot, flaw: Flaw) {
  claim if findings.is_open(Spot { robot, hatch: flaw.hatch }) {
    findings.saw_with(robot, flaw) != findings.saw_without(robot, flaw)
  } else {
    not findings.saw_with(robot, flaw) and not findings.saw_without(robot, flaw)
  }
}

// The elder is one shelf above the robot, and hasn't been seen with a flaw that the robot lacks.
pub spec fn Findings.may_have_built(self, elder: Robot, robot: Robot) -> Bool {
  elder < @size()
    and robot < @size()
    and @generations[elder] + 1 == @generations[robot]
    and every flaw: Flaw { not (@saw_with(elder, flaw) and @saw_without(robot, flaw)) }
}

pub spec fn Findings.is_true_of(self, family: Family) -> Bool {
  @size() == family.size() and every robot in 0..@size() {
    @generations[robot] == family.generation(robot) and every flaw: Flaw {
      (if @saw_with(robot, flaw) { family.has(robot, flaw) })
        and (if @saw_without(robot, flaw) { not family.has(robot, flaw) })
    }
  }
}

pub fn Findings.open(edit self, family: Family, spot: Spot) {
  require spot.robot < family.size()
  claim @behind(spot) == flaws_behind(family, spot)
  claim every other: Spot { other == spot or @behind(other) == old @behind(other) }
  claim identical(self, Findings { ..old self, opened: @opened })
  claim if old @is_true_of(family) { @is_true_of(family) }

  @opened[spot] = flaws_behind(family, spot)
}

// These are in the order of their places, since the order that they were made in would give the
// history away.
fn flaws_behind(family: Family, spot: Spot) -> List<Flaw> {
  require spot.robot < family.size()
  claim never panics
  claim every flaw: Flaw {
    result.has(flaw) == (flaw.hatch == spot.hatch and family.members[spot.robot].flaws.has(flaw))
  }

  Flaw.all.filter(flaw => flaw.hatch == spot.hatch and family.has(spot.robot, flaw))
}

// If two families fill the shelves alike, new findings can't tell them apart.
pub proof fn the_shelves_show_nothing_else(one: Family, other: Family) {
  require one.generations() == other.generations()
  claim identical(Findings(one), Findings(other))
}

// If two families are alike behind a hatch, opening it can't tell them apart.
pub proof fn a_hatch_shows_nothing_else(one: Family, other: Family, spot: Spot) {
  require spot.robot < one.size() and spot.robot < other.size()
  require every flaw: Flaw {
    if flaw.hatch == spot.hatch { one.has(spot.robot, flaw) == other.has(spot.robot, flaw) }
  }

  claim flaws_behind(one, spot) == flaws_behind(other, spot)

  proof filter_same(
    Flaw.all,
    flaw => flaw.hatch == spot.hatch and one.has(spot.robot, flaw),
    flaw => flaw.hatch == spot.hatch and other.has(spot.robot, flaw),
  )
}
