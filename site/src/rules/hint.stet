// Picks the next hatch to open. It's given the findings and never the family, so it can use only
// what the player has already seen.
import ./deduction { Alibi, Knowledge, deduce, deduce_alibi, first_impressions }
import ./family { Family, Robot }
import ./findings { Findings, Spot }
import ./flaws { Flaw, Hatch }
import ./soundness
import ./tree { Tree }

pub data Hint { spot: Spot, reason: Reason }

pub type Reason =
  // One of this robot's suspects has the flaw, and another doesn't.
  | tell_apart(flaw: Flaw, holder: Robot, other: Robot)
  // The heir has the flaw, and may have got it from this robot.
  | trace(flaw: Flaw, heir: Robot)
  // This robot is one of the heir's suspects, and too little is known of it.
  | study(heir: Robot)
  | look_around

// A link that's beyond doubt, and what clears each of the other suspects.
pub data Conclusion { robot: Robot, builder: Robot, alibis: List<(Robot, Alibi)> }

// Every fact that the reason states is so, and any flaw that it names is behind the hatch.
pub spec fn Reason.is_true_of(self, spot: Spot, findings: Findings, family: Family) -> Bool {
  match self {
    :tell_apart(flaw, holder, other) => flaw.hatch == spot.hatch
      and findings.may_have_built(holder, spot.robot)
      and findings.may_have_built(other, spot.robot)
      and family.has(holder, flaw)
      and not family.has(other, flaw)
    :trace(flaw, heir) => flaw.hatch == spot.hatch
      and findings.may_have_built(spot.robot, heir)
      and family.has(heir, flaw)
    :study(heir) => findings.may_have_built(spot.robot, heir)
    :look_around => true
  }
}

// It's the true link, and everyone else on the builder's shelf has a true alibi.
pub spec fn Conclusion.is_true_of(self, family: Family) -> Bool {
  @robot < family.size()
    and family.members[@robot].builder == @builder
    and (every rival in 0..family.size() {
      if rival != @builder and family.generation(rival) == family.generation(@builder) {
        any (suspect, _) in @alibis { suspect == rival }
      }
    })
    and every (suspect, alibi) in @alibis {
      suspect < family.size()
        and suspect != @builder
        and family.generation(suspect) == family.generation(@builder)
        and alibi.is_true_of(suspect, @robot, family)
    }
}

// Returns none once every builder can be worked out.
pub fn pick(findings: Findings) -> Hint? {
  claim never panics
  claim if result is some(hint) {
    hint.spot.robot < findings.size() and not findings.is_open(hint.spot)
  }

  claim every family: Family {
    if findings.is_true_of(family) and result is some(hint) {
      hint.reason.is_true_of(hint.spot, findings, family)
    }
  }

  claim every family: Family {
    if findings.is_true_of(family) {
      (result is none) == every dossier in deduce(findings).dossiers { dossier.suspects.size <= 1 }
    }
  }

  known = deduce(findings)

  // The hatches can't run out while a builder is still in doubt.
  prove every family: Family {
    every robot, dossier in known.dossiers {
      if findings.is_true_of(family) and findings.is_full() { dossier.suspects.size <= 1 }
    }
  } by {
    soundness.open_hatches_leave_one_suspect(findings, family, dossier, robot)
  }

  if known.dossiers.all(dossier => dossier.suspects.size <= 1) { return none }
  spot = try shut_spots(findings).max_by(shut => reasons(known, shut).sum(worth))
  Hint { spot, reason: reasons(known, spot).max_by(worth) else :look_around }
}

// Finds a link that follows from the findings, and that the player's tree doesn't have yet.
pub fn conclude(findings: Findings, tree: Tree) -> Conclusion? {
  require tree.size() == findings.size()
  claim never panics
  claim every family: Family {
    if findings.is_true_of(family) and result is some(conclusion) { conclusion.is_true_of(family) }
  }

  claim if result is some(conclusion) { tree.builders[conclusion.robot] != conclusion.builder }
  claim if result is none {
    every robot, dossier in deduce(findings).dossiers {
      if dossier.suspects is [only] { tree.builders[robot] == only }
    }
  }

  known = deduce(findings)
  for robot in 0..known.size() {
    builder = known.builder(robot) else continue
    if tree.builders[robot] != builder {
      return Conclusion { robot, builder, alibis: alibis(findings, robot, builder) }
    }
  }

  none
}

// Why nobody else on the builder's shelf can have built the robot.
fn alibis(findings: Findings, robot: Robot, builder: Robot) -> List<(Robot, Alibi)> {
  require robot < findings.size()
  proved require deduce(findings).builder(robot) == builder
  claim every elder in 0..findings.size() {
    if findings.generations[elder] + 1 == findings.generations[robot] and elder != builder {
      any (suspect, _) in result { suspect == elder }
    }
  }

  claim every family: Family {
    if findings.is_true_of(family) {
      every (suspect, alibi) in result {
        suspect < family.size()
          and family.generation(suspect) + 1 == family.generation(robot)
          and alibi.is_true_of(suspect, robot, family)
      }
    }
  }

  seen = first_impressions(findings)
  rivals = seen.suspects(robot).filter(suspect => suspect != builder)
  prove every elder, generation in findings.generations {
    if generation + 1 == findings.generations[robot] and elder != builder { rivals.has(elder) }
  }

  rivals.map(suspect => {
    // An alibi that can be read straight off the tags is easier to follow, so it comes first.
    alibi = seen.alibi(suspect, robot) else deduce_alibi(findings, suspect, robot)
    (suspect, alibi else panic("whatever cleared it still does"))
  })
}

fn shut_spots(findings: Findings) -> List<Spot> {
  claim every spot in result { spot.robot < findings.size() and not findings.is_open(spot) }
  claim if result.is_empty() { findings.is_full() }

  var shut = List<Spot>()
  for robot in 0..findings.size() {
    for hatch in Hatch.all {
      spot = Spot { robot, hatch }
      if not findings.is_open(spot) { shut.push(spot) }
    }
  }

  shut
}

// The likelier an inspection is to clear a suspect, the more it's worth.
fn worth(reason: Reason) -> Int {
  match reason {
    :tell_apart(_, _, _) => 20
    :trace(_, _) => 4
    :study(_) => 2
    :look_around => 1
  }
}

// There's no reason to open a hatch whose parts can all be worked out.
fn reasons(known: Knowledge, spot: Spot) -> List<Reason> {
  require spot.robot < known.size()
  claim every reason in result { reason.follows_from(known, spot) }

  robot = spot.robot
  unknown = Flaw.all.filter(
    flaw => flaw.hatch == spot.hatch and not known.has(robot, flaw) and not known.lacks(robot, flaw)
  )
  if unknown.is_empty() { return [] }

  var found: List<Reason> = [:look_around]
  for flaw in unknown {
    holder = known.suspects(robot).first_where(suspect => known.has(suspect, flaw)) else continue
    other = known.suspects(robot).first_where(suspect => known.lacks(suspect, flaw)) else continue
    found.push(:tell_apart(flaw, holder, other))
  }

  for heir in 0..known.size() {
    if known.builder(heir) is not none or not known.suspects(heir).has(robot) { continue }
    found.push(match unknown.first_where(flaw => known.has(heir, flaw)) {
      some(flaw) => :trace(flaw, heir)
      none => :study(heir)
    })
  }

  found
}

// This is `Reason.is_true_of` in terms of what's known, which is all that `reasons` can see.
spec fn Reason.follows_from(self, known: Knowledge, spot: Spot) -> Bool {
  match self {
    :tell_apart(flaw, holder, other) => flaw.hatch == spot.hatch
      and known.suspects(spot.robot).has(holder)
      and known.suspects(spot.robot).has(other)
      and known.has(holder, flaw)
      and known.lacks(other, flaw)
    :trace(flaw, heir) => flaw.hatch == spot.hatch
      and heir < known.size()
      and known.suspects(heir).has(spot.robot)
      and known.has(heir, flaw)
    :study(heir) => heir < known.size() and known.suspects(heir).has(spot.robot)
    :look_around => true
  }
}
