// What follows from the findings, by steps that a person could take. soundness.stet proves that
// none of them ever reaches a false conclusion. They can miss a true one.
import ./family { Family, Robot, robots }
import ./findings { Findings }
import ./flaws { Flaw }
import ./progress { is_no_setback, is_tidy, open_questions }
import ./soundness { builds_on, covers, describes, holds, is_cleared, lists_each_once, refines }

part sparing

// What's known of one robot. Its suspects are the robots that may yet have built it.
pub data Dossier {
  generation: Size,
  present: List<Flaw>,
  absent: List<Flaw>,
  suspects: List<Robot>,
}

pub type Knowledge { pub readonly dossiers: List<Dossier> }
  claim every dossier in @dossiers {
    every suspect in dossier.suspects { suspect < @dossiers.size }
  }

// Why a suspect can't have built a robot.
pub type Alibi =
  | not_passed_on(Flaw)  // The suspect has it, and the robot doesn't.
  | not_new(Flaw)        // The robot has it from its builder, and the suspect doesn't have it.
  | two_new(Flaw, Flaw)  // The robot has both, and the suspect has neither.

pub spec fn Alibi.is_true_of(self, suspect: Robot, robot: Robot, family: Family) -> Bool {
  match self {
    :not_passed_on(flaw) => family.has(suspect, flaw) and not family.has(robot, flaw)
    :not_new(flaw) => family.members[robot].builder is some(builder)
      and family.has(builder, flaw)
      and not family.has(suspect, flaw)
    :two_new(one, other) => one != other
      and every flaw in [one, other] { family.has(robot, flaw) and not family.has(suspect, flaw) }
  }
}

// A suspect that isn't to be ruled out for a robot, whatever turns up against it.
data Spared { suspect: Robot, robot: Robot }

pub fn deduce(findings: Findings) -> Knowledge {
  claim never panics
  claim terminates
  claim result.size() == findings.size()

  // Whichever family the findings came from, all that's concluded is true of it.
  claim every family: Family {
    if findings.is_true_of(family) { holds(result, family) }
  }

  // No step is left to take. Each suspect is listed once, and no contradiction has been seen in it.
  claim result == first_impressions(findings).settled()
  claim every dossier in result.dossiers { lists_each_once(dossier) }
  claim every robot, dossier in result.dossiers {
    every suspect in dossier.suspects { findings.may_have_built(suspect, robot) }
  } by {
    soundness.nothing_seen_is_lost(findings, result, robot)
    soundness.nothing_seen_is_lost(findings, result, suspect)
  }

  first_impressions(findings).followed_through(none)
}

// What `deduce` knows may have come from ruling this suspect out, so an alibi that was drawn from
// that could go in a circle. This deduces again, with the suspect spared.
pub fn deduce_alibi(findings: Findings, suspect: Robot, robot: Robot) -> Alibi? {
  proved require robot < findings.size()
  proved require first_impressions(findings).suspects(robot).has(suspect)
  claim never panics
  claim terminates
  claim result is not none or deduce(findings).suspects(robot).has(suspect)
  claim every family: Family {
    if findings.is_true_of(family) and result is some(found) {
      found.is_true_of(suspect, robot, family)
    }
  }

  first_impressions(findings).followed_through(Spared { suspect, robot }).alibi(suspect, robot)
}

// Takes steps until they change nothing.
fn Knowledge.followed_through(self, spared: Spared?) -> Knowledge {
  proved require every dossier in @dossiers { is_tidy(dossier) and lists_each_once(dossier) }
  claim never panics
  claim terminates
  claim builds_on(result, self)
  claim every robot, dossier in result.dossiers {
    every suspect in dossier.suspects {
      spared == Spared { suspect, robot }
        or every flaw in result.dossiers[suspect].present { not dossier.absent.has(flaw) }
    }
  }

  // Sparing a suspect keeps it listed, and changes nothing else until it has an alibi.
  claim is_kept(spared, self, result) and (has_alibi(spared, result) or result == @settled())

  var known = self
  loop {
    invariant builds_on(known, self) and is_kept(spared, self, known)
    invariant has_alibi(spared, known) or known.settled() == @settled()
    decreases known.dossiers.sum(open_questions)

    revised = known.revised(spared)
    proof sparing_waits_for_an_alibi(known, spared)
    proof progress.a_change_is_progress(revised.dossiers, known.dossiers)
    if revised == known { return known }
    known = revised
  }
}

// What was seen, with nothing yet made of it.
pub fn first_impressions(findings: Findings) -> Knowledge {
  claim result.size() == findings.size()
  claim every robot, dossier in result.dossiers { covers(dossier, findings, robot) }
  claim every dossier in result.dossiers { is_tidy(dossier) }
  claim every dossier in result.dossiers {
    every elder, generation in findings.generations {
      if generation + 1 == dossier.generation { dossier.suspects.has(elder) }
    }
  }

  claim every family: Family {
    if findings.is_true_of(family) { holds(result, family) }
  }

  Knowledge { dossiers: List.filled_by(findings.size(), robot => first_dossier(findings, robot)) }
}

fn first_dossier(findings: Findings, robot: Robot) -> Dossier {
  require robot < findings.size()
  claim covers(result, findings, robot)
  claim every elder, generation in findings.generations {
    if generation + 1 == result.generation { result.suspects.has(elder) }
  }

  claim is_tidy(result)
  claim every family: Family {
    if findings.is_true_of(family) { describes(result, family, robot) }
  }

  generation = findings.generations[robot]
  Dossier {
    generation,
    present: flaws_where(flaw => findings.saw_with(robot, flaw)),
    absent: flaws_where(flaw => findings.saw_without(robot, flaw)),
    suspects: robots(findings.size())
      .filter(elder => findings.generations[elder] + 1 == generation),
  }
}

// Takes every step that can be taken from what's known so far.
fn Knowledge.revised(self, spared: Spared?) -> Knowledge {
  claim result.size() == @size()
  claim is_kept(spared, self, result)
  claim every robot, dossier in result.dossiers { refines(dossier, @dossiers[robot]) }
  claim every robot, dossier in result.dossiers {
    is_tidy(dossier) and if is_tidy(@dossiers[robot]) { is_no_setback(dossier, @dossiers[robot]) }
  }

  claim every robot, dossier in result.dossiers {
    if lists_each_once(@dossiers[robot]) { lists_each_once(dossier) }
  }

  claim every robot, dossier in result.dossiers {
    every suspect in dossier.suspects {
      spared == Spared { suspect, robot }
        or every flaw in @dossiers[suspect].present { not @dossiers[robot].absent.has(flaw) }
    }
  }

  claim every family: Family {
    if holds(self, family) { holds(result, family) }
  }

  Knowledge { dossiers: List.filled_by(@size(), robot => @revised_dossier(robot, spared)) }
}

fn Knowledge.revised_dossier(self, robot: Robot, spared: Spared?) -> Dossier {
  require robot < @size()
  claim refines(result, @dossiers[robot])
  claim every suspect in @suspects(robot) {
    result.suspects.has(suspect) == stays(self, spared, suspect, robot)
  }

  claim is_tidy(result)
  claim if is_tidy(@dossiers[robot]) { is_no_setback(result, @dossiers[robot]) } by {
    progress.refining_is_no_setback(result, @dossiers[robot])
  }

  claim if lists_each_once(@dossiers[robot]) { lists_each_once(result) }
  claim every family: Family {
    if holds(self, family) { describes(result, family, robot) }
  }

  prove every family: Family {
    if holds(self, family) { soundness.steps_hold(self, family, robot) }
  } by {
    soundness.steps_are_sound(self, family, robot)
  }

  Dossier {
    generation: @generation(robot),
    present: flaws_where(flaw => @must_have(robot, flaw)),
    absent: flaws_where(flaw => @must_lack(robot, flaw)),
    suspects: @remaining_suspects(robot, spared),
  }
}

fn Knowledge.remaining_suspects(self, robot: Robot, spared: Spared?) -> List<Robot> {
  require robot < @size()
  claim result == @suspects(robot).filter(suspect => stays(self, spared, suspect, robot))
  claim every suspect in @suspects(robot) {
    result.has(suspect) == stays(self, spared, suspect, robot)
  }

  @suspects(robot)
    .filter(suspect => spared == Spared { suspect, robot } or @alibi(suspect, robot) is none)
}

fn flaws_where(is_wanted: fn(Flaw) -> Bool) -> List<Flaw> {
  claim every flaw: Flaw { result.has(flaw) == is_wanted(flaw) }
  claim progress.is_in_order(result)

  wanted = Flaw.all.filter(is_wanted)
  proof filter_same(Flaw.all, is_wanted, flaw => wanted.has(flaw))
  wanted
}

pub fn Knowledge.size(self) -> Size { @dossiers.size }

pub fn Knowledge.generation(self, robot: Robot) -> Size { @dossiers[robot].generation }

pub fn Knowledge.suspects(self, robot: Robot) -> [Robot] { @dossiers[robot].suspects }

pub fn Knowledge.has(self, robot: Robot, flaw: Flaw) -> Bool { @dossiers[robot].present.has(flaw) }

pub fn Knowledge.lacks(self, robot: Robot, flaw: Flaw) -> Bool { @dossiers[robot].absent.has(flaw) }

// A robot's builder, if only one suspect is left.
pub fn Knowledge.builder(self, robot: Robot) -> Robot? {
  if @suspects(robot) is [only] { only } else { none }
}

// A robot added a flaw itself if none of its suspects has it.
pub fn Knowledge.added(self, robot: Robot, flaw: Flaw) -> Bool {
  require robot < @size()

  @has(robot, flaw) and @suspects(robot).all(suspect => @lacks(suspect, flaw))
}

// It didn't if it added a different one, or if the flaw is also in a robot of its own generation or
// an earlier one.
pub fn Knowledge.did_not_add(self, robot: Robot, flaw: Flaw) -> Bool {
  require robot < @size()

  if @dossiers[robot].present.any(other => other != flaw and @added(robot, other)) { return true }
  for other in 0..@size() {
    if other != robot and @generation(other) <= @generation(robot) and @has(other, flaw) {
      return true
    }
  }

  false
}

// A robot has what all its suspects have, and what any of its copies inherited.
pub fn Knowledge.must_have(self, robot: Robot, flaw: Flaw) -> Bool {
  require robot < @size()
  claim if @has(robot, flaw) { result }

  if @has(robot, flaw) { return true }
  suspects = @suspects(robot)
  if not suspects.is_empty() and suspects.all(suspect => @has(suspect, flaw)) { return true }
  for heir in 0..@size() {
    if @builder(heir) == robot and @has(heir, flaw) and @did_not_add(heir, flaw) { return true }
  }

  false
}

// A robot lacks a flaw if all of its own have been found, or if it could neither have inherited the
// flaw nor added it. It also lacks what any of its copies lacks, and what was added too late to
// reach it.
pub fn Knowledge.must_lack(self, robot: Robot, flaw: Flaw) -> Bool {
  require robot < @size()
  claim if @lacks(robot, flaw) { result }

  if @lacks(robot, flaw) { return true }
  if @has(robot, flaw) { return false }
  if Flaw.all.count(found => @has(robot, found)) == @generation(robot) { return true }
  if @suspects(robot).all(suspect => @lacks(suspect, flaw)) and @did_not_add(robot, flaw) {
    return true
  }

  for other in 0..@size() {
    if @builder(other) == robot and @lacks(other, flaw) { return true }
    if other != robot and @generation(other) >= @generation(robot) and @added(other, flaw) {
      return true
    }
  }

  false
}

pub fn Knowledge.alibi(self, suspect: Robot, robot: Robot) -> Alibi? {
  require suspect < @size() and robot < @size()

  // No alibi goes in a circle. Suspects are only ever struck off, so while this one is still
  // listed, nothing that's known can have come from ruling it out.
  proved require @suspects(robot).has(suspect)
  claim (result is not none) == is_cleared(self, suspect, robot)
  claim every family: Family {
    if holds(self, family) and result is some(found) { found.is_true_of(suspect, robot, family) }
  } by {
    soundness.did_not_add_is_sound(self, family, robot, family.members[robot].new_flaw)
  }

  if @dossiers[suspect].present.first_where(flaw => @lacks(robot, flaw)) is some(missing) {
    return :not_passed_on(missing)
  }

  extras = @dossiers[robot].present.filter(flaw => @lacks(suspect, flaw))
  first = try extras.first()
  if extras.first_where(flaw => flaw != first) is some(second) { return :two_new(first, second) }
  if @did_not_add(robot, first) { :not_new(first) } else { none }
}
