// The proof that each step in deduction.stet leads from true beliefs to true beliefs, and that
// with every hatch open, they leave no builder in doubt.
import ./deduction { Dossier, Knowledge, first_impressions }
import ./family { Family, Robot }
import ./findings { Findings }
import ./flaws { Flaw }
import ./progress { is_tidy }

pub spec fn holds(known: Knowledge, family: Family) -> Bool {
  known.size() == family.size()
    and every robot, dossier in known.dossiers { describes(dossier, family, robot) }
}

// The dossier is right about every flaw that it lists, and the true builder is still a suspect.
pub spec fn describes(dossier: Dossier, family: Family, robot: Robot) -> Bool {
  dossier.generation == family.generation(robot)
    and (every flaw in dossier.present { family.has(robot, flaw) })
    and (every flaw in dossier.absent { not family.has(robot, flaw) })
    and (every suspect in dossier.suspects { suspect < family.size() })
    and match family.members[robot].builder {
      some(builder) => dossier.suspects.has(builder)
      none => dossier.suspects.is_empty()
    }
}

// Nothing that was seen has been left out, and each suspect is from the shelf above.
pub spec fn covers(dossier: Dossier, findings: Findings, robot: Robot) -> Bool {
  dossier.generation == findings.generations[robot]
    and lists_each_once(dossier)
    and (every flaw: Flaw {
      if findings.saw_with(robot, flaw) { dossier.present.has(flaw) }
    })
    and (every flaw: Flaw {
      if findings.saw_without(robot, flaw) { dossier.absent.has(flaw) }
    })
    and every suspect in dossier.suspects {
      suspect < findings.size() and findings.generations[suspect] + 1 == dossier.generation
    }
}

// Nothing that was known has been forgotten, and there's no new suspect.
pub spec fn refines(later: Dossier, earlier: Dossier) -> Bool {
  later.generation == earlier.generation
    and (every flaw in earlier.present { later.present.has(flaw) })
    and (every flaw in earlier.absent { later.absent.has(flaw) })
    and every suspect in later.suspects { earlier.suspects.has(suspect) }
}

// The later knowledge adds to the earlier, is in good order, and is true wherever that was.
pub spec fn builds_on(later: Knowledge, earlier: Knowledge) -> Bool {
  later.size() == earlier.size()
    and (every robot, dossier in later.dossiers {
      refines(dossier, earlier.dossiers[robot]) and is_tidy(dossier) and lists_each_once(dossier)
    })
    and every family: Family {
      if holds(earlier, family) { holds(later, family) }
    }
}

pub spec fn lists_each_once(dossier: Dossier) -> Bool {
  every later, suspect in dossier.suspects {
    every earlier in 0..later { dossier.suspects[earlier] < suspect }
  }
}

pub spec fn steps_hold(known: Knowledge, family: Family, robot: Robot) -> Bool {
  (every flaw: Flaw {
    if known.must_have(robot, flaw) { family.has(robot, flaw) }
  })
    and (every flaw: Flaw {
      if known.must_lack(robot, flaw) { not family.has(robot, flaw) }
    })
    and (if family.members[robot].builder is some(builder) { known.alibi(builder, robot) is none })
}

pub proof fn steps_are_sound(known: Knowledge, family: Family, robot: Robot) {
  require robot < known.size()
  claim if holds(known, family) { steps_hold(known, family, robot) }

  if not holds(known, family) { return }
  prove every flaw: Flaw {
    if known.must_have(robot, flaw) { family.has(robot, flaw) }
  } by {
    must_have_is_sound(known, family, robot, flaw)
  }

  prove every flaw: Flaw {
    if known.must_lack(robot, flaw) { not family.has(robot, flaw) }
  } by {
    must_lack_is_sound(known, family, robot, flaw)
  }

  builder_has_no_alibi(known, family, robot)
}

proof fn added_is_sound(known: Knowledge, family: Family, robot: Robot, flaw: Flaw) {
  require holds(known, family) and robot < family.size()
  claim if known.added(robot, flaw) { family.members[robot].new_flaw == flaw }
}

pub proof fn did_not_add_is_sound(known: Knowledge, family: Family, robot: Robot, flaw: Flaw) {
  require holds(known, family) and robot < family.size()
  claim if known.did_not_add(robot, flaw) { family.members[robot].new_flaw != flaw }
}

proof fn must_have_is_sound(known: Knowledge, family: Family, robot: Robot, flaw: Flaw) {
  require holds(known, family) and robot < family.size()
  claim if known.must_have(robot, flaw) { family.has(robot, flaw) }

  prove every heir in 0..known.size() {
    if known.did_not_add(heir, flaw) { family.members[heir].new_flaw != flaw }
  }
}

proof fn must_lack_is_sound(known: Knowledge, family: Family, robot: Robot, flaw: Flaw) {
  require holds(known, family) and robot < family.size()
  claim if known.must_lack(robot, flaw) { not family.has(robot, flaw) }

  a_full_count_leaves_no_room(known, family, robot, flaw)
  did_not_add_is_sound(known, family, robot, flaw)
  prove every other in 0..known.size() {
    if known.added(other, flaw) { family.members[other].new_flaw == flaw }
  } by {
    added_is_sound(known, family, other, flaw)
  }

  prove every heir in 0..known.size() {
    if known.builder(heir) == robot and known.lacks(heir, flaw) { not family.has(robot, flaw) }
  }

  prove every other in 0..known.size() {
    if other != robot
        and known.generation(other) >= known.generation(robot)
        and known.added(other, flaw) {
      not family.has(robot, flaw)
    }
  }
}

proof fn builder_has_no_alibi(known: Knowledge, family: Family, robot: Robot) {
  require holds(known, family) and robot < family.size()
  claim if family.members[robot].builder is some(builder) { known.alibi(builder, robot) is none }
}

// Enough is known to give the suspect an alibi.
pub spec fn is_cleared(known: Knowledge, suspect: Robot, robot: Robot) -> Bool {
  (any flaw: Flaw { known.has(suspect, flaw) and known.lacks(robot, flaw) }) or any flaw: Flaw {
    is_extra(known, suspect, robot, flaw)
      and (known.did_not_add(robot, flaw)
        or any other: Flaw { other != flaw and is_extra(known, suspect, robot, other) })
  }
}

spec fn is_extra(known: Knowledge, suspect: Robot, robot: Robot, flaw: Flaw) -> Bool {
  known.has(robot, flaw) and known.lacks(suspect, flaw)
}

pub proof fn nothing_seen_is_lost(findings: Findings, known: Knowledge, robot: Robot) {
  require robot < known.size() and builds_on(known, first_impressions(findings))
  claim covers(known.dossiers[robot], findings, robot)
}

pub proof fn an_alibi_lasts(later: Knowledge, earlier: Knowledge, suspect: Robot, robot: Robot) {
  require later.size() == earlier.size() and suspect < later.size() and robot < later.size()
  require every other, dossier in later.dossiers { refines(dossier, earlier.dossiers[other]) }
  claim if is_cleared(earlier, suspect, robot) { is_cleared(later, suspect, robot) }

  prove every flaw: Flaw {
    if earlier.added(robot, flaw) { later.added(robot, flaw) }
  }

  prove every flaw: Flaw {
    if earlier.did_not_add(robot, flaw) { later.did_not_add(robot, flaw) }
  }
}

pub proof fn open_hatches_leave_one_suspect(
  findings: Findings,
  family: Family,
  dossier: Dossier,
  robot: Robot,
) {
  require findings.is_true_of(family) and findings.is_full() and lists_each_once(dossier)
  require every suspect in dossier.suspects { findings.may_have_built(suspect, robot) }
  claim dossier.suspects.size <= 1

  [one, other, ..] = dossier.suspects else return
  open_hatches_leave_only_the_builder(findings, family, one, robot)
  open_hatches_leave_only_the_builder(findings, family, other, robot)
}

// Anyone else on the builder's shelf added a flaw that the robot lacks, so the puzzle is fair.
proof fn open_hatches_leave_only_the_builder(
  findings: Findings,
  family: Family,
  elder: Robot,
  robot: Robot,
) {
  require findings.is_true_of(family) and findings.is_full()
  claim if findings.may_have_built(elder, robot) { family.members[robot].builder == elder }

  if not findings.may_have_built(elder, robot) { return }
  flaw = family.members[elder].new_flaw
  prove findings.saw_with(elder, flaw) and findings.saw_with(robot, flaw)
}

// If a robot has a flaw that isn't known yet, then fewer are known than its generation has.
proof fn a_full_count_leaves_no_room(known: Knowledge, family: Family, robot: Robot, flaw: Flaw) {
  require holds(known, family) and robot < family.size()
  claim if family.has(robot, flaw) and not known.has(robot, flaw) {
    Flaw.all.count(found => known.has(robot, found)) < known.generation(robot)
  }

  part_is_smaller(known.dossiers[robot].present, family.members[robot].flaws, flaw)
}

proof fn part_is_smaller(part: [Flaw], whole: [Flaw], missing: Flaw) {
  require every flaw in part { whole.has(flaw) }
  claim if whole.has(missing) and not part.has(missing) {
    Flaw.all.count(flaw => part.has(flaw)) < whole.size
  }

  kinds_are_at_most_size(whole)
}

proof fn kinds_are_at_most_size(flaws: [Flaw]) {
  claim Flaw.all.count(flaw => flaws.has(flaw)) <= flaws.size

  if not flaws.is_empty() {
    // The first item adds at most one kind to those of the rest.
    prove every flaw: Flaw {
      flaws.has(flaw) == (flaw == flaws[0] or flaws[1..].has(flaw))
    }

    kinds_are_at_most_size(flaws[1..])
  }
}
