// The proof that a spared suspect still gets an alibi, if it would have been ruled out. Until it
// has one, each round of deduction goes just as it would with nobody spared.
part of deduction

// What's known once no step is left to take, with nobody spared.
spec fn Knowledge.settled(self) -> Knowledge {
  decreases @dossiers.sum(open_questions)

  revised = @revised(none)
  if revised.dossiers.sum(open_questions) < @dossiers.sum(open_questions) {
    revised.settled()
  } else {
    self
  }
}

spec fn is_kept(spared: Spared?, earlier: Knowledge, later: Knowledge) -> Bool {
  if spared is some(it)
      and it.robot < earlier.size()
      and earlier.suspects(it.robot).has(it.suspect) {
    it.robot < later.size() and later.suspects(it.robot).has(it.suspect)
  } else {
    true
  }
}

spec fn has_alibi(spared: Spared?, known: Knowledge) -> Bool {
  spared is some(it)
    and it.suspect < known.size()
    and it.robot < known.size()
    and is_cleared(known, it.suspect, it.robot)
}

spec fn stays(known: Knowledge, spared: Spared?, suspect: Robot, robot: Robot) -> Bool {
  spared == Spared { suspect, robot } or not is_cleared(known, suspect, robot)
}

proof fn sparing_waits_for_an_alibi(known: Knowledge, spared: Spared?) {
  claim has_alibi(spared, known) or known.revised(spared) == known.revised(none)
  claim if has_alibi(spared, known) { has_alibi(spared, known.revised(spared)) }

  if spared is some(it) and has_alibi(spared, known) {
    soundness.an_alibi_lasts(known.revised(spared), known, it.suspect, it.robot)
    return
  }

  prove every robot in 0..known.size() {
    known.revised_dossier(robot, spared) == known.revised_dossier(robot, none)
  } by {
    filter_same(
      known.suspects(robot),
      suspect => stays(known, spared, suspect, robot),
      suspect => stays(known, none, suspect, robot),
    )
  }
}
