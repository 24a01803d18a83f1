// The proof that the game's two open-ended loops do end. Each round of deduction that changes
// anything leaves fewer questions open, and each hint that's followed leaves fewer hatches shut.
import ./deduction { Dossier }
import ./findings { Findings, Spot }
import ./flaws { Flaw }
import ./soundness { refines }

spec fn unlisted(flaws: [Flaw]) -> Int { Flaw.all.count(flaw => not flaws.has(flaw)) }

pub spec fn open_questions(dossier: Dossier) -> Int {
  claim result >= 0

  unlisted(dossier.present) + unlisted(dossier.absent) + dossier.suspects.size
}

// The flaws are in the order of their table, so two such lists with the same flaws are equal.
pub spec fn is_in_order(flaws: [Flaw]) -> Bool { flaws == Flaw.all.filter(flaw => flaws.has(flaw)) }

pub spec fn is_tidy(dossier: Dossier) -> Bool {
  is_in_order(dossier.present) and is_in_order(dossier.absent)
}

pub spec fn is_no_setback(later: Dossier, earlier: Dossier) -> Bool {
  later == earlier or open_questions(later) < open_questions(earlier)
}

pub proof fn refining_is_no_setback(later: Dossier, earlier: Dossier) {
  require is_tidy(later) and is_tidy(earlier) and refines(later, earlier)
  require later.suspects == earlier.suspects or later.suspects.size < earlier.suspects.size
  claim is_no_setback(later, earlier)

  a_longer_list_leaves_fewer_out(later.present, earlier.present)
  a_longer_list_leaves_fewer_out(later.absent, earlier.absent)
}

proof fn a_longer_list_leaves_fewer_out(later: [Flaw], earlier: [Flaw]) {
  require is_in_order(later) and is_in_order(earlier)
  require every flaw in earlier { later.has(flaw) }
  claim later == earlier or unlisted(later) < unlisted(earlier)

  if later.first_where(flaw => not earlier.has(flaw)) is some(extra) {
    fewer_are_left_out(Flaw.all, later, earlier, extra)
  } else {
    filter_same(Flaw.all, flaw => later.has(flaw), flaw => earlier.has(flaw))
  }
}

proof fn fewer_are_left_out(among: [Flaw], later: [Flaw], earlier: [Flaw], extra: Flaw) {
  require every flaw in earlier { later.has(flaw) }
  require later.has(extra) and not earlier.has(extra)
  claim among.count(flaw => not later.has(flaw)) + Int(among.has(extra))
    <= among.count(flaw => not earlier.has(flaw))

  if not among.is_empty() {
    fewer_are_left_out(among[..among.size - 1], later, earlier, extra)
  }
}

pub proof fn a_change_is_progress(later: [Dossier], earlier: [Dossier]) {
  require later.size == earlier.size
  require every robot, dossier in later { is_no_setback(dossier, earlier[robot]) }
  claim later.sum(open_questions) <= earlier.sum(open_questions)
  claim later == earlier or later.sum(open_questions) < earlier.sum(open_questions)

  if not later.is_empty() {
    a_change_is_progress(later[..later.size - 1], earlier[..later.size - 1])
  }
}

pub proof fn opening_leaves_fewer_shut(
  later: Findings,
  earlier: Findings,
  spot: Spot,
  count: Size,
) {
  require later.is_open(spot) and not earlier.is_open(spot)
  require every other: Spot {
    other == spot or later.is_open(other) == earlier.is_open(other)
  }

  claim later.shut_count(count) == earlier.shut_count(count) - Int(spot.robot < count)

  if count > 0 { opening_leaves_fewer_shut(later, earlier, spot, count - 1) }
}
