import ../rules/findings { Spot }
import ../rules/samples { findings_behind }

fn narrator() -> Narrator {
  Narrator {
    cast: Character.all,
    findings: findings_behind([(1, :chest), (4, :chest), (4, :belly)]),
  }
}

test "what was seen is worded differently from what was worked out" {
  expect narrator().alibi(1, 4, :not_passed_on(:spoon))
    == "Boris has a spoon for a gear, and Edna doesn’t."
  expect narrator().alibi(2, 3, :not_passed_on(:sock))
    == "Clank must have a sock for a filter, and Dot can’t."
}

test "each sentence has its robots the right way round" {
  expect narrator().alibi(1, 4, :not_new(:sock))
    == "Edna inherited a sock for a filter, which Boris can’t have."
  expect narrator().alibi(2, 3, :two_new(:spoon, :duck))
    == "Clank lacks two of Dot’s flaws: a spoon for a gear and a duck for a pump."
  hint = Hint { spot: Spot { robot: 2, hatch: :belly }, reason: :trace(:sock, 4) }
  expect narrator().reason(hint)
    == "Edna has a sock for a filter. See whether that could have come from Clank."
  expect narrator().reason(Hint { ..hint, reason: :study(4) })
    == "Clank may have built Edna, so find out what it would have passed on."
}
