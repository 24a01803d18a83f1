test "a copy has its builder's flaws and one more" {
  var family = Family(:spoon)
  family.build(0, :sock)
  family.build(0, :duck)
  family.build(1, :wires)
  expect family.members[3].flaws == [:spoon, :sock, :wires]
  expect family.generations() == [1, 2, 2, 3]
}

test "a workshop has fourteen different flaws, in five generations that fit their shelves" (
  seed: Int,
) {
  family = generate(seed)
  expect Set.of(family.members.map(member => member.new_flaw)).size == 14
  expect family.generations().max() == 5
  for generation in 1..=5 {
    expect 1 <= family.generations().count(it => it == generation) <= 4
  }
}

test "different seeds give different workshops" { expect generate(1) != generate(2) }
