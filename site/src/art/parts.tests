test "no two parts look the same, whether they're sound or flawed" {
  drawings = Flaw.all.map(sound_shapes) + Flaw.all.map(flawed_shapes)
  for drawing in drawings { expect drawings.count(other => other == drawing) == 1 }
}
