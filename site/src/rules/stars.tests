import ./family { generate }
import ./findings { Spot }
import ./flaws { Hatch }

test "par itself earns the star, and one more inspection doesn't" {
  over_par = each(0, 1)
  var played = Game(generate(1))
  for count in 0..played.par + over_par {
    played.play(:inspect(Spot { robot: count / 3, hatch: Hatch.all[count % 3] }))
  }

  expect earned(played).is_empty()
  for robot, member in generate(1).members {
    if member.builder is some(builder) { played.play(:link(robot, builder)) }
  }

  played.play(:present)
  expect earned(played).has(:within_par) == (over_par == 0)
}
