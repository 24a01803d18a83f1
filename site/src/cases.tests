// A link holds only a case's number, and a save only that and its moves. So if one of these tests
// fails, the change has given people a different puzzle from the one that they shared or saved.
// The expected values were recorded from the game as it was first published.
import test_tabs { css, open_blank_tab, open_tab }
import ./player { give_up, has_cable }
import ./rules/family { generate, robot_count, robots }
import ./rules/game { Game }
import ./rules/samples { moves_by_hints }
import ./rules/save { last_number }
import ./story/cast

// Stands for a series of numbers that's too long to write out.
type Fingerprint { value: u32 = 0 }

fn Fingerprint.add(edit self, number: Int) {
  @value = u32((Int(@value) * 1_000_003 + number + 1) % 4_294_967_291)
}

fn story(number: Int) -> List<Text> {
  names = cast.deal(number).map(character => character.title)
  var scenes = List<Text>()
  for robot, member in generate(number).members {
    builder = member.builder.map(elder => "{names[elder]}>") else ""
    scenes.push("{builder}{names[robot]} {member.new_flaw.name}")
  }

  scenes
}

test "case 12 keeps its family, its names and its par" {
  expect story(12) == [
    "Clank hanger", "Clank>Hob daisy", "Clank>Jinx teapot", "Hob>Boris carrot", "Hob>Dot duck",
    "Hob>Ada wires", "Jinx>Ivy candle", "Ada>Klaus cookie", "Dot>Mabel sock", "Boris>Fizz spoon",
    "Boris>Gus button", "Fizz>Nub pickle", "Fizz>Edna banana", "Gus>Lug egg",
  ]
  expect Game(generate(12)).par == 24
}

test "every case keeps its family and its names" {
  set_time_limit(240s)
  var families = Fingerprint {}, names = Fingerprint {}
  for number in 1..=last_number {
    for member in generate(number).members {
      families.add(member.builder else robot_count)
      families.add(Int(member.new_flaw))
    }

    for character in cast.deal(number) { names.add(Int(character)) }
  }

  expect families.value == 3691743423
  expect names.value == 4088338335
}

// The flaw that's cited decides which hatches a verdict opens, and so what later moves cost.
test "a sample of cases keep their pars, and their answers to a player who only guesses" {
  set_time_limit(120s)
  var pars = Fingerprint {}, answers = Fingerprint {}
  earliest = List.filled_by(100, at => at + 1)
  scattered = List.filled_by(100, at => last_number - at * 9973)
  for number in earliest + scattered {
    var played = Game(generate(number))
    pars.add(played.par)
    for robot in 1..robot_count { guess_builder(edit played, robot) }
    for _ in 0..20 {
      played.play(:present)
      some(:rejection(objection, _)) = played.remark else break
      for part in [objection.robot, Int(objection.flaw), played.tries_left] { answers.add(part) }
      guess_builder(edit played, objection.robot)
    }
  }

  expect pars.value == 1551811905
  expect answers.value == 3563188346
}

test "the first 200 cases keep the hatches and links that their hints name" {
  set_time_limit(120s)
  var named = Fingerprint {}
  for number in 1..=200 {
    for move in moves_by_hints(Game(generate(number))) {
      parts: List<Int> = match move {
        :inspect(spot) => [spot.robot, Int(spot.hatch)]
        :link(robot, builder) => [robot, builder]
        else => panic("a hint names only hatches and links")
      }

      for part in parts { named.add(part) }
    }
  }

  expect named.value == 1428732923
}

// Moves a robot's cable on to the next robot on the shelf above.
fn guess_builder(edit played: Game, robot: Size) {
  elders = robots(robot_count).filter(elder => played.tree.can_link(robot, elder))
  current = elders.find_where(elder => played.tree.builders[robot] == elder) else 0
  played.play(:link(robot, elders[(current + 1) % elders.size]))
}

test "a link to the last case opens the same puzzle in a browser" with test_tabs {
  tab = open_tab("/?case=999999")
  expect tab.texts(css(".meter p")) == ["28 inspections left", "0 spent, par 22"]
  give_up(tab)
  expect tab.texts(css(".pedigree .name"))[..4] == ["Boris", "Nub", "Hob", "Edna"]
  names = cast.deal(999_999).map(character => character.title)
  tab.click(css(".pedigree button", text: "Jinx"))
  for robot, member in generate(999_999).members {
    expect tab.is_visible("{names[robot]}, the first with {member.new_flaw.phrase}")
    if member.builder is some(builder) { expect has_cable(tab, names[builder], names[robot]) }
  }
}

test "a save from the first version is replayed to the same game" with test_tabs {
  moves = [
    `{"inspect":{"robot":1,"hatch":"chest"}},"ask_for_hint"`,
    `{"link":[4,1]},{"link":[5,1]},{"link":[6,2]},{"link":[7,2]},{"link":[8,7]}`,
    `{"link":[9,5]},{"link":[10,5]},{"link":[11,8]},{"link":[12,9]},{"link":[13,9]}`,
    `"present",{"inspect":{"robot":8,"hatch":"head"}},{"unlink":13}`,
  ].join(",")
  tab = open_blank_tab()
  tab.store(:local, "casebook", `{"latest":12,"moves":[[1,[` + moves + `]],[12,["give_up"]]]}`)
  tab.visit("/")
  expect tab.is_visible("Case 12") and tab.is_visible("The inventor builds Clank")

  tab.visit("/?case=1")
  expect tab.texts(css(".meter p")) == ["24 inspections left", "1 spent, par 19"]
  expect tab.name_of(css(".is-contradicted")) == "Fizz built Ivy"
  expect tab.texts(css(".robot:has(.loose) .name")) == ["Hob"]
}
