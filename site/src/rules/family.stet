// What really happened in the workshop: who built whom, and what each of them got wrong.
import random
import ./flaws { Flaw }

pub const robot_count = 14

// Robots are numbered in the order that they were built.
pub type Robot = Size

// The first `count` robots.
pub fn robots(count: Size) -> List<Robot> {
  claim every robot: Robot { result.has(robot) == (robot < count) }

  List.filled_by(count, robot => robot)
}

// The first robot has no builder among the robots, since the inventor made it.
pub data Member { builder: Robot?, new_flaw: Flaw, flaws: List<Flaw> }

pub type Family { pub readonly members: List<Member> }
  // A robot's flaws are exactly its builder's flaws, plus one.
  claim every robot, member in @members {
    match member.builder {
      some(builder) =>
        builder < robot and member.flaws == @members[builder].flaws + [member.new_flaw]
      none => robot == 0 and member.flaws == [member.new_flaw]
    }
  }
  // That one appears nowhere earlier.
  claim every robot, member in @members {
    every earlier in 0..robot { not @members[earlier].flaws.has(member.new_flaw) }
  }
  // Any other robot that has it is of a later generation, which is what makes the tree traceable.
  claim every robot, member in @members {
    every other, heir in @members {
      if other != robot and heir.flaws.has(member.new_flaw) { heir.flaws.size > member.flaws.size }
    }
  }

pub fn Family.new(flaw: Flaw) -> Family {
  Family { members: [Member { builder: none, new_flaw: flaw, flaws: [flaw] }] }
}

pub fn Family.size(self) -> Size { @members.size }

pub fn Family.has(self, robot: Robot, flaw: Flaw) -> Bool { @members[robot].flaws.has(flaw) }

// The first robot is of generation 1, so this is also how many flaws a robot has.
pub fn Family.generation(self, robot: Robot) -> Size { @members[robot].flaws.size }

pub fn Family.generations(self) -> List<Size> { @members.map(member => member.flaws.size) }

pub spec fn Family.is_free_of(self, flaw: Flaw) -> Bool {
  every member in @members { not member.flaws.has(flaw) }
}

pub fn Family.build(edit self, builder: Robot, new_flaw: Flaw) {
  require builder < @size()
  proved require @is_free_of(new_flaw)
  claim @size() == old @size() + 1
  claim every flaw: Flaw {
    if flaw != new_flaw and old @is_free_of(flaw) { @is_free_of(flaw) }
  }

  flaws = @members[builder].flaws + [new_flaw]
  @members.push(Member { builder, new_flaw, flaws })
}

// The ways to spread the robots over five generations. A shelf has room for four.
const shapes: [[Size; robot_count]; 5] = [
  [1, 2, 2, 2, 3, 3, 3, 3, 4, 4, 4, 4, 5, 5],
  [1, 2, 2, 2, 3, 3, 3, 4, 4, 4, 4, 5, 5, 5],
  [1, 2, 2, 2, 3, 3, 3, 3, 4, 4, 4, 5, 5, 5],
  [1, 2, 2, 3, 3, 3, 3, 4, 4, 4, 4, 5, 5, 5],
  [1, 2, 2, 3, 3, 3, 4, 4, 4, 4, 5, 5, 5, 5],
]

// Everyone has a place on one of the five shelves, and no shelf is empty or overfull.
spec fn fits_shelves(generations: [Size]) -> Bool {
  (every generation in generations { 1 <= generation <= 5 })
    and every shelf in 1..=5 { 1 <= generations.count(it => it == shelf) <= 4 }
}

spec fn has_elder(generations: [Size], robot: Robot) -> Bool {
  any elder in 0..robot { generations[elder] == generations[robot] - 1 }
}

fn shape(number: Size) -> [Size] {
  require number < shapes.size
  claim result.size == robot_count and result[0] == 1
  claim fits_shelves(result)
  claim every robot in 1..robot_count { has_elder(result, robot) }

  shapes[number]
}

// Each robot's builder is drawn by itself, so a robot's number says nothing about who built it.
pub fn generate(seed: Int) -> Family {
  claim never panics
  claim terminates
  claim result.size() == robot_count
  claim fits_shelves(result.generations())

  var rng = random.new(seed)
  flaws = rng.sample(Flaw.all, robot_count)
  prove every later in 0..robot_count {
    every earlier in 0..later { flaws[earlier] != flaws[later] }
  }

  generations = shape(rng.below(shapes.size))
  var family = Family(flaws[0])
  for robot in 1..robot_count {
    invariant family.generations() == generations[..robot]
    invariant every later in robot..robot_count { family.is_free_of(flaws[later]) }

    family.build(draw_builder(edit rng, generations, robot), flaws[robot])
  }

  family
}

fn draw_builder(edit rng: random.Rng, generations: [Size], robot: Robot) -> Robot {
  proved require robot < generations.size and has_elder(generations, robot)
  claim never panics
  claim result < robot and generations[result] == generations[robot] - 1

  var elders = List<Robot>()
  for elder in 0..robot {
    invariant not elders.is_empty()
      or every earlier in 0..elder { generations[earlier] != generations[robot] - 1 }

    if generations[elder] == generations[robot] - 1 { elders.push(elder) }
  }

  // `below` is promised to draw the same in later versions of Stet, and `choice` isn't.
  elders[rng.below(elders.size)]
}
