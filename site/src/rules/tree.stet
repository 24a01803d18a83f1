// The family tree as the player has drawn it, and the flaws that can be held against it.
import ./family { Family, Robot, robots }
import ./findings { Findings }
import ./flaws { Flaw }

pub type Tree { pub readonly generations: List<Size>, pub readonly builders: List<Robot?> }
  claim @builders.size == @generations.size
  // Each link goes up by one generation, so no robot can be its own ancestor.
  claim every robot, link in @builders {
    if link is some(builder) {
      builder < @generations.size and @generations[builder] + 1 == @generations[robot]
    }
  }

// The builder has this flaw and the robot doesn't, so the one can't have built the other.
pub data Objection { robot: Robot, builder: Robot, flaw: Flaw }

// Only the first robot can have built the second generation, so those links come ready made.
pub fn Tree.new(generations: [Size]) -> Tree {
  claim result.generations == generations

  var tree = Tree { generations, builders: List.filled(generations.size, none) }
  for robot in 0..generations.size { _ = tree.link(robot, 0) }
  tree
}

pub fn true_tree(family: Family) -> Tree {
  claim result.is_right(family)

  Tree { generations: family.generations(), builders: family.members.map(member => member.builder) }
}

pub fn Tree.size(self) -> Size { @builders.size }

pub fn Tree.can_link(self, robot: Robot, builder: Robot) -> Bool {
  robot < @size() and builder < @size() and @generations[builder] + 1 == @generations[robot]
}

pub fn Tree.link(edit self, robot: Robot, builder: Robot) -> Bool {
  if not @can_link(robot, builder) { return false }
  @builders[robot] = builder
  true
}

pub fn Tree.unlink(edit self, robot: Robot) {
  if robot < @size() { @builders[robot] = none }
}

// Whether a robot is still waiting to be given a builder.
pub fn Tree.is_loose(self, robot: Robot) -> Bool { robot != 0 and @builders[robot] is none }

pub fn Tree.loose_count(self) -> Size { robots(@size()).count(robot => @is_loose(robot)) }

pub spec fn Tree.is_right(self, family: Family) -> Bool {
  every robot, member in family.members { @builders[robot] == member.builder }
}

pub spec fn Objection.refutes(self, tree: Tree, family: Family) -> Bool {
  @robot < tree.size()
    and @builder < tree.size()
    and tree.builders[@robot] == @builder
    and family.has(@builder, @flaw)
    and not family.has(@robot, @flaw)
}

// The player has seen a flaw in this robot's supposed builder, and a sound part in its place here.
pub spec fn Tree.is_contradicted(self, findings: Findings, robot: Robot) -> Bool {
  @builders[robot] is some(builder) and any flaw: Flaw {
    findings.saw_with(builder, flaw) and findings.saw_without(robot, flaw)
  }
}

pub spec fn Tree.has_contradiction(self, findings: Findings) -> Bool {
  any robot in 0..@size() { @is_contradicted(findings, robot) }
}

// The objection is to one of the tree's links, and the player has seen both halves of it.
pub spec fn Objection.is_shown(self, tree: Tree, findings: Findings) -> Bool {
  @robot < tree.size()
    and tree.builders[@robot] == @builder
    and findings.saw_with(@builder, @flaw)
    and findings.saw_without(@robot, @flaw)
}

// An objection to a robot's link that the findings alone make. The page stripes such a cable.
pub fn Tree.contradiction(self, findings: Findings, robot: Robot) -> Objection? {
  claim (result is not none) == @is_contradicted(findings, robot)
  claim if result is some(objection) {
    objection.robot == robot and objection.is_shown(self, findings)
  }

  // A true link is never marked as wrong.
  claim every family: Family {
    if findings.is_true_of(family) and @generations == family.generations() and result is not none {
      @builders[robot] != family.members[robot].builder
    }
  }

  builder = try @builders[robot]
  flaw = try Flaw.all.first_where(
    flaw => findings.saw_with(builder, flaw) and findings.saw_without(robot, flaw)
  )
  Objection { robot, builder, flaw }
}

pub fn Tree.first_contradiction(self, findings: Findings) -> Objection? {
  claim (result is not none) == @has_contradiction(findings)
  claim if result is some(objection) { objection.is_shown(self, findings) }

  for robot in 0..@size() {
    if @contradiction(findings, robot) is some(objection) { return objection }
  }

  none
}

// Finds the earliest wrong link. The flaw that its builder added is the one to cite, since only
// that builder's own copies have it.
pub fn Tree.judge(self, family: Family) -> Objection? {
  proved require @generations == family.generations()
  claim if @loose_count() == 0 { (result is none) == @is_right(family) }
  claim if result is some(objection) { objection.refutes(self, family) }

  for robot, member in family.members {
    builder = @builders[robot] else continue
    if member.builder != builder {
      return Objection { robot, builder, flaw: family.members[builder].new_flaw }
    }
  }

  none
}
