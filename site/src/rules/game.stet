// One case, from the first inspection to the verdict. A game keeps its family private until the
// case is closed. The limits in package.stet keep views from getting at it another way.
import json { Json }
import ./family { Family, Robot }
import ./findings { Findings, Spot }
import ./flaws { Flaw }
import ./hint { Conclusion, Hint }
import ./notes { Note, Notes }
import ./progress
import ./trail { Step }
import ./tree { Objection, Tree }

part harmless
part replaying
part rulebook
part undoing

// The claims here and in stars.stet say 3, 6 and 18 on purpose, and so does rulebook.stet. If they
// used these names, a wrong value would change the claims along with the code, and still be proved.
pub const tries = 3
const spare_inspections = 6

// The hints are sometimes very lucky, and nobody should have to match that.
const lowest_par = 18

pub type Move =
  | inspect(Spot)
  | link(robot: Robot, builder: Robot)
  | unlink(Robot)
  | ask_for_hint
  | present
  | give_up
  | note(Note)
  | rub_out(Note)
  | undo

pub Move is Json

pub type Outcome = open | solved | lost | abandoned

// The game's answer to the latest move.
pub type Remark =
  | suggestion(Hint)
  | conclusion(Conclusion)
  | ready                     // The evidence bears out the whole tree.
  // These three are for when there's no inspection left to suggest, and no link to name.
  | contradiction(Objection)  // What's been seen is already against a link.
  | stumped                   // It's time to guess, and a wrong tree will bring a fresh clue.
  | last_try                  // It's time to guess, and a wrong tree will lose the case.
  | rejection(objection: Objection, cost_a_try: Bool)

pub type Game {
  family: Family,
  pub readonly findings: Findings,
  pub readonly tree: Tree,
  pub readonly par: Size,
  pub readonly spent: Int = 0,
  pub readonly tries_left: Int = tries,
  pub readonly has_used_hint: Bool = false,
  pub readonly outcome: Outcome = :open,
  pub readonly remark: Remark? = none,
  pub readonly notes: Notes = Notes(),
  // The notes that were wrong about the hatches that have just opened. They go when a remark would.
  pub readonly disproved: List<Note> = [],
  // The changes to cables and notes that can still be taken back, with the latest last.
  pub readonly trail: List<Step> = [],
}
  // The evidence never lies.
  claim @findings.is_true_of(@family)
  claim @tree.generations == @family.generations()
  claim 0 <= @spent <= @par + 6
  // Every open hatch was paid for, with an inspection or with half of a try.
  claim @findings.open_count() <= @spent + 2 * (3 - @tries_left)
  claim 0 <= @tries_left <= 3 and (@outcome == :lost) == (@tries_left == 0)
  // Nobody wins with a wrong tree, or loses with the right one.
  claim if @outcome == :solved { @tree.is_right(@family) }
  claim if @outcome == :lost { not @tree.is_right(@family) }
  // Every note is about one of the robots, and none is on an open hatch.
  claim every note: Note {
    if @notes.has(note) {
      note.robot() < @family.size() and not note.is_settled(@findings)
    }
  }
  // No robot is linked to a suspect that's crossed out for it.
  claim every robot, link in @tree.builders {
    if link is some(builder) { not @notes.has(:cross(robot, builder)) }
  }
  // Only a suspect is crossed out, and another is always left.
  claim every robot: Robot {
    every suspect: Robot {
      if @notes.has(:cross(robot, suspect)) {
        @tree.can_link(robot, suspect) and any other: Robot { @notes.suspects(@tree, robot, other) }
      }
    }
  }
  claim every step in @trail { step.fits(@tree) }
  // What the game says is true of this family, and of any other that would look the same so far.
  claim every possible: Family {
    if @findings.is_true_of(possible) and @remark is some(said) {
      said.is_true_of(@findings, @tree, @spent < @par + 6, @tries_left, possible)
    }
  }

pub fn Game.new(family: Family) -> Game {
  claim never panics
  claim terminates
  claim identical(result.family, family) and result.outcome == :open and result.remark is none
  claim result.par >= 18 and result.spent == 0
  claim result.tries_left == 3 and not result.has_used_hint
  claim result.notes.written.is_empty() and result.disproved.is_empty() and result.trail.is_empty()

  // All that's given away is the shelves, and the links that follow from those alone.
  claim every spot: Spot { not result.findings.is_open(spot) }
  claim every robot, link in result.tree.builders {
    link == if family.generation(robot) == 2 { some(0) } else { none }
  }

  par = max(inspections_by_hints(family), lowest_par)
  Game { family, findings: Findings(family), tree: Tree(family.generations()), par }
}

fn inspections_by_hints(family: Family) -> Size {
  claim never panics

  var findings = Findings(family), count = 0
  while hint.pick(findings) is some(next) {
    invariant count == findings.open_count() and findings.size() == family.size()
    decreases findings.shut_count(family.size())

    spec earlier = findings
    findings.open(family, next.spot)
    proof progress.opening_leaves_fewer_shut(findings, earlier, next.spot, family.size())
    count += 1
  }

  count
}

pub fn Game.allowance(self) -> Int { @par + spare_inspections }

pub fn Game.inspections_left(self) -> Int {
  claim result == @par + 6 - @spent

  @allowance() - @spent
}

// What really happened, which is kept back until the case is closed.
pub fn Game.history(self) -> Family? {
  claim (result is none) == (@outcome == :open)
  claim if result is some(told) { identical(told, @family) }

  if @outcome == :open { none } else { @family }
}

pub fn Game.after(self, moves: [Move]) -> Game {
  claim is_replay(self, moves, result)
  claim identical(result, replayed(self, moves))
  claim takes_nothing_back(self, result)

  // A save can hold any moves at all, and is replayed whenever its case is opened.
  claim never panics
  claim terminates

  // Nobody is charged for something that they didn't do.
  claim result.has_used_hint == @has_used_hint or moves.has(:ask_for_hint)
  claim @tries_left - result.tries_left <= moves.count(move => move is :present)
  claim result.spent - @spent <= moves.count(move => move is :inspect(_))

  var game = self
  for at, move in moves {
    invariant is_replay(self, moves[..at], game)
    invariant identical(game, replayed(self, moves[..at]))
    invariant takes_nothing_back(self, game)
    invariant game.has_used_hint == @has_used_hint or moves[..at].has(:ask_for_hint)
    invariant @tries_left - game.tries_left <= moves[..at].count(made => made is :present)
    invariant game.spent - @spent <= moves[..at].count(made => made is :inspect(_))

    game.play(move)
  }

  game
}

// A move that isn't allowed does nothing.
pub fn Game.play(edit self, move: Move) {
  claim obeys_rules(old self, move, self)
  claim never panics
  claim identical(@family, old @family)
  claim if old @outcome != :open { identical(self, old self) }
  claim move is :inspect(_) or @spent == old @spent
  claim move is :inspect(_) | :present or identical(@findings, old @findings)

  // A hint depends on nothing but what was already on the screen.
  claim if old @outcome == :open and move == :ask_for_hint {
    @remark == advice(old @findings, old @tree, old @inspections_left() > 0, old @tries_left)
  }

  if @outcome != :open { return }
  if @carry_out(move) is some(step) { @trail.push(step) }
}

// This and the four moves below return the step that Undo would take back. It's none unless they
// changed a cable or a note.
fn Game.carry_out(edit self, move: Move) -> Step? {
  proved require @outcome == :open
  claim has_effect(old self, move, self)
  claim if move is :link(_, _) | :unlink(_) | :note(_) | :rub_out(_) {
    tells_the_change(old self, result, self)
  } else {
    result is none
  }

  if move is not :note(_) | :rub_out(_) | :undo { @clear_answer() }
  match move {
    :link(robot, builder) => return @link(robot, builder)
    :unlink(robot) => return @unlink(robot)
    :note(note) => return @write(note)
    :rub_out(note) => return @rub_out(note)
    :undo => @undo()
    :inspect(spot) => @inspect(spot)
    :ask_for_hint => {
      @remark = advice(@findings, @tree, @inspections_left() > 0, @tries_left)
      @has_used_hint = true
    }
    :present => @present()
    :give_up => @outcome = :abandoned
  }

  none
}

fn Game.link(edit self, robot: Robot, builder: Robot) -> Step? {
  proved require @outcome == :open and @remark is none

  old_builder = try @tree.builders.get(robot)
  if old_builder == builder or not @tree.link(robot, builder) { return none }
  Step { robot, old_builder, rubbed_out: @notes.rub_out(:cross(robot, builder)) }
}

fn Game.unlink(edit self, robot: Robot) -> Step? {
  proved require @outcome == :open and @remark is none

  some(some(old_builder)) = @tree.builders.get(robot) else return none
  @tree.unlink(robot)
  Step { robot, old_builder }
}

fn Game.write(edit self, note: Note) -> Step? {
  proved require @outcome == :open
  claim is_note(old self, note, self)
  claim tells_the_change(old self, result, self)

  if @notes.has(note) or not @notes.can_write(note, @findings, @tree) { return none }
  robot = note.robot()
  old_builder = @tree.builders[robot]
  if note is :cross(_, suspect) and old_builder == suspect {
    @clear_answer()
    @tree.unlink(robot)
  }

  Step { robot, old_builder, written: note, rubbed_out: @notes.write(note) }
}

fn Game.rub_out(edit self, note: Note) -> Step? {
  rubbed_out = try @notes.rub_out(note)
  Step { robot: note.robot(), old_builder: @tree.builders[note.robot()], rubbed_out }
}

// A cable or a note is put back just as the player would do it, so the same rules apply. Those
// steps aren't kept, since there's no redo.
fn Game.undo(edit self) {
  proved require @outcome == :open
  claim is_undo(old self, self)

  step = @trail.pop() else return
  if step.written is some(note) { _ = @rub_out(note) }
  if @tree.builders[step.robot] != step.old_builder {
    @clear_answer()
    _ = match step.old_builder {
      some(builder) => @link(step.robot, builder)
      none => @unlink(step.robot)
    }
  }

  prove step.fits(@tree) and @tree.builders[step.robot] == step.old_builder
  proof every_cross_has_a_rival(self)
  if step.rubbed_out is some(note) { _ = @write(note) }
}

fn Game.clear_answer(edit self) {
  @remark = none
  @disproved = []
}

pub fn Game.can_inspect(self, spot: Spot) -> Bool {
  spot.robot < @findings.size() and not @findings.is_open(spot) and @inspections_left() > 0
}

fn Game.inspect(edit self, spot: Spot) {
  proved require @remark is none

  // An inspection opens one hatch on one robot, and is only spent if that hatch was shut.
  claim every other: Spot {
    other == spot or @findings.is_open(other) == old @findings.is_open(other)
  }

  claim @spent - old @spent == Int(@findings.is_open(spot)) - Int(old @findings.is_open(spot))
  claim if old @can_inspect(spot) { @findings.is_open(spot) }

  if not @can_inspect(spot) { return }
  @findings.open(@family, spot)
  @spent += 1
  @disproved = settle(edit @notes, edit @trail, @findings)
}

// An open hatch has no notes, and Undo mustn't bring any back. Returns those that were wrong.
fn settle(edit written: Notes, edit steps: List<Step>, seen: Findings) -> List<Note> {
  steps.retain(step => not step.is_settled(seen))
  written.settle(seen)
}

// This isn't a method, so that it has no way to reach the family. Nor is it told how many
// inspections are left, since that follows from par, which comes from the family.
fn advice(findings: Findings, tree: Tree, has_inspections: Bool, tries_left: Int) -> Remark {
  require tree.size() == findings.size()
  claim result is not :rejection(_, _)
  claim if result is :contradiction(_) | :stumped | :last_try {
    hint.conclude(findings, tree) is none
  }

  claim every possible: Family {
    if findings.is_true_of(possible) and tree.generations == possible.generations() {
      result.is_true_of(findings, tree, has_inspections, tries_left, possible)
    }
  }

  next = hint.pick(findings)
  if has_inspections and next is some(suggestion) { return :suggestion(suggestion) }
  if hint.conclude(findings, tree) is some(conclusion) { return :conclusion(conclusion) }
  if next is none { return :ready }
  if tree.first_contradiction(findings) is some(objection) { return :contradiction(objection) }
  if tries_left > 1 { :stumped } else { :last_try }
}

fn Game.present(edit self) {
  proved require @outcome == :open and @remark is none and @disproved.is_empty()
  claim is_verdict(old self, self)
  spec is_whole = old @tree.loose_count() == 0
  claim if is_whole { (@outcome == :solved) == @tree.is_right(@family) }

  // A wrong tree is answered with a flaw that contradicts it, and the player is shown both hatches.
  claim if is_whole and not @tree.is_right(@family) {
    @remark is some(:rejection(objection, _))
      and objection.refutes(@tree, @family)
      and @findings.saw_with(objection.builder, objection.flaw)
      and @findings.saw_without(objection.robot, objection.flaw)
  }

  if @tree.loose_count() > 0 { return }
  prove every robot in 1..@family.size() { @tree.builders[robot] is not none }

  // A contradiction has already been seen and gives nothing away, so it's pointed out for free.
  if @tree.first_contradiction(@findings) is some(objection) {
    @remark = :rejection(objection, false)
    return
  }

  objection = @tree.judge(@family) else {
    @outcome = :solved
    return
  }

  @findings.open(@family, Spot { robot: objection.builder, hatch: objection.flaw.hatch })
  @findings.open(@family, Spot { robot: objection.robot, hatch: objection.flaw.hatch })
  @disproved = settle(edit @notes, edit @trail, @findings)
  @remark = :rejection(objection, true)
  @tries_left -= 1
  if @tries_left == 0 { @outcome = :lost }
  prove settles_notes(old self, self)
  prove costs_a_try(old self, objection, self)
}
