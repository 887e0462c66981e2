// Works out what would make each value vary.
//
// The graph's nodes are the values, and then some facts about control flow, such as "this `if`
// splits the group". A fact holds if its node varies. It's built in one walk over the text, and the
// cycles that loops make are left for the search to settle.

import ./flow { Flow }
import ./spread { Link, Spread }
import ./ssa { Ssa, Step, zero }

// A value, or the number of values plus an index in `facts`.
pub type Node = u32

// Nothing links to this, so it stands for a fact that's known to be false.
const never_true: Node = zero

// The numbers are positions of instructions.
pub type Fact =
  | pixels_differ       // The root of all variation.
  | any_of              // One of the facts that link to this holds.
  | splits(u32)         // This `if` sends pixels both ways.
  | some_continue(u32)  // Some pixels take this `continue`, while others go on with the round.
  | some_break(u32)     // Some pixels take this `break`, while others stay in the loop.
  | some_stop(u32)      // Some pixels take this `stop`, while others go on.

// A `wait`, and the fact that some of the group's pixels are inactive there.
pub data Wait { at: u32, is_split: Node }

pub data Dependences { facts: List<Fact>, waits: List<Wait>, spread: Spread }

pub fn Dependences.of(flow: Flow, ssa: Ssa) -> Dependences {
  var walk = Walk { first_fact: u32(ssa.origins.size) }
  root = walk.add_fact(:pixels_differ)

  // Whether pixels get to the next block by different paths, or at different times.
  var arrive_apart = never_true
  for block in 0..flow.blocks.size {
    for merge in ssa.merges.row(block) {
      walk.link(arrive_apart, merge.result)
      for input in ssa.inputs(merge, flow, block) { walk.link(input, merge.result) }
    }

    for step in ssa.steps.row(block) { walk.add_step(step, ssa, root) }
    arrive_apart = walk.cross_exit(flow, ssa, block)
  }

  spread = Spread.of(ssa.origins.size + walk.facts.size, take walk.links, root)
  Dependences { facts: take walk.facts, waits: take walk.waits, spread }
}

// The reasons why some pixels may be inactive at a point.
type Absences {
  in_other_arm: Node = never_true,  // They took another arm of an `if` in the innermost loop.
  skipping: Node = never_true,      // They took a `continue` in this round of that loop.
  outside_loop: Node = never_true,  // They have left that loop, or never entered it.
  stopped: Node = never_true,
}

// An `if` or a `loop` that the walk is inside. `is_uneven` says that the `if` splits the group, or
// that pixels leave the loop at different times.
type Open { entry: Absences, is_uneven: Node, after_first_arm: Absences = Absences {} }

type Walk {
  first_fact: Node,
  facts: List<Fact> = [],
  links: List<Link> = [],
  waits: List<Wait> = [],
  here: Absences = Absences {},
  branches: List<Open> = [],
  loops: List<Open> = [],
}

fn Walk.add_step(edit self, step: Step, ssa: Ssa, root: Node) {
  match step.op.kind {
    :per_pixel | :atomic_edit => @link(root, step.result)

    // The pixels run in step, so those that read the same address at once get the same word.
    :calculation | :memory_read => for operand in step.operands {
      if ssa.origins[operand] is not :literal(_) { @link(operand, step.result) }
    }
    :effect => if step.op is :wait {
      is_split = @group_is_split()
      @waits.push(Wait { at: step.at, is_split })
    }
    :vote | :control => {}
  }
}

// Moves past a block's exit, and returns whether pixels arrive apart at the block after it.
fn Walk.cross_exit(edit self, flow: Flow, ssa: Ssa, block: Int) -> Node {
  (at, is_reached) = (flow.blocks[block].end, flow.is_reached[block])
  match flow.blocks[block].exit {
    :begin_if => {
      condition = ssa.steps.row(block).last().map(step => step.operands[0]) else never_true
      splits = @follows(:splits(at), condition)
      @branches.push(Open { entry: @here, is_uneven: splits })
      @here.in_other_arm = @either(@here.in_other_arm, splits)
    }
    :begin_else => {
      edit branch = @branches[@branches.size - 1]
      branch.after_first_arm = @here
      @here.skipping = branch.entry.skipping
      @here.stopped = branch.entry.stopped
    }
    :end_if => {
      branch = @branches.pop() else panic("a Shader nests properly")
      skipping = @either(branch.after_first_arm.skipping, @here.skipping)
      stopped = @either(branch.after_first_arm.stopped, @here.stopped)
      @here = Absences { ..branch.entry, skipping, stopped }
      return branch.is_uneven
    }
    :begin_loop => @enter_loop()
    :begin_next => return replace(edit @here.skipping, never_true)
    :end_loop => {
      ended = @loops.pop() else panic("a Shader nests properly")
      @link(@here.stopped, ended.entry.stopped)
      @here = ended.entry
      return ended.is_uneven
    }

    // Even a break under a shared condition is uneven if some pixels have skipped past it.
    :leave_loop => if is_reached {
      some_break = @follows(:some_break(at), @round_is_split())
      @link(some_break, @loops[@loops.size - 1].is_uneven)
    }
    :skip_round => if is_reached {
      @here.skipping = @follows(:some_continue(at), @round_is_split())
    }
    :stop => if is_reached { @here.stopped = @follows(:some_stop(at), @group_is_split()) }
    :finish => {}
  }

  never_true
}

// A `break` or a `stop` later in the loop leaves pixels out of the whole of its next round, so
// these two facts get their links as the walk comes to them.
fn Walk.enter_loop(edit self) {
  (is_uneven, stopped) = (@add_fact(:any_of), @add_fact(:any_of))
  @link(replace(edit @here.stopped, stopped), stopped)
  @loops.push(Open { entry: @here, is_uneven })

  never_entered = @either(@round_is_split(), @here.outside_loop)
  @here = Absences { outside_loop: @either(never_entered, is_uneven), stopped }
}

fn Walk.group_is_split(edit self) -> Node {
  @either(@round_is_split(), @either(@here.outside_loop, @here.stopped))
}

// Whether some pixels that are still in the innermost loop are inactive here.
fn Walk.round_is_split(edit self) -> Node { @either(@here.in_other_arm, @here.skipping) }

fn Walk.add_fact(edit self, fact: Fact) -> Node {
  @facts.push(fact)
  @first_fact + u32(@facts.size - 1)
}

fn Walk.link(edit self, cause: Node, effect: Node) {
  if cause != never_true { @links.push(Link { cause, effect }) }
}

fn Walk.follows(edit self, fact: Fact, cause: Node) -> Node {
  if cause == never_true { return never_true }
  node = @add_fact(fact)
  @link(cause, node)
  node
}

fn Walk.either(edit self, a: Node, b: Node) -> Node {
  if a == never_true or a == b { return b }
  if b == never_true { return a }
  node = @follows(:any_of, a)
  @link(b, node)
  node
}
