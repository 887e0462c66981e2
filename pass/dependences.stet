// Works out what would make each value vary.
//
// The graph's nodes are the values, and then some facts about control flow, such as "this `if`
// splits the group". A fact holds if its node varies. It's built in one walk over the text, and the
// cycles that loops make are left for the search to settle.

must not panic

part rules, proofs/dependences

import ./flow { Construct, Exit, Flow }
import ./limits { TooLarge, table_number }
import ./spread { Link, Spread }
import ./ssa { Ssa, Step, zero }

// A value, or the number of values plus an index in `facts`.
pub type Node = u32

// Nothing links to this, so it stands for a fact that's known to be false.
const never_true: Node = zero

// The numbers are positions of instructions.
pub type Fact =
  | pixels_differ       // The root of all variation.
  | any_of              // One of the facts that link to this holds.
  | splits(u32)         // This `if` sends pixels both ways.
  | some_continue(u32)  // Some pixels take this `continue`, while others go on with the round.
  | some_break(u32)     // Some pixels take this `break`, while others stay in the loop.
  | some_stop(u32)      // Some pixels take this `stop`, while others go on.

// A `wait`, and the fact that some of the group's pixels are inactive there.
pub data Wait { at: u32, is_split: Node }

// The facts that say why some pixels may be inactive in a block.
pub data Absences {
  in_other_arm: Node = never_true,  // They took another arm of an `if` in the innermost loop.
  skipping: Node = never_true,      // They took a `continue` in this round of that loop.
  outside_loop: Node = never_true,  // They have left that loop, or never entered it.
  stopped: Node = never_true,
}

// The facts about one block. `arrive_apart` says that pixels get to it by different paths, or at
// different times. In the first block of an `if` or a `loop`, `is_uneven` says that the `if` splits
// the group, or that pixels leave the loop at different times.
pub data BlockFacts {
  absent: Absences = Absences {},
  arrive_apart: Node = never_true,
  is_uneven: Node = never_true,
}

pub data Dependences {
  facts: List<Fact>,
  waits: List<Wait>,
  spread: Spread,
  blocks: ProofOnly<List<BlockFacts>>,
}

pub fn Dependences.of(flow: Flow, ssa: Ssa) -> Dependences fails TooLarge {
  proved require ssa.fits(flow)
  claim never panics
  claim if succeeds { result.fits(flow, ssa) }
  claim if succeeds {
    every block in 0..flow.blocks.size {
      obeys_rules(result.spread, flow, ssa, result.blocks, result.waits, block)
    }
  }

  var walk = Walk { flow, ssa, facts: [:pixels_differ] }
  root = table_number(ssa.origins.size)

  var blocks: List<BlockFacts> = [BlockFacts {}], waits = List<Wait>()
  for block in 0..flow.blocks.size {
    invariant blocks.size == block + 1 and walk.knows(blocks)
    invariant every wait in waits { walk.has(wait.is_split) }

    // Any marks that follow the links so far obey the rules so far.
    invariant every marks: Spread {
      if walk.is_obeyed_by(marks) and marks.has(root) {
        every earlier in 0..block { obeys_rules(marks, flow, ssa, blocks, waits, earlier) }
      }
    }

    walk.link_merges(block, blocks[block].arrive_apart)
    walk.link_steps(block, root)
    walk.add_waits(edit waits, block, blocks[block].absent)
    blocks.push(walk.cross_exit(blocks))
  }

  spec ended = walk
  Walk { facts, links, .. } = take walk
  _ = table_number(links.size)
  spread = Spread.of(table_number(root + facts.size), links, root)
  prove ended.is_obeyed_by(spread)
  Dependences { facts, waits, spread, blocks: proof_only(blocks) }
}

// The first fact is the root.
type Walk { flow: read Flow, ssa: read Ssa, facts: List<Fact>, links: List<Link> = [] }
  claim @ssa.fits(@flow) and @facts.size > 0
  claim every fact in @facts { is_in_text(fact, @flow) }
  claim every link in @links { is_sound_link(link, @ssa, @facts.size) }

// Whether these marks follow all the links so far. The search's marks will, so each function below
// says what that makes true of them.
spec fn Walk.is_obeyed_by(self, marks: Spread) -> Bool {
  opaque
  not marks.has(never_true) and every link in @links { marks.implies(link.cause, link.effect) }
}

fn Walk.link_merges(edit self, block: Int, arrive_apart: Node) {
  proved require 0 <= block < @flow.blocks.size and @has(arrive_apart)
  claim @extends(old self)
  claim every marks: Spread {
    if @is_obeyed_by(marks) {
      (old self).is_obeyed_by(marks) and marks_merges(marks, @ssa, block, arrive_apart)
    }
  }

  ssa = @ssa
  for merge in ssa.merges.row(block) {
    @link(arrive_apart, merge.result)
    for input in ssa.inputs(merge) { @link(input, merge.result) }
  }
}

fn Walk.link_steps(edit self, block: Int, root: Node) {
  proved require 0 <= block < @flow.blocks.size and root == @ssa.origins.size
  claim @extends(old self)
  claim every marks: Spread {
    if @is_obeyed_by(marks) {
      (old self).is_obeyed_by(marks) and if marks.has(root) { marks_steps(marks, @ssa, block) }
    }
  }

  ssa = @ssa
  for step in ssa.steps.row(block) {
    match step.op.kind {
      :per_pixel | :atomic_edit => @link(root, step.result)

      // The pixels run in step, so those that read the same address at once get the same word.
      :calculation | :memory_read => for operand in step.operands {
        if ssa.origins[operand] is not :literal(_) { @link(operand, step.result) }
      }
      :vote | :effect | :control => {}
    }
  }
}

fn Walk.add_waits(edit self, edit waits: List<Wait>, block: Int, absent: Absences) fails TooLarge {
  proved require 0 <= block < @flow.blocks.size and @has_all(absent)
  proved require every wait in waits { @has(wait.is_split) }
  claim if succeeds {
    @extends(old self)
      and (old waits).is_prefix_of(waits)
      and every wait in waits { @has(wait.is_split) }
  }

  claim every marks: Spread {
    if succeeds and @is_obeyed_by(marks) {
      (old self).is_obeyed_by(marks) and flags_waits(marks, @ssa, block, absent, waits)
    }
  }

  ssa = @ssa
  for step in ssa.steps.row(block) {
    if step.op is :wait {
      waits.push(Wait { at: step.at, is_split: @group_is_split(absent) })
    }
  }
}

// Moves past the exit of the last of these blocks, and returns the facts about the next one.
fn Walk.cross_exit(edit self, blocks: [BlockFacts]) -> BlockFacts fails TooLarge {
  proved require 0 < blocks.size <= @flow.blocks.size and @knows(blocks)
  claim if succeeds { @extends(old self) and @knows_block(result, blocks.size) }
  claim every marks: Spread {
    if succeeds and @is_obeyed_by(marks) {
      (old self).is_obeyed_by(marks) and marks_exit(marks, @flow, @ssa, blocks, result)
    }
  }

  (flow, ssa) = (@flow, @ssa)
  block = blocks.size - 1
  (at, here) = (flow.blocks[block].end, blocks[block].absent)
  match flow.blocks[block].exit {
    :begin_if => {
      condition = ssa.steps.row(block).last().map(step => step.operands[0]) else never_true
      splits = @follows(:splits(at), condition)
      absent = Absences { ..here, in_other_arm: @either(here.in_other_arm, splits) }
      BlockFacts { absent, is_uneven: splits }
    }
    :begin_else => BlockFacts { absent: blocks[flow.construct_at(block).opening + 1].absent }
    :end_if => {
      Construct { opening, middle, .. } = flow.construct_at(block)
      skipping = @either(blocks[middle].absent.skipping, here.skipping)
      stopped = @either(blocks[middle].absent.stopped, here.stopped)
      absent = Absences { ..blocks[opening].absent, skipping, stopped }
      BlockFacts { absent, arrive_apart: blocks[opening + 1].is_uneven }
    }
    :begin_loop => @enter_loop(here)
    :begin_next => BlockFacts {
      absent: Absences { ..here, skipping: never_true },
      arrive_apart: here.skipping,
    }
    :end_loop => {
      opening = flow.construct_at(block).opening
      start = blocks[opening + 1]
      @link(here.stopped, start.absent.stopped)
      absent = Absences { ..blocks[opening].absent, stopped: start.absent.stopped }
      BlockFacts { absent, arrive_apart: start.is_uneven }
    }

    // Even a break under a shared condition is uneven if some pixels have skipped past it.
    :leave_loop if flow.is_reached[block] => {
      some_break = @follows(:some_break(at), @round_is_split(here))
      @link(some_break, blocks[flow.construct_at(block).opening + 1].is_uneven)
      BlockFacts { absent: here }
    }
    :skip_round if flow.is_reached[block] => {
      skipping = @follows(:some_continue(at), @round_is_split(here))
      BlockFacts { absent: Absences { ..here, skipping } }
    }
    :stop if flow.is_reached[block] => {
      stopped = @follows(:some_stop(at), @group_is_split(here))
      BlockFacts { absent: Absences { ..here, stopped } }
    }
    :leave_loop | :skip_round | :stop | :finish => BlockFacts { absent: here }
  }
}

// A `break` or a `stop` later in the loop leaves pixels out of the whole of its next round, so
// these two facts get their links as the walk comes to them.
fn Walk.enter_loop(edit self, before: Absences) -> BlockFacts fails TooLarge {
  proved require @has_all(before)

  (is_uneven, stopped) = (@add_fact(:any_of), @add_fact(:any_of))
  @link(before.stopped, stopped)

  never_entered = @either(@round_is_split(before), before.outside_loop)
  outside_loop = @either(never_entered, is_uneven)
  BlockFacts { absent: Absences { outside_loop, stopped }, is_uneven }
}

fn Walk.group_is_split(edit self, absent: Absences) -> Node fails TooLarge {
  proved require @has_all(absent)
  claim if succeeds { @extends(old self) and @has(result) }
  claim every marks: Spread {
    if succeeds and @is_obeyed_by(marks) {
      (old self).is_obeyed_by(marks) and if splits_group(marks, absent) { marks.has(result) }
    }
  }

  @either(@round_is_split(absent), @either(absent.outside_loop, absent.stopped))
}

// Whether some pixels that are still in the innermost loop are inactive.
fn Walk.round_is_split(edit self, absent: Absences) -> Node fails TooLarge {
  proved require @has_all(absent)

  @either(absent.in_other_arm, absent.skipping)
}

fn Walk.add_fact(edit self, fact: Fact) -> Node fails TooLarge {
  proved require is_in_text(fact, @flow)

  node = table_number(@ssa.origins.size + @facts.size)
  @facts.push(fact)
  node
}

fn Walk.link(edit self, cause: Node, effect: Node) {
  proved require is_sound_link(Link { cause, effect }, @ssa, @facts.size)
  claim @extends(old self)
  claim every marks: Spread {
    if @is_obeyed_by(marks) {
      (old self).is_obeyed_by(marks) and marks.implies(cause, effect)
    }
  }

  if cause != never_true { @links.push(Link { cause, effect }) }
}

fn Walk.follows(edit self, fact: Fact, cause: Node) -> Node fails TooLarge {
  proved require is_in_text(fact, @flow) and @has(cause)
  claim if succeeds { @extends(old self) and @has(result) }
  claim if succeeds and cause != never_true { @is_fact(result) }
  claim every marks: Spread {
    if succeeds and @is_obeyed_by(marks) {
      (old self).is_obeyed_by(marks) and marks.implies(cause, result)
    }
  }

  if cause == never_true { return never_true }
  node = @add_fact(fact)
  @link(cause, node)
  node
}

fn Walk.either(edit self, a: Node, b: Node) -> Node fails TooLarge {
  proved require @has(a) and @has(b)
  claim if succeeds { @extends(old self) and @has(result) }
  claim every marks: Spread {
    if succeeds and @is_obeyed_by(marks) {
      (old self).is_obeyed_by(marks) and marks.implies(a, result) and marks.implies(b, result)
    }
  }

  if a == never_true or a == b { return b }
  if b == never_true { return a }
  node = @follows(:any_of, a)
  @link(b, node)
  node
}
