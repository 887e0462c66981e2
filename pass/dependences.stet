// Works out what would make each value vary.
//
// The graph's nodes are the values, and then some facts about control flow, such as "this `if`
// splits the group". A fact holds if its node varies. It's built in one walk over the text, and the
// cycles that loops make are left for the search to settle.

must not panic

part exits, rules, proofs/dependences

import ./flow { Construct, Exit, Flow }
import ./limits { TooLarge, table_number }
import ./spread { Link, Spread }
import ./ssa { Ssa, Step, zero }

// A value, or the number of values plus an index in `facts`.
pub type Node = u32

// Nothing links to this, so it stands for a fact that's known to be false.
const never_true: Node = zero

// The numbers are positions of instructions.
pub type Fact =
  | pixels_differ       // The root of all variation.
  | any_of              // One of the facts that link to this holds. Chains don't show it.
  | splits(u32)         // This `if` sends pixels both ways.
  | some_continue(u32)  // Some pixels take this `continue`, while others go on with the round.
  | some_break(u32)     // Some pixels take this `break`, while others stay in the loop.
  | some_stop(u32)      // Some pixels take this `stop`, while others go on.

// A `wait`, and the fact that some of the group's pixels are inactive there.
pub data Wait { at: u32, is_split: Node }

// The facts that say why a pixel that's active in a block may be without some others.
pub data Absences {
  in_other_arm: Node = never_true,  // They took another arm of an `if` in the innermost loop.
  skipping: Node = never_true,      // They took a `continue` in this round of that loop.
  left_loop: Node = never_true,     // They have left that loop.
  outside_loop: Node = never_true,  // They never entered it.
  stopped: Node = never_true,
}

// A pixel that jumps takes its absences with it, and gains more as it waits. These are the facts so
// far about those that wait at the innermost loop's next part, or after its end.
pub data Landings {
  apart_at_next: Node = never_true,       // They don't all get there by one `continue`.
  left_at_next: Node = never_true,        // Others have left the loop.
  stopped_at_next: Node = never_true,     // Others have stopped.
  apart_after_loop: Node = never_true,    // Those that leave the loop don't all do so at once.
  stopped_after_loop: Node = never_true,  // They're without others that have stopped.
}

// The first jump of each kind that can take a pixel out of an arm, or out of a part of a loop.
pub data Jumps { skip_round: u32? = none, leave_loop: u32? = none, stop: u32? = none }

// The facts about one block. `jumps` has those that come before it in its own arm or part.
// `arrive_apart` says that pixels get to it by different paths, or at different times. In the first
// block of an `if`, `splits` says that it sends pixels both ways.
pub data BlockFacts {
  absent: Absences = Absences {},
  landings: Landings = Landings {},
  jumps: Jumps = Jumps {},
  arrive_apart: Node = never_true,
  splits: Node = never_true,
}

pub data Dependences {
  facts: List<Fact>,
  waits: List<Wait>,
  spread: Spread,
  blocks: ProofOnly<List<BlockFacts>>,
}

pub fn Dependences.of(flow: Flow, ssa: Ssa) -> Dependences fails TooLarge {
  proved require ssa.fits(flow)
  claim never panics
  claim if succeeds { result.fits(flow, ssa) }
  claim if succeeds {
    every block in 0..flow.blocks.size {
      obeys_rules(result.spread, flow, ssa, result.blocks, result.waits, block)
    }
  }

  var walk = Walk { flow, ssa, facts: [:pixels_differ] }
  root = table_number(ssa.origins.size)

  var blocks: List<BlockFacts> = [BlockFacts {}], waits = List<Wait>()
  for block in 0..flow.blocks.size {
    invariant blocks.size == block + 1 and walk.knows(blocks)
    invariant every wait in waits { walk.has(wait.is_split) }

    // Any marks that follow the links so far obey the rules so far.
    invariant every marks: Spread {
      if walk.is_obeyed_by(marks) and marks.has(root) {
        every earlier in 0..block { obeys_rules(marks, flow, ssa, blocks, waits, earlier) }
      }
    }

    walk.link_merges(block, blocks[block].arrive_apart)
    walk.link_steps(block, root)
    walk.add_waits(edit waits, block, blocks[block].absent)
    blocks.push(walk.cross_exit(blocks))
  }

  spec ended = walk
  Walk { facts, links, .. } = take walk
  _ = table_number(links.size)
  spread = Spread.of(
    table_number(root + facts.size),
    links,
    root,
    node => facts.get(Int(node) - root) is some(:any_of),
  )
  prove ended.is_obeyed_by(spread)
  Dependences { facts, waits, spread, blocks: proof_only(blocks) }
}

// The first fact is the root.
type Walk { flow: read Flow, ssa: read Ssa, facts: List<Fact>, links: List<Link> = [] }
  claim @ssa.fits(@flow) and @facts.size > 0
  claim every fact in @facts { is_in_text(fact, @flow) }
  claim every link in @links { is_sound_link(link, @ssa, @facts.size) }

// Whether these marks follow all the links so far. The search's marks will, so each function below
// says what that makes true of them.
spec fn Walk.is_obeyed_by(self, marks: Spread) -> Bool {
  opaque
  not marks.has(never_true) and every link in @links { marks.implies(link.cause, link.effect) }
}

fn Walk.link_merges(edit self, block: Int, arrive_apart: Node) {
  proved require 0 <= block < @flow.blocks.size and @has(arrive_apart)
  claim @extends(old self)
  claim every marks: Spread {
    if @is_obeyed_by(marks) {
      (old self).is_obeyed_by(marks) and marks_merges(marks, @ssa, block, arrive_apart)
    }
  }

  ssa = @ssa
  for merge in ssa.merges.row(block) {
    @link(arrive_apart, merge.result)
    for input in ssa.inputs(merge) { @link(input, merge.result) }
  }
}

fn Walk.link_steps(edit self, block: Int, root: Node) {
  proved require 0 <= block < @flow.blocks.size and root == @ssa.origins.size
  claim @extends(old self)
  claim every marks: Spread {
    if @is_obeyed_by(marks) {
      (old self).is_obeyed_by(marks) and if marks.has(root) { marks_steps(marks, @ssa, block) }
    }
  }

  ssa = @ssa
  for step in ssa.steps.row(block) {
    match step.op.kind {
      :per_pixel | :atomic_edit => @link(root, step.result)

      // The pixels run in step, so those that read the same address at once get the same word.
      :calculation | :memory_read => for operand in step.operands {
        if ssa.origins[operand] is not :literal(_) { @link(operand, step.result) }
      }
      :vote | :effect | :control => {}
    }
  }
}

fn Walk.add_waits(edit self, edit waits: List<Wait>, block: Int, absent: Absences) fails TooLarge {
  proved require 0 <= block < @flow.blocks.size and @has_all(absent)
  proved require every wait in waits { @has(wait.is_split) }
  claim if succeeds {
    @extends(old self)
      and (old waits).is_prefix_of(waits)
      and every wait in waits { @has(wait.is_split) }
  }

  claim every marks: Spread {
    if succeeds and @is_obeyed_by(marks) {
      (old self).is_obeyed_by(marks) and flags_waits(marks, @ssa, block, absent, waits)
    }
  }

  ssa = @ssa
  for step in ssa.steps.row(block) {
    if step.op is :wait {
      waits.push(Wait { at: step.at, is_split: @group_is_split(absent) })
    }
  }
}

fn Walk.group_is_split(edit self, absent: Absences) -> Node fails TooLarge {
  proved require @has_all(absent)
  claim if succeeds { @extends(old self) and @has(result) }
  claim every marks: Spread {
    if succeeds and @is_obeyed_by(marks) {
      (old self).is_obeyed_by(marks) and if splits_group(marks, absent) { marks.has(result) }
    }
  }

  @either(@some_are_parked(absent), absent.stopped)
}

// Whether some pixels are inactive that haven't stopped, and so would sit out a loop begun here.
fn Walk.some_are_parked(edit self, absent: Absences) -> Node fails TooLarge {
  proved require @has_all(absent)

  in_round = @either(absent.in_other_arm, absent.skipping)
  @either(in_round, @either(absent.left_loop, absent.outside_loop))
}

fn Walk.add_fact(edit self, fact: Fact) -> Node fails TooLarge {
  proved require is_in_text(fact, @flow)

  node = table_number(@ssa.origins.size + @facts.size)
  @facts.push(fact)
  node
}

fn Walk.link(edit self, cause: Node, effect: Node) {
  proved require is_sound_link(Link { cause, effect }, @ssa, @facts.size)
  claim @extends(old self)
  claim every marks: Spread {
    if @is_obeyed_by(marks) {
      (old self).is_obeyed_by(marks) and marks.implies(cause, effect)
    }
  }

  if cause != never_true { @links.push(Link { cause, effect }) }
}

fn Walk.follows(edit self, fact: Fact, cause: Node) -> Node fails TooLarge {
  proved require is_in_text(fact, @flow) and @has(cause)
  claim if succeeds { @extends(old self) and @has(result) }
  claim if succeeds and cause != never_true { @is_fact(result) }
  claim every marks: Spread {
    if succeeds and @is_obeyed_by(marks) {
      (old self).is_obeyed_by(marks) and marks.implies(cause, result)
    }
  }

  if cause == never_true { return never_true }
  node = @add_fact(fact)
  @link(cause, node)
  node
}

fn Walk.either(edit self, a: Node, b: Node) -> Node fails TooLarge {
  proved require @has(a) and @has(b)
  claim if succeeds { @extends(old self) and @has(result) }
  claim every marks: Spread {
    if succeeds and @is_obeyed_by(marks) {
      (old self).is_obeyed_by(marks) and marks.implies(a, result) and marks.implies(b, result)
    }
  }

  if a == never_true or a == b { return b }
  if b == never_true { return a }
  node = @follows(:any_of, a)
  @link(b, node)
  node
}
