// Judges the registers of a lowered shader from its text alone.

import bitset { BitSet }
import ../pass/analysis { analyze }
import ../pass/lower { lower }
import ../processor/shader { Instruction }
import ./random_shaders { random_trial }
import ./tree { Statement, tree_of }

// The private registers that are live where a `break` and a `continue` lead.
data Jumps { after_loop: BitSet = BitSet.new(), at_next: BitSet = BitSet.new() }

// Returns the private registers that are live before some statements, and raises `peak` to the most
// that a pixel holds at once.
fn live_before(
  statements: [Statement],
  live_after: BitSet,
  jumps: Jumps,
  edit peak: Int,
) -> BitSet {
  var live = copy live_after
  for statement in reverse statements {
    match statement.instruction.op {
      :leave_loop => live = jumps.after_loop
      :skip_round => live = jumps.at_next
      :stop => live.clear()
      :begin_if => {
        first = live_before(statement.first, live, jumps, edit peak)
        live = live_before(statement.second, live, jumps, edit peak)
        live.add_all(first)
      }
      :begin_loop => live = live_before_loop(statement, live, edit peak)
      else => {}
    }

    if statement.instruction.target is :private(number) {
      live.add(number)
      peak = max(peak, live.count())
      live.remove(number)
    }

    for operand in statement.instruction.operands {
      if operand is :private(number) { live.add(number) }
    }
  }

  live
}

fn live_before_loop(statement: Statement, after_loop: BitSet, edit peak: Int) -> BitSet {
  var at_start = BitSet.new()
  loop {
    at_next = live_before(statement.second, at_start, Jumps { after_loop }, edit peak)
    live = live_before(statement.first, at_next, Jumps { after_loop, at_next }, edit peak)
    if live.list() == at_start.list() { return live }
    at_start = live
  }
}

test "a pixel needs every private register that it's given, and no more than it had" {
  var crowded_count = 0
  for seed in 0..2000 {
    original = random_trial(seed).shader
    lowered = lower(analyze(original))
    var peak = 0
    expect live_before(tree_of(lowered), BitSet.new(), Jumps {}, edit peak).is_empty()
    expect (seed, Int(lowered.registers().private)) == (seed, peak)

    var original_peak = 0
    unwritten = live_before(tree_of(original), BitSet.new(), Jumps {}, edit original_peak)
    expect (seed, peak <= max(original_peak, unwritten.count())) == (seed, true)
    if peak > 64 { crowded_count += 1 }
  }

  // Some shaders need more registers than one word of the allocator's free set has bits.
  expect crowded_count >= 10
}

// A move is allowed to hand a shared value to a merge that varies.
fn repeats_shared_work(instruction: Instruction) -> Bool {
  if instruction.target is not :private(_)
      or instruction.op is :move | :pixel | :input | :atomic_add {
    return false
  }

  instruction.op.kind is :vote or not instruction.operands.any(operand => operand is :private(_))
}

test "no pixel works out for itself what the shared unit could" {
  for seed in 0..2000 {
    expect not lower(analyze(random_trial(seed).shader)).instructions.any(repeats_shared_work)
  }
}
