// Judges the registers of a lowered shader from its text alone.

import ../pass/analysis { analyze }
import ../pass/lower { lower }
import ../processor/shader { Instruction }
import ./random_shaders { random_trial }
import ./tree { Statement, tree_of }

// The private registers that are live where a `break` and a `continue` lead, as bit masks.
data Jumps { after_loop: u64 = 0, at_next: u64 = 0 }

// Returns the private registers that are live before some statements, and raises `peak` to the most
// that a pixel holds at once.
fn live_before(statements: [Statement], live_after: u64, jumps: Jumps, edit peak: Int) -> u64 {
  var live = live_after
  for statement in reverse statements {
    match statement.instruction.op {
      :leave_loop => live = jumps.after_loop
      :skip_round => live = jumps.at_next
      :stop => live = 0
      :begin_if => {
        first = live_before(statement.first, live, jumps, edit peak)
        live = first | live_before(statement.second, live, jumps, edit peak)
      }
      :begin_loop => live = live_before_loop(statement, live, edit peak)
      else => {}
    }

    if statement.instruction.target is :private(number) {
      peak = max(peak, (live | (u64(1) << number)).count_ones())
      live &= ~(u64(1) << number)
    }

    for operand in statement.instruction.operands {
      if operand is :private(number) { live |= u64(1) << number }
    }
  }

  live
}

fn live_before_loop(statement: Statement, after_loop: u64, edit peak: Int) -> u64 {
  var at_start = u64(0)
  loop {
    at_next = live_before(statement.second, at_start, Jumps { after_loop }, edit peak)
    live = live_before(statement.first, at_next, Jumps { after_loop, at_next }, edit peak)
    if live == at_start { return live }
    at_start = live
  }
}

test "a pixel needs every private register that it's given, and no more than it had" {
  for seed in 0..2000 {
    original = random_trial(seed).shader
    lowered = lower(analyze(original))
    var peak = 0
    expect live_before(tree_of(lowered), 0, Jumps {}, edit peak) == 0
    expect (seed, Int(lowered.registers().private)) == (seed, peak)

    var original_peak = 0
    unwritten = live_before(tree_of(original), 0, Jumps {}, edit original_peak)
    expect (seed, peak <= max(original_peak, unwritten.count_ones())) == (seed, true)
  }
}

// A move is allowed to hand a shared value to a merge that varies.
fn repeats_shared_work(instruction: Instruction) -> Bool {
  if instruction.target is not :private(_)
      or instruction.op is :move | :pixel | :input | :atomic_add {
    return false
  }

  instruction.op.kind is :vote or not instruction.operands.any(operand => operand is :private(_))
}

test "no pixel works out for itself what the shared unit could" {
  for seed in 0..2000 {
    expect not lower(analyze(random_trial(seed).shader)).instructions.any(repeats_shared_work)
  }
}
