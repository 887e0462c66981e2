// Judges the registers of a lowered shader from its text alone.

import bitset { BitSet }
import ../pass/analysis { analyze }
import ../pass/lower { fit, lower }
import ../processor/shader { Instruction, Op }
import ./random_shaders { random_trial }
import ./tree { Statement, tree_of }

// The private registers that are live where a `break` and a `continue` lead.
data Jumps { after_loop: BitSet = BitSet.new(), at_next: BitSet = BitSet.new() }

// Returns the private registers that are live before some statements, and raises `peak` to the most
// that a pixel holds at once.
fn live_before(
  statements: [Statement],
  live_after: BitSet,
  jumps: Jumps,
  edit peak: Int,
) -> BitSet {
  var live = copy live_after
  for statement in reverse statements {
    match statement.instruction.op {
      :leave_loop => live = jumps.after_loop
      :skip_round => live = jumps.at_next
      :stop => live.clear()
      :begin_if => {
        first = live_before(statement.first, live, jumps, edit peak)
        live = live_before(statement.second, live, jumps, edit peak)
        live.add_all(first)
      }
      :begin_loop => live = live_before_loop(statement, live, edit peak)
      else => {}
    }

    if statement.instruction.target is :private(number) {
      live.add(number)
      peak = max(peak, live.count())
      live.remove(number)
    }

    for operand in statement.instruction.operands {
      if operand is :private(number) { live.add(number) }
    }
  }

  live
}

fn live_before_loop(statement: Statement, after_loop: BitSet, edit peak: Int) -> BitSet {
  var at_start = BitSet.new()
  loop {
    at_next = live_before(statement.second, at_start, Jumps { after_loop }, edit peak)
    live = live_before(statement.first, at_next, Jumps { after_loop, at_next }, edit peak)
    if live.list() == at_start.list() { return live }
    at_start = live
  }
}

test "a pixel needs every private register that it's given, and no more than it had" {
  var crowded_count = 0
  for seed in 0..2000 {
    original = random_trial(seed).shader
    lowered = lower(analyze(original))
    var peak = 0
    expect live_before(tree_of(lowered), BitSet.new(), Jumps {}, edit peak).is_empty()
    expect (seed, Int(lowered.registers().private)) == (seed, peak)

    var original_peak = 0
    unwritten = live_before(tree_of(original), BitSet.new(), Jumps {}, edit original_peak)
    expect (seed, peak <= max(original_peak, unwritten.count())) == (seed, true)
    if peak > 64 { crowded_count += 1 }
  }

  // Some shaders need more registers than one word of the allocator's free set has bits.
  expect crowded_count >= 10
}

// A move is allowed to hand a shared value to a merge that varies.
fn repeats_shared_work(instruction: Instruction) -> Bool {
  if instruction.target is not :private(_)
      or instruction.op is :move | :pixel | :input | :atomic_add {
    return false
  }

  instruction.op.kind is :vote or not instruction.operands.any(operand => operand is :private(_))
}

test "no pixel works out for itself what the shared unit could" {
  for seed in 0..2000 {
    expect not lower(analyze(random_trial(seed).shader)).instructions.any(repeats_shared_work)
  }
}

test "if a budget displaces nothing, the pixels still hold and work out only what varies" {
  var squeezed_count = 0
  for seed in 0..1000 {
    analysis = analyze(random_trial(seed).shader)
    for budget in 0..min(lower(analysis).registers().shared, 8) {
      fitted = fit(analysis, budget)
      if not fitted.displaced.is_empty() { continue }
      var peak = 0
      expect live_before(tree_of(fitted.shader), BitSet.new(), Jumps {}, edit peak).is_empty()
      expect (seed, Int(fitted.shader.registers().private)) == (seed, peak)
      expect (seed, fitted.shader.instructions.any(repeats_shared_work)) == (seed, false)
      squeezed_count += 1
    }
  }

  expect squeezed_count >= 1000
}

// The pass adds these of its own, to copy and to swap.
fn is_for_copies(op: Op) -> Bool { op is :move | :bit_xor }

test "the pixels carry out each displaced operation, and no other that's shared" {
  for seed in 0..1000 {
    analysis = analyze(random_trial(seed).shader)
    for budget in 0..3 {
      fitted = fit(analysis, budget)
      by_pixels = Set.of(
        fitted.shader.instructions.filter(line => line.target is :private(_)).map(line => line.op)
      )
      var accounted_for = Set<Op>()
      for at, Instruction { op, .. } in analysis.shader.instructions {
        is_displaced = op.has_result() and fitted.displaced.has(at)
        if is_displaced { expect (seed, by_pixels.has(op)) == (seed, true) }
        if is_displaced or analysis.sharing(:result(at)) == :varying { accounted_for.add(op) }
      }

      expect (seed, by_pixels.all(op => is_for_copies(op) or accounted_for.has(op))) == (seed, true)
    }
  }
}
