// Removes the moves, and whatever nothing needs, so that neither takes up a register.

must not panic

import ../processor/shader { Op }
import ./flow { Flow }
import ./limits { TooLarge, table_number }
import ./rows { Rows }
import ./ssa { Merge, Ssa, Step, Value, have_an_input_each }

// The values keep their numbers.
pub fn simplify(ssa: Ssa, flow: Flow) -> Ssa fails TooLarge {
  proved require ssa.fits(flow)
  claim never panics
  claim if succeeds { result.fits(flow) and result.origins == ssa.origins }

  // No output, store, atomic, wait or branch is lost, added or moved.
  claim if succeeds {
    every block in 0..flow.blocks.size {
      effects_in(result.steps.spec_row(block)) == effects_in(ssa.steps.spec_row(block))
    }
  }

  // A move's operand is made earlier in the text, so its own original is already known.
  var originals = List.filled_by(ssa.origins.size, value => u32(value))
  for step in ssa.steps.items {
    invariant every original in originals { original < ssa.origins.size }

    if step.op is :move { originals[step.result] = originals[step.operands[0]] }
  }

  is_needed = needed_values(ssa, proof_only(flow))
  var steps = Rows<Step>.new(), merges = Rows<Merge>.new()
  for block in 0..flow.blocks.size {
    invariant steps.count() == block and merges.count() == block
    invariant steps.open_row().is_empty() and merges.open_row().is_empty()
    invariant every step in steps.items { ssa.is_sound_step(step, flow) }
    invariant every merge in merges.items { ssa.is_sound_merge(merge) }
    invariant every earlier in 0..block {
      have_an_input_each(merges.spec_row(earlier), flow, earlier)
        and effects_in(steps.spec_row(earlier)) == effects_in(ssa.steps.spec_row(earlier))
    }

    for merge in ssa.merges.row(block) {
      invariant have_an_input_each(merges.open_row(), flow, block)

      if is_needed[merge.result] { merges.push(merge) }
    }

    for index, step in ssa.steps.row(block) {
      invariant effects_in(steps.open_row()) == effects_in(ssa.steps.spec_row(block)[..index])

      if step.op is not :move and (has_effect(step) or is_needed[step.result]) {
        [a, b, c] = step.operands
        steps.push(Step { ..step, operands: [originals[a], originals[b], originals[c]] })
      }
    }

    merges.end_row()
    steps.end_row()
  }

  merge_inputs = ssa.merge_inputs.map(input => originals[input])
  Ssa { origins: ssa.origins, steps, merges, merge_inputs }
}

// The positions and operations of the steps that can be seen from outside, or that steer pixels.
spec fn effects_in(steps: [Step]) -> [(u32, Op)] {
  last = steps.last() else return []
  before = effects_in(steps[..steps.size - 1])
  if last.op is :output | :store | :atomic_add | :wait | :begin_if {
    before + [(last.at, last.op)]
  } else {
    before
  }
}

fn has_effect(step: Step) -> Bool { step.op.kind is :effect | :control | :atomic_edit }

// Where a value is in `steps.items` or `merges.items`.
type Maker = nothing | step(u32) | merge(u32)

// Flags the values that an effect or a branch depends on.
fn needed_values(ssa: Ssa, flow: ProofOnly<Flow>) -> List<Bool> fails TooLarge {
  proved require ssa.fits(flow)
  claim if succeeds { result.size == ssa.origins.size }

  var makers = List.filled(ssa.origins.size, Maker.nothing)
  var pending = List<Value>()
  for index, merge in ssa.merges.items {
    invariant are_in(makers, ssa)

    makers[merge.result] = :merge(table_number(index))
  }

  for index, step in ssa.steps.items {
    invariant are_in(makers, ssa) and every value in pending { value < ssa.origins.size }

    if step.op.has_result() { makers[step.result] = :step(table_number(index)) }
    if has_effect(step) { pending.extend(step.inputs()) }
  }

  var is_needed = List.filled(ssa.origins.size, false)
  while pending.pop() is some(value) {
    invariant every other in pending { other < ssa.origins.size }
    decreases (is_needed.count(flag => not flag), pending.size)

    if replace(edit is_needed[value], true) { continue }
    match makers[value] {
      :step(index) => pending.extend(ssa.steps.items[index].inputs())
      :merge(index) => pending.extend(ssa.inputs(ssa.merges.items[index]))
      :nothing => {}
    }
  }

  is_needed
}

spec fn are_in(makers: [Maker], ssa: Ssa) -> Bool {
  every maker in makers {
    match maker {
      :step(index) => index < ssa.steps.items.size
      :merge(index) => index < ssa.merges.items.size
      :nothing => true
    }
  }
}
