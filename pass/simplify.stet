// Removes the moves, and whatever nothing needs, so that neither takes up a register.

import ./flow { Flow }
import ./rows { Rows }
import ./ssa { Merge, Ssa, Step, Value }

// The values keep their numbers.
pub fn simplify(ssa: Ssa, flow: Flow) -> Ssa {
  // A move's operand is made earlier in the text, so its own original is already known.
  var originals = List.filled_by(ssa.origins.size, value => u32(value))
  for step in ssa.steps.items {
    if step.op is :move { originals[step.result] = originals[step.operands[0]] }
  }

  is_needed = needed_values(ssa)
  var steps = Rows<Step>.new(), merges = Rows<Merge>.new()
  for block in 0..flow.blocks.size {
    for merge in ssa.merges.row(block) {
      if is_needed[merge.result] { merges.push(merge) }
    }

    for step in ssa.steps.row(block) {
      if step.op is not :move and (has_effect(step) or is_needed[step.result]) {
        [a, b, c] = step.operands
        steps.push(Step { ..step, operands: [originals[a], originals[b], originals[c]] })
      }
    }

    merges.end_row()
    steps.end_row()
  }

  merge_inputs = ssa.merge_inputs.map(input => originals[input])
  Ssa { origins: ssa.origins, steps, merges, merge_inputs }
}

fn has_effect(step: Step) -> Bool { step.op.kind is :effect | :control | :atomic_edit }

// Flags the values that an effect or a branch depends on.
fn needed_values(ssa: Ssa) -> List<Bool> {
  // A value's index in `steps.items` or `merges.items`.
  var makers = List.filled(ssa.origins.size, u32(0))
  var pending = List<Value>()
  for index, merge in ssa.merges.items { makers[merge.result] = u32(index) }
  for index, step in ssa.steps.items {
    makers[step.result] = u32(index)
    if has_effect(step) { pending.extend(step.inputs()) }
  }

  var is_needed = List.filled(ssa.origins.size, false)
  while pending.pop() is some(value) {
    if replace(edit is_needed[value], true) { continue }
    match ssa.origins[value] {
      :result(_) => pending.extend(ssa.steps.items[makers[value]].inputs())
      :merge(_, _) => pending.extend(ssa.inputs(ssa.merges.items[makers[value]]))
      :literal(_) => {}
    }
  }

  is_needed
}
