// Makes settings where they're read, so that they needn't be held in between.
//
// That only adds steps for the shared unit. The pixels' steps keep their order, so it never costs a
// private register.

must not panic

import ./flow { Flow }
import ./limits { TooLarge }
import ./registers { Bank, Draft }
import ./ssa { Ssa, Step, Value, zero }

// When a value's step runs.
type Timing = in_place | at_each_use

// `step` is where the value's step is in the draft that was planned.
pub type Plan { timing: Timing = :in_place, step: u32 = 0 }

// Returns a plan for each value.
pub fn plan_settings(draft: Draft) -> List<Plan> {
  var plans = List.filled(draft.banks.size, Plan {})
  for index, step in draft.ssa.steps.items {
    if step.op.kind is :calculation and step.inputs().all(input => draft.banks[input] is :literal) {
      plans[step.result] = Plan { timing: :at_each_use, step: u32(index) }
    }
  }

  plans
}

// The values keep their numbers, and each making of one gets a new number.
pub fn remake(draft: Draft, flow: Flow, plans: [Plan]) -> Draft fails TooLarge {
  ssa = draft.ssa
  var remaker = Remaker {
    plans,
    draft: Draft {
      ssa: Ssa { origins: ssa.origins, merges: ssa.merges, merge_inputs: ssa.merge_inputs },
      banks: draft.banks,
    },
  }

  for block in 0..flow.blocks.size {
    for step in ssa.steps.row(block) {
      if plans[step.result].timing is :in_place { remaker.add(step, ssa) }
    }

    // The inputs of shared merges are all held until the block ends, so they're made last.
    remaker.hand_over(ssa, flow, block, :private)
    remaker.hand_over(ssa, flow, block, :shared)
    remaker.draft.ssa.steps.end_row()
  }

  remaker.draft
}

type Remaker { plans: [Plan], draft: Draft }

// Makes the inputs that a block brings to the merges of one bank. Each one for a private merge is
// moved to the pixels at once, so that a single shared register can serve them all.
fn Remaker.hand_over(edit self, ssa: Ssa, flow: Flow, block: Int, bank: Bank) fails TooLarge {
  handover = ssa.handover(flow, block)
  for merge in handover.merges {
    value = handover.input(merge)
    if @draft.banks[merge.result] != bank or @plans[value].timing is not :at_each_use { continue }
    var input = @make(value, ssa)
    if bank is :private {
      at = ssa.steps.items[@plans[value].step].at
      result = @draft.add_value(at, :private)
      @draft.ssa.steps.push(Step { op: :move, at, result, operands: [input, zero, zero] })
      input = result
    }

    @draft.ssa.merge_inputs[Int(merge.first_input) + handover.rank] = input
  }
}

// Adds a step, after making the settings that it reads.
fn Remaker.add(edit self, step: Step, ssa: Ssa) fails TooLarge {
  var added = copy step
  for i, input in step.inputs() {
    if @plans[input].timing is :in_place { continue }
    added.operands[i] = if step.operands[..i].find(input) is some(earlier) {
      added.operands[earlier]
    } else {
      @make(input, ssa)
    }
  }

  @draft.ssa.steps.push(added)
}

fn Remaker.make(edit self, value: Value, ssa: Ssa) -> Value fails TooLarge {
  step = ssa.steps.items[@plans[value].step]
  result = @draft.add_value(step.at, :shared)
  @draft.ssa.steps.push(Step { ..step, result })
  result
}
