// Makes settings and other look-ups, and values that are calculated from them, where they're read,
// so that they needn't be held in between. It's the last of four stages:
//
// 1. `carried` takes out the merges that only pass such a value on.
// 2. `roles` says which values can move.
// 3. remake_plans.stet lists the reaches to try, and plans when each value is made for one of them.
// 4. `remake` writes the steps for that plan.
//
// That only adds steps for the shared unit. The pixels' steps keep their order, so it never costs a
// private register.

must not panic

part remake_plans, proofs/remake

import ./draft { Bank, Draft }
import ./flow { Flow }
import ./limits { TooLarge, table_number }
import ./moving { Timing }
import ./roles { Role }
import ./ssa { Ssa, Step, Value, is_repeat, zero }

// The values keep their numbers, and each making of one that isn't held gets a new number. Returns
// none if more than `max_operands` operands would have to be made, or the draft would have more
// than `max_steps` steps.
pub fn remake(
  draft: Draft,
  flow: Flow,
  roles: [Role],
  reach: Reach,
  max_operands: Size,
  max_steps: Int,
) -> Draft? fails TooLarge {
  proved require draft.fits(flow) and roles.size == draft.banks.size
  claim never panics
  claim terminates
  claim if succeeds and result is some(remade) { remade.fits(flow) }

  ssa = draft.ssa
  plans = plan(draft, roles, ssa.read_counts(flow), reach)
  var remaker = Remaker {
    latest: List.filled(plans.size, Making {}),
    plans,
    operands_left: max_operands,
    max_steps,
    draft: draft.without_steps(),
  }

  for block in 0..flow.blocks.size {
    invariant remaker.is_sound(ssa, flow) and remaker.draft.ssa.steps.count() == block

    remaker.add_block(ssa, flow, block) catch OverLimit(_) { return none }
  }

  remaker.draft
}

// The work has gone past `max_operands` or `max_steps`.
data OverLimit {}

// The number that a value got when it was made, and how many steps there were after that.
type Making { value: Value = zero, time: Size = 0 }

// `operands_left` counts down from `max_operands`. `waiting` is a stack of steps, each of which
// reads the result of the one above it.
type Remaker {
  plans: List<Plan>,
  operands_left: Size,
  max_steps: Int,
  latest: List<Making>,
  draft: Draft,
  waiting: List<Step> = [],
}

fn Remaker.add_block(edit self, ssa: Ssa, flow: Flow, block: Int) fails OverLimit | TooLarge {
  proved require @is_sound(ssa, flow) and 0 <= block < flow.blocks.size
  claim if succeeds {
    @is_sound(ssa, flow) and @draft.ssa.steps.count() == old @draft.ssa.steps.count() + 1
  }

  for step in ssa.steps.row(block) {
    if step.op is :begin_if { @add_overdue(ssa, flow, block) }
    if @plans[step.result].timing is :in_place { @add(step, ssa, flow) }
  }

  @add_overdue(ssa, flow, block)

  // The inputs of shared merges are all held until the block ends, so they're made last.
  @hand_over(ssa, flow, block, :private)
  @hand_over(ssa, flow, block, :shared)
  @draft.ssa.steps.end_row()
}

// A value that's only made once can't wait past the end of its block, since later reads may be on
// different paths.
fn Remaker.add_overdue(edit self, ssa: Ssa, flow: Flow, block: Int) fails OverLimit | TooLarge {
  proved require @is_sound(ssa, flow) and 0 <= block < flow.blocks.size
  claim if succeeds { @goes_on(old self, ssa, flow) }

  for step in ssa.steps.row(block) {
    if @plans[step.result].timing is :at_first_use { @add(step, ssa, flow) }
  }
}

// Makes the inputs that a block brings to the merges of one bank. Each one for a private merge is
// moved to the pixels at once, so that a single shared register can serve them all.
fn Remaker.hand_over(edit self, ssa: Ssa, flow: Flow, block: Int, bank: Bank)
    fails OverLimit | TooLarge {
  proved require @is_sound(ssa, flow) and 0 <= block < flow.blocks.size
  claim if succeeds { @goes_on(old self, ssa, flow) }

  handover = ssa.handover(flow, block)
  for merge in handover.merges {
    value = handover.input(merge)
    if @draft.banks[merge.result] != bank or @plans[value].timing is not :at_each_use { continue }
    step = ssa.steps.items[@plans[value].step]
    @add(step, ssa, flow)
    var input = @latest[value].value
    if bank is :private {
      input = @draft.add_step(:move, input, step.at, :private, proof_only(ssa), proof_only(flow))
    }

    @draft.ssa.merge_inputs[Int(merge.first_input) + handover.rank] = input
  }
}

// Adds a step, after the steps for whatever it reads that has to be made.
fn Remaker.add(edit self, step: Step, ssa: Ssa, flow: Flow) fails OverLimit | TooLarge {
  proved require @is_sound(ssa, flow) and ssa.is_sound_step(step, flow)
  claim if succeeds { @goes_on(old self, ssa, flow) }

  start = @time()
  @waiting.push(step)
  while @waiting.pop() is some(top) {
    invariant @goes_on(old self, ssa, flow)
    decreases (@operands_left, @waiting.size)

    if @time() >= @max_steps { fail OverLimit {} }
    [a, b, c] = top.operands
    next = Step { ..top, operands: [@at_hand(a, start), @at_hand(b, start), @at_hand(c, start)] }
    missing = @first_to_make(next) else {
      @place(next)
      continue
    }

    @operands_left = Size.of(@operands_left - 1) else fail OverLimit {}
    @waiting.push(next)
    @waiting.push(ssa.steps.items[@plans[missing].step])
  }
}

fn Remaker.time(self) -> Size { @draft.ssa.steps.items.size }

// Returns a making of a value that's worth reading again, or else the value itself. It has to be
// since `start`, and not have been held for more steps than it takes to make.
fn Remaker.at_hand(self, value: Value, start: Size) -> Value {
  proved require @latest.size == @plans.size

  latest = @latest.get(value) else return value
  if latest.time > start and @time() - latest.time <= @plans[value].cost {
    latest.value
  } else {
    value
  }
}

// The operand that takes the most registers to make goes first, while the others take none.
fn Remaker.first_to_make(self, step: Step) -> Value? {
  claim if result is some(value) {
    value < @plans.size and @plans[value].timing is not :in_place
  }

  var first: Value? = none
  for input in step.inputs() {
    plan = @plans.get(input) else continue
    if plan.timing is :in_place { continue }
    if not (first is some(other) and @plans[other].registers >= plan.registers) { first = input }
  }

  first
}

inline fn Remaker.place(edit self, step: Step) fails TooLarge {
  proved require step.result < @plans.size and @latest.size == @plans.size

  match @plans[step.result].timing {
    :in_place | :at_first_use => {
      @draft.ssa.steps.push(step)
      @plans[step.result].timing = :in_place
    }
    :at_each_use => {
      result = @draft.add_value(step.at, :shared)
      @draft.ssa.steps.push(Step { ..step, result })
      @latest[step.result] = Making { value: result, time: @time() }
    }
  }
}
