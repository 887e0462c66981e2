// The rules that a set of marks has to obey, stated with no links and no search.
//
// A node is marked if it's a value that varies, or a fact that holds. The rules only say what has
// to be marked. A test shows that nothing else is.

part of dependences

// Whether the marks obey every rule in one block, given the facts about it and the next.
pub spec fn obeys_rules(
  marks: Spread,
  flow: Flow,
  ssa: Ssa,
  blocks: [BlockFacts],
  waits: [Wait],
  block: Int,
) -> Bool {
  0 <= block < blocks.size - 1
    and marks_merges(marks, ssa, block, blocks[block].arrive_apart)
    and marks_steps(marks, ssa, block)
    and flags_waits(marks, ssa, block, blocks[block].absent, waits)
    and marks_exit(marks, flow, ssa, blocks[..block + 1], blocks[block + 1])
}

// A merge varies if pixels arrive apart, or if any path brings a varying value.
pub spec fn marks_merges(marks: Spread, ssa: Ssa, block: Int, arrive_apart: Node) -> Bool {
  every merge in ssa.merges.spec_row(block) {
    marks.implies(arrive_apart, merge.result)
      and every input in ssa.spec_inputs(merge) { marks.implies(input, merge.result) }
  }
}

pub spec fn marks_steps(marks: Spread, ssa: Ssa, block: Int) -> Bool {
  every step in ssa.steps.spec_row(block) { marks_step(marks, ssa, step) }
}

// A pixel's own result varies, and so does whatever is worked out from a varying operand.
pub spec fn marks_step(marks: Spread, ssa: Ssa, step: Step) -> Bool {
  match step.op.kind {
    :per_pixel | :atomic_edit => marks.has(step.result)
    :calculation | :memory_read => every operand in step.operands {
      ssa.origins.get(operand) is some(:literal(_)) or marks.implies(operand, step.result)
    }
    :vote | :effect | :control => true
  }
}

// A wait is flagged if some pixels may be inactive, for any reason.
pub spec fn flags_waits(
  marks: Spread,
  ssa: Ssa,
  block: Int,
  absent: Absences,
  waits: [Wait],
) -> Bool {
  every step in ssa.steps.spec_row(block) {
    if step.op is :wait and splits_group(marks, absent) { is_flagged(marks, waits, step.at) }
  }
}

pub spec fn is_flagged(marks: Spread, waits: [Wait], at: Int) -> Bool {
  any wait in waits { wait.at == at and marks.has(wait.is_split) }
}

pub spec fn parks_some(marks: Spread, absent: Absences) -> Bool {
  marks.has(absent.in_other_arm)
    or marks.has(absent.skipping)
    or marks.has(absent.left_loop)
    or marks.has(absent.outside_loop)
}

pub spec fn splits_group(marks: Spread, absent: Absences) -> Bool {
  parks_some(marks, absent) or marks.has(absent.stopped)
}

// Whether each absence that's marked in `from` is also marked in `to`.
pub spec fn carries(marks: Spread, from: Absences, to: Absences) -> Bool {
  carries_parked(marks, from, to) and carries_gone(marks, from, to)
}

// The same, for just the absences that are due to the constructs around a block.
pub spec fn carries_parked(marks: Spread, from: Absences, to: Absences) -> Bool {
  marks.implies(from.in_other_arm, to.in_other_arm)
    and marks.implies(from.outside_loop, to.outside_loop)
}

// The same, for just those that are due to jumps.
pub spec fn carries_gone(marks: Spread, from: Absences, to: Absences) -> Bool {
  marks.implies(from.skipping, to.skipping)
    and marks.implies(from.left_loop, to.left_loop)
    and marks.implies(from.stopped, to.stopped)
}

pub spec fn carries_landings(marks: Spread, from: Landings, to: Landings) -> Bool {
  marks.implies(from.apart_at_next, to.apart_at_next)
    and marks.implies(from.left_at_next, to.left_at_next)
    and marks.implies(from.stopped_at_next, to.stopped_at_next)
    and marks.implies(from.apart_after_loop, to.apart_after_loop)
    and marks.implies(from.stopped_after_loop, to.stopped_after_loop)
}

// Whether `to` has each kind of jump that `from` has.
pub spec fn keeps_jumps(from: Jumps, to: Jumps) -> Bool {
  (from.skip_round is none or to.skip_round is not none)
    and (from.leave_loop is none or to.leave_loop is not none)
    and (from.stop is none or to.stop is not none)
}

// What the exit of the last of `blocks` means for the block after it, whose facts are `next`.
pub spec fn marks_exit(
  marks: Spread,
  flow: Flow,
  ssa: Ssa,
  blocks: [BlockFacts],
  next: BlockFacts,
) -> Bool {
  block = blocks.size - 1
  if not 0 <= block < flow.blocks.size { return false }
  (exit, here) = (flow.blocks[block].exit, blocks[block])
  is_reached = flow.is_reached.get(block) == true
  match exit {
    :begin_if => enters_arm(marks, here, next)
      and marks.implies(next.splits, next.absent.in_other_arm)
      and if ssa.steps.spec_row(block).last() is some(step) {
        marks.implies(step.operands[0], next.splits)
      }
    :begin_loop => marks.implies(here.absent.stopped, next.absent.stopped)
      and if parks_some(marks, here.absent) { marks.has(next.absent.outside_loop) }
    :begin_next => marks_next(marks, here, is_reached, next)
    :skip_round | :leave_loop | :stop if not is_reached => goes_past_jump(marks, here, next)
    :skip_round => goes_past_jump(marks, here, next) and marks_continue(marks, here, next)
    :leave_loop => goes_past_jump(marks, here, next) and marks_break(marks, here, next)
    :stop => goes_past_jump(marks, here, next) and marks_stop(marks, here, next)
    :begin_else | :end_if | :end_loop => {
      number = flow.blocks[block].construct else return false
      construct = flow.constructs.get(number) else return false
      marks_inner_exit(marks, flow, construct, blocks, next)
    }
    :finish => true
  }
}

// The same, for an exit that depends on how its `if` or `loop` began.
pub spec fn marks_inner_exit(
  marks: Spread,
  flow: Flow,
  construct: Construct,
  blocks: [BlockFacts],
  next: BlockFacts,
) -> Bool {
  block = blocks.size - 1
  if not construct.opening < block < flow.blocks.size { return false }
  (before, start, here) = (blocks[construct.opening], blocks[construct.opening + 1], blocks[block])
  exit = flow.blocks[block].exit
  if exit is :begin_else { return enters_arm(marks, start, next) }

  middle = blocks.get(construct.middle) else return false
  is_reached = flow.is_reached.get(block) == true
  carries_parked(marks, before.absent, next.absent)
    and keeps_jumps(before.jumps, next.jumps)
    and if exit is :end_if {
      first_is_reached = flow.is_reached.get(construct.middle) == true
      marks.implies(start.splits, next.arrive_apart)
        and marks_arm(marks, middle, first_is_reached, start.splits, here.jumps, next)
        and marks_arm(marks, here, is_reached, start.splits, middle.jumps, next)
    } else {
      marks.implies(start.landings.apart_after_loop, next.arrive_apart)
        and marks_round(marks, here, is_reached, start)
        and carries_gone(
          marks,
          Absences { ..before.absent, stopped: start.landings.stopped_after_loop },
          next.absent,
        )
        and carries_landings(marks, before.landings, next.landings)
        and if middle.jumps.stop is not none or here.jumps.stop is not none {
          marks_stop(marks, before, next)
        }
    }
}

pub spec fn enters_arm(marks: Spread, before: BlockFacts, next: BlockFacts) -> Bool {
  carries(marks, before.absent, next.absent)
    and carries_landings(marks, before.landings, next.landings)
}

// What the end of one arm means after its `if`, given the jumps out of the other arm.
pub spec fn marks_arm(
  marks: Spread,
  arm: BlockFacts,
  is_reached: Bool,
  splits: Node,
  other: Jumps,
  next: BlockFacts,
) -> Bool {
  some_continue = marks.has(splits) and other.skip_round is not none
  some_break = marks.has(splits) and other.leave_loop is not none
  some_stop = marks.has(splits) and other.stop is not none
  keeps_jumps(arm.jumps, next.jumps)
    and carries_landings(marks, arm.landings, next.landings)
    and if is_reached {
      carries_gone(marks, arm.absent, next.absent)
        and if some_continue { marks.has(next.absent.skipping) }
        and if some_break { marks.has(next.absent.left_loop) }
        and if some_stop { marks.has(next.absent.stopped) }
    }
    and if is_reached or arm.jumps.skip_round is not none {
      if some_continue { marks.has(next.landings.apart_at_next) }
        and if some_break { marks.has(next.landings.apart_after_loop) }
    }
    and if arm.jumps.skip_round is not none {
      if some_break { marks.has(next.landings.left_at_next) }
        and if some_stop { marks.has(next.landings.stopped_at_next) }
    }
    and if arm.jumps.leave_loop is not none {
      if some_break { marks.has(next.landings.apart_after_loop) }
        and if some_stop { marks.has(next.landings.stopped_after_loop) }
    }
}

// A next part gets the pixels from the end of the loop's body, and those that took a `continue`.
pub spec fn marks_next(
  marks: Spread,
  body: BlockFacts,
  is_reached: Bool,
  next: BlockFacts,
) -> Bool {
  marks.implies(body.absent.outside_loop, next.absent.outside_loop)
    and marks.implies(body.landings.apart_at_next, next.arrive_apart)
    and marks.implies(body.landings.left_at_next, next.absent.left_loop)
    and marks.implies(body.landings.stopped_at_next, next.absent.stopped)
    and marks.implies(body.landings.apart_after_loop, next.landings.apart_after_loop)
    and marks.implies(body.landings.stopped_after_loop, next.landings.stopped_after_loop)
    and if is_reached {
      carries_gone(marks, Absences { ..body.absent, skipping: never_true }, next.absent)
    }
}

// What the end of a round means for the start of the loop.
pub spec fn marks_round(
  marks: Spread,
  last: BlockFacts,
  is_reached: Bool,
  start: BlockFacts,
) -> Bool {
  marks.implies(last.landings.apart_after_loop, start.landings.apart_after_loop)
    and marks.implies(last.landings.stopped_after_loop, start.landings.stopped_after_loop)
    and if is_reached {
      carries_gone(marks, Absences { ..last.absent, skipping: never_true }, start.absent)
    }
}

// No pixel is active just after a jump, but the others are still where they were.
pub spec fn goes_past_jump(marks: Spread, here: BlockFacts, next: BlockFacts) -> Bool {
  carries_parked(marks, here.absent, next.absent)
    and carries_landings(marks, here.landings, next.landings)
    and keeps_jumps(here.jumps, next.jumps)
}

pub spec fn marks_continue(marks: Spread, here: BlockFacts, next: BlockFacts) -> Bool {
  next.jumps.skip_round is not none
    and marks.implies(here.absent.left_loop, next.landings.left_at_next)
    and marks.implies(here.absent.stopped, next.landings.stopped_at_next)
}

pub spec fn marks_break(marks: Spread, here: BlockFacts, next: BlockFacts) -> Bool {
  next.jumps.leave_loop is not none
    and marks.implies(here.absent.skipping, next.landings.left_at_next)
    and marks.implies(here.absent.stopped, next.landings.stopped_after_loop)
    and marks.implies(here.absent.skipping, next.landings.apart_after_loop)
}

pub spec fn marks_stop(marks: Spread, here: BlockFacts, next: BlockFacts) -> Bool {
  next.jumps.stop is not none
    and marks.implies(here.absent.skipping, next.landings.stopped_at_next)
    and marks.implies(here.absent.left_loop, next.landings.stopped_after_loop)
}
