// The rules that a set of marks has to obey, stated with no links and no search.
//
// A node is marked if it's a value that varies, or a fact that holds. The rules only say what has
// to be marked. A test shows that nothing else is.

part of dependences

// Whether the marks obey every rule in one block, given the facts about it and the next.
pub spec fn obeys_rules(
  marks: Spread,
  flow: Flow,
  ssa: Ssa,
  blocks: [BlockFacts],
  waits: [Wait],
  block: Int,
) -> Bool {
  0 <= block < blocks.size - 1
    and marks_merges(marks, ssa, block, blocks[block].arrive_apart)
    and marks_steps(marks, ssa, block)
    and flags_waits(marks, ssa, block, blocks[block].absent, waits)
    and marks_exit(marks, flow, ssa, blocks[..block + 1], blocks[block + 1])
}

// A merge varies if pixels arrive apart, or if any path brings a varying value.
pub spec fn marks_merges(marks: Spread, ssa: Ssa, block: Int, arrive_apart: Node) -> Bool {
  every merge in ssa.merges.spec_row(block) {
    marks.implies(arrive_apart, merge.result)
      and every input in ssa.spec_inputs(merge) { marks.implies(input, merge.result) }
  }
}

pub spec fn marks_steps(marks: Spread, ssa: Ssa, block: Int) -> Bool {
  every step in ssa.steps.spec_row(block) { marks_step(marks, ssa, step) }
}

// A pixel's own result varies, and so does whatever is worked out from a varying operand.
pub spec fn marks_step(marks: Spread, ssa: Ssa, step: Step) -> Bool {
  match step.op.kind {
    :per_pixel | :atomic_edit => marks.has(step.result)
    :calculation | :memory_read => every operand in step.operands {
      ssa.origins.get(operand) is some(:literal(_)) or marks.implies(operand, step.result)
    }
    :vote | :effect | :control => true
  }
}

// A wait is flagged if some pixels may be inactive, for any reason.
pub spec fn flags_waits(
  marks: Spread,
  ssa: Ssa,
  block: Int,
  absent: Absences,
  waits: [Wait],
) -> Bool {
  every step in ssa.steps.spec_row(block) {
    if step.op is :wait and splits_group(marks, absent) { is_flagged(marks, waits, step.at) }
  }
}

pub spec fn is_flagged(marks: Spread, waits: [Wait], at: Int) -> Bool {
  any wait in waits { wait.at == at and marks.has(wait.is_split) }
}

pub spec fn splits_round(marks: Spread, absent: Absences) -> Bool {
  marks.has(absent.in_other_arm) or marks.has(absent.skipping)
}

pub spec fn splits_group(marks: Spread, absent: Absences) -> Bool {
  splits_round(marks, absent) or marks.has(absent.outside_loop) or marks.has(absent.stopped)
}

// Whether each absence that's marked in `from` is also marked in `to`.
pub spec fn carries(marks: Spread, from: Absences, to: Absences) -> Bool {
  marks.implies(from.in_other_arm, to.in_other_arm)
    and marks.implies(from.skipping, to.skipping)
    and marks.implies(from.outside_loop, to.outside_loop)
    and marks.implies(from.stopped, to.stopped)
}

// What the exit of the last of `blocks` means for the block after it, whose facts are `next`.
pub spec fn marks_exit(
  marks: Spread,
  flow: Flow,
  ssa: Ssa,
  blocks: [BlockFacts],
  next: BlockFacts,
) -> Bool {
  block = blocks.size - 1
  if not 0 <= block < flow.blocks.size { return false }
  (exit, here, after) = (flow.blocks[block].exit, blocks[block].absent, next.absent)
  is_reached = flow.is_reached.get(block) == true
  match exit {
    :begin_if => carries(marks, here, after)
      and marks.implies(next.is_uneven, after.in_other_arm)
      and if ssa.steps.spec_row(block).last() is some(step) {
        marks.implies(step.operands[0], next.is_uneven)
      }
    :begin_loop => marks.implies(here.stopped, after.stopped)
      and marks.implies(here.outside_loop, after.outside_loop)
      and marks.implies(next.is_uneven, after.outside_loop)
      and if splits_round(marks, here) { marks.has(after.outside_loop) }
    :begin_next => carries(marks, Absences { ..here, skipping: never_true }, after)
      and marks.implies(here.skipping, next.arrive_apart)
    :skip_round => carries(marks, here, after)
      and if is_reached and splits_round(marks, here) { marks.has(after.skipping) }
    :stop => carries(marks, here, after)
      and if is_reached and splits_group(marks, here) { marks.has(after.stopped) }
    :leave_loop if not is_reached => carries(marks, here, after)
    :begin_else | :end_if | :end_loop | :leave_loop => {
      number = flow.blocks[block].construct else return false
      construct = flow.constructs.get(number) else return false
      marks_inner_exit(marks, exit, construct, blocks, next)
    }
    :finish => true
  }
}

// The same, for an exit that depends on how its `if` or `loop` began.
pub spec fn marks_inner_exit(
  marks: Spread,
  exit: Exit,
  construct: Construct,
  blocks: [BlockFacts],
  next: BlockFacts,
) -> Bool {
  if construct.opening + 1 >= blocks.size { return false }
  (before, start) = (blocks[construct.opening].absent, blocks[construct.opening + 1])
  (here, after) = (blocks[blocks.size - 1].absent, next.absent)
  match exit {
    :begin_else => carries(marks, start.absent, after)
    :end_if => construct.middle < blocks.size
      and carries(
        marks,
        Absences { ..here, in_other_arm: before.in_other_arm, outside_loop: before.outside_loop },
        after,
      )
      and marks.implies(blocks[construct.middle].absent.skipping, after.skipping)
      and marks.implies(blocks[construct.middle].absent.stopped, after.stopped)
      and marks.implies(start.is_uneven, next.arrive_apart)
    :end_loop => marks.implies(here.stopped, start.absent.stopped)
      and carries(marks, Absences { ..before, stopped: start.absent.stopped }, after)
      and marks.implies(start.is_uneven, next.arrive_apart)
    else => carries(marks, here, after)
      and if splits_round(marks, here) { marks.has(start.is_uneven) }
  }
}
