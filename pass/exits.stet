// Works out which pixels may be missing after each control instruction.
//
// An absence follows the path of the pixels that are there to notice it. So a split counts for
// nothing after an arm that all of its pixels jump out of, or at the start of a loop that can't
// repeat.

part of dependences

// Moves past the exit of the last of these blocks, and returns the facts about the next one.
fn Walk.cross_exit(edit self, blocks: [BlockFacts]) -> BlockFacts fails TooLarge {
  proved require 0 < blocks.size <= @flow.blocks.size and @knows(blocks)
  claim if succeeds { @extends(old self) and @knows_block(result, blocks.size) }
  claim every marks: Spread {
    if succeeds and @is_obeyed_by(marks) {
      (old self).is_obeyed_by(marks) and marks_exit(marks, @flow, @ssa, blocks, result)
    }
  }

  (flow, ssa) = (@flow, @ssa)
  block = blocks.size - 1
  (at, is_reached) = (flow.blocks[block].end, flow.is_reached[block])
  here = BlockFacts { ..blocks[block], arrive_apart: never_true, splits: never_true }
  match flow.blocks[block].exit {
    :begin_if => {
      condition = ssa.steps.row(block).last().map(step => step.operands[0]) else never_true
      @enter_if(here, @follows(:splits(at), condition))
    }
    :begin_else => BlockFacts { ..blocks[flow.construct_at(block).opening + 1], splits: never_true }
    :end_if => {
      Construct { opening, middle, .. } = flow.construct_at(block)
      splits = blocks[opening + 1].splits
      first = @end_arm(blocks[middle], flow.is_reached[middle], splits, here.jumps)
      second = @end_arm(here, is_reached, splits, blocks[middle].jumps)
      @end_if(blocks[opening], first, second, splits)
    }
    :begin_loop => @enter_loop(here.absent)
    :begin_next => @enter_next(here, is_reached)
    :end_loop => {
      Construct { opening, middle, .. } = flow.construct_at(block)
      @end_round(here, is_reached, blocks[opening + 1])
      @end_loop(
        blocks[opening],
        blocks[opening + 1],
        blocks[middle].jumps.stop else here.jumps.stop,
      )
    }
    :leave_loop if is_reached => @leave_loop(here, at)
    :skip_round if is_reached => @skip_round(here, at)
    :stop if is_reached => @stop(here, at)
    :leave_loop | :skip_round | :stop | :finish => here
  }
}

// ## Branches

fn Walk.enter_if(edit self, before: BlockFacts, splits: Node) -> BlockFacts fails TooLarge {
  proved require @knows_all(before) and @has(splits)

  absent = Absences { ..before.absent, in_other_arm: @either(before.absent.in_other_arm, splits) }
  BlockFacts { absent, landings: before.landings, splits }
}

// If the `if` splits the group, then whichever way a pixel gets out of this arm, it's without those
// that jump out of the other. Their jump only counts as taken apart if this arm can leave a pixel
// behind: for a `continue`, one that stays in the loop, and for a `break`, one that doesn't stop.
fn Walk.end_arm(
  edit self,
  arm: BlockFacts,
  is_reached: Bool,
  splits: Node,
  other: Jumps,
) -> BlockFacts fails TooLarge {
  proved require @knows_all(arm) and @has(splits) and are_in_text(other, @flow)
  claim if succeeds {
    @extends(old self) and @knows_all(result) and result.jumps == arm.jumps
  }

  claim every marks: Spread {
    if succeeds and @is_obeyed_by(marks) {
      (old self).is_obeyed_by(marks) and marks_arm(marks, arm, is_reached, splits, other, result)
    }
  }

  gone = Absences {
    skipping: if other.skip_round is some(at) {
      @follows(:some_continue(at), splits)
    } else {
      never_true
    },
    left_loop: if other.leave_loop is some(at) {
      @follows(:some_break(at), splits)
    } else {
      never_true
    },
    stopped: if other.stop is some(at) { @follows(:some_stop(at), splits) } else { never_true },
  }

  var landed = Landings {}
  if is_reached or arm.jumps.skip_round is not none {
    (landed.apart_at_next, landed.apart_after_loop) = (gone.skipping, gone.left_loop)
  }

  if arm.jumps.skip_round is not none {
    (landed.left_at_next, landed.stopped_at_next) = (gone.left_loop, gone.stopped)
  }

  if arm.jumps.leave_loop is not none {
    (landed.apart_after_loop, landed.stopped_after_loop) = (gone.left_loop, gone.stopped)
  }

  BlockFacts {
    absent: if is_reached { @either_gone(arm.absent, gone) } else { Absences {} },
    landings: @either_landing(arm.landings, landed),
    jumps: arm.jumps,
  }
}

fn Walk.end_if(
  edit self,
  before: BlockFacts,
  first: BlockFacts,
  second: BlockFacts,
  splits: Node,
) -> BlockFacts fails TooLarge {
  proved require @knows_all(before) and @knows_all(first) and @knows_all(second) and @has(splits)

  Absences { in_other_arm, outside_loop, .. } = before.absent
  BlockFacts {
    absent: Absences { ..@either_gone(first.absent, second.absent), in_other_arm, outside_loop },
    landings: @either_landing(first.landings, second.landings),
    jumps: before.jumps.followed_by(first.jumps).followed_by(second.jumps),
    arrive_apart: splits,
  }
}

// ## Loops

// What happens later in the loop can leave pixels out of the whole of its next round, so these four
// facts get their links as the walk comes to them.
fn Walk.enter_loop(edit self, before: Absences) -> BlockFacts fails TooLarge {
  proved require @has_all(before)

  (apart_after_loop, left_loop) = (@add_fact(:any_of), @add_fact(:any_of))
  (stopped, stopped_after_loop) = (@add_fact(:any_of), @add_fact(:any_of))
  @link(before.stopped, stopped)
  BlockFacts {
    absent: Absences { left_loop, outside_loop: @some_are_parked(before), stopped },
    landings: Landings { apart_after_loop, stopped_after_loop },
  }
}

fn Walk.enter_next(edit self, body: BlockFacts, is_reached: Bool) -> BlockFacts fails TooLarge {
  proved require @knows_all(body)

  landed = Absences {
    left_loop: body.landings.left_at_next,
    stopped: body.landings.stopped_at_next,
  }

  gone = if is_reached {
    @either_gone(Absences { ..body.absent, skipping: never_true }, landed)
  } else {
    landed
  }

  Landings { apart_after_loop, stopped_after_loop, .. } = body.landings
  BlockFacts {
    absent: Absences { ..gone, outside_loop: body.absent.outside_loop },
    landings: Landings { apart_after_loop, stopped_after_loop },
    arrive_apart: body.landings.apart_at_next,
  }
}

fn Walk.end_round(edit self, last: BlockFacts, is_reached: Bool, start: BlockFacts) {
  proved require @knows_all(last) and @starts_loop(start)

  @link(last.landings.apart_after_loop, start.landings.apart_after_loop)
  @link(last.landings.stopped_after_loop, start.landings.stopped_after_loop)
  if is_reached {
    @link(last.absent.left_loop, start.absent.left_loop)
    @link(last.absent.stopped, start.absent.stopped)
  }
}

// To the pixels that wait outside it, a loop that has a `stop` is like that `stop`.
fn Walk.end_loop(edit self, before: BlockFacts, start: BlockFacts, stop: u32?) -> BlockFacts
    fails TooLarge {
  proved require @knows_all(before) and @knows_all(start) and are_in_text(Jumps { stop }, @flow)

  outside = if stop is some(at) { @stop(before, at) } else { before }
  BlockFacts {
    absent: Absences { ..before.absent, stopped: start.landings.stopped_after_loop },
    landings: outside.landings,
    jumps: outside.jumps,
    arrive_apart: start.landings.apart_after_loop,
  }
}

// ## Jumps

fn Walk.skip_round(edit self, here: BlockFacts, at: u32) -> BlockFacts fails TooLarge {
  proved require @knows_all(here) and at < @flow.text_size()

  landed = Landings { left_at_next: here.absent.left_loop, stopped_at_next: here.absent.stopped }
  @jump(here, landed, Jumps { skip_round: at })
}

// Even a break under a shared condition is uneven if some pixels have skipped past it.
fn Walk.leave_loop(edit self, here: BlockFacts, at: u32) -> BlockFacts fails TooLarge {
  proved require @knows_all(here) and at < @flow.text_size()

  some_break = @follows(:some_break(at), here.absent.skipping)
  landed = Landings {
    left_at_next: some_break,
    apart_after_loop: some_break,
    stopped_after_loop: here.absent.stopped,
  }

  @jump(here, landed, Jumps { leave_loop: at })
}

fn Walk.stop(edit self, here: BlockFacts, at: u32) -> BlockFacts fails TooLarge {
  proved require @knows_all(here) and at < @flow.text_size()

  landed = Landings {
    stopped_at_next: @follows(:some_stop(at), here.absent.skipping),
    stopped_after_loop: @follows(:some_stop(at), here.absent.left_loop),
  }

  @jump(here, landed, Jumps { stop: at })
}

fn Walk.jump(edit self, here: BlockFacts, landed: Landings, jump: Jumps) -> BlockFacts
    fails TooLarge {
  proved require @knows_all(here) and @has_landings(landed)

  landings = @either_landing(here.landings, landed)
  BlockFacts { absent: here.absent, landings, jumps: here.jumps.followed_by(jump) }
}

// ## Joining facts

// Joins the absences that are due to jumps, and leaves out the others.
fn Walk.either_gone(edit self, a: Absences, b: Absences) -> Absences fails TooLarge {
  proved require @has_all(a) and @has_all(b)
  claim if succeeds { @extends(old self) and @has_all(result) }
  claim every marks: Spread {
    if succeeds and @is_obeyed_by(marks) {
      (old self).is_obeyed_by(marks)
        and carries_gone(marks, a, result)
        and carries_gone(marks, b, result)
    }
  }

  Absences {
    skipping: @either(a.skipping, b.skipping),
    left_loop: @either(a.left_loop, b.left_loop),
    stopped: @either(a.stopped, b.stopped),
  }
}

fn Walk.either_landing(edit self, a: Landings, b: Landings) -> Landings fails TooLarge {
  proved require @has_landings(a) and @has_landings(b)
  claim if succeeds { @extends(old self) and @has_landings(result) }
  claim every marks: Spread {
    if succeeds and @is_obeyed_by(marks) {
      (old self).is_obeyed_by(marks)
        and carries_landings(marks, a, result)
        and carries_landings(marks, b, result)
    }
  }

  Landings {
    apart_at_next: @either(a.apart_at_next, b.apart_at_next),
    left_at_next: @either(a.left_at_next, b.left_at_next),
    stopped_at_next: @either(a.stopped_at_next, b.stopped_at_next),
    apart_after_loop: @either(a.apart_after_loop, b.apart_after_loop),
    stopped_after_loop: @either(a.stopped_after_loop, b.stopped_after_loop),
  }
}

fn Jumps.followed_by(self, later: Jumps) -> Jumps {
  Jumps {
    skip_round: @skip_round else later.skip_round,
    leave_loop: @leave_loop else later.leave_loop,
    stop: @stop else later.stop,
  }
}
