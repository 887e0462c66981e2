// Reorders a shader so that each pixel holds its values for less time.
//
// An input is read again at each use, and a varying calculation waits until its result is first
// needed, if the operands that it keeps waiting take no more room than that result. This is a rule
// of thumb, which can make things worse, so the caller has to compare.

must not panic

part proofs/delay

import ./draft { Bank, are_banks_for }
import ./flow { Flow }
import ./limits { PassBug, TooLarge }
import ./moving { Room, Timing, whole_register }
import ./rows { Rows }
import ./ssa { Ssa, Step, Value, is_repeat }

// Every value has to be needed, as after `simplify`. `banks` grows by the new reads' values.
pub fn delay(ssa: Ssa, flow: Flow, edit banks: List<Bank>) -> Ssa fails PassBug | TooLarge {
  proved require ssa.fits(flow) and banks.size == ssa.origins.size
  claim never panics
  claim terminates
  claim if succeeds {
    are_banks_for(banks, result, flow)
      and banks.size == result.origins.size
      and (old banks).is_prefix_of(banks)
  }

  var scheduler = Scheduler {
    plans: plan(ssa, flow, banks),
    delayed: Ssa { origins: ssa.origins, merge_inputs: ssa.merge_inputs },
  }

  // Walking backward, a value's first use is the last one that's met.
  for block in reverse 0..flow.blocks.size {
    invariant scheduler.is_sound(ssa, flow)
    invariant scheduler.backward.count() == flow.blocks.size - block

    scheduler.place_handovers(ssa, flow, block)
    for step in reverse ssa.steps.row(block) {
      invariant scheduler.is_sound(ssa, flow)

      if scheduler.plans[step.result].timing is :in_place { scheduler.ready.push(step) }
      scheduler.place_ready(ssa, flow, block)
    }

    scheduler.backward.end_row()
  }

  Scheduler { plans, delayed, backward, .. } = take scheduler
  drop(plans)
  var steps = Rows<Step>.new()
  for row in reverse 0..flow.blocks.size {
    invariant steps.count() == flow.blocks.size - row
    invariant every step in steps.items { delayed.is_sound_step(step, flow) }

    for step in reverse backward.row(row) { steps.push(step) }
    steps.end_row()
  }

  banks.grow_to(delayed.origins.size, :private)

  // The merges are only copied once the plans are gone, which lowers the peak of memory.
  Ssa { ..delayed, steps, merges: ssa.merges }
}

// `step` and `block` say where a value is made. `room` is what has to be kept if it's put off.
type Plan {
  timing: Timing = :in_place,
  can_wait: Bool = false,
  step: u32 = 0,
  block: u32 = 0,
  room: Room = whole_register,
  reads_left: u32 = 0,
  read_in: Readers = :nowhere,
}

// Where the reads that have been placed so far are.
type Readers = nowhere | one_block(u32) | several_blocks

fn plan(ssa: Ssa, flow: Flow, banks: [Bank]) -> List<Plan> fails TooLarge {
  proved require are_banks_for(banks, ssa, flow)
  claim if succeeds { are_plans_for(result, ssa, flow) }

  var plans = ssa.read_counts(flow).map(count => Plan { reads_left: count })
  for block in 0..flow.blocks.size {
    invariant are_plans_for(plans, ssa, flow)

    for index, step in ssa.steps.row(block) {
      invariant are_plans_for(plans, ssa, flow)

      if banks[step.result] is :private and step.op.kind is :calculation | :per_pixel {
        var room = u32(0)
        for i, input in step.inputs() {
          invariant room <= i * whole_register

          if banks[input] is :private and not is_repeat(step, i) {
            room += plans[input].room_per_read()
          }
        }

        edit made = plans[step.result]
        (made.step, made.block) = (u32(ssa.steps.start(block) + index), u32(block))
        (made.can_wait, made.room) = (room <= whole_register, min(room, whole_register))
        if step.op.kind is :per_pixel and banks[step.operands[0]] is not :private {
          made.timing = :at_each_use
        }
      }
    }
  }

  plans
}

// The room that one reader accounts for by waiting. A value that has no other reader waits with it,
// and one that has several is charged to them equally.
fn Plan.room_per_read(self) -> Room {
  if @timing is :at_each_use {
    0
  } else if @reads_left <= 1 {
    @room
  } else {
    whole_register / @reads_left
  }
}

// `backward` has the steps that are placed, with the blocks and their steps both in reverse.
// `rereads` go just before them, and `ready` is a stack of those that go before that.
type Scheduler {
  plans: List<Plan>,
  delayed: Ssa,
  backward: Rows<Step> = Rows.new(),
  rereads: List<Step> = [],
  ready: List<Step> = [],
}

fn Scheduler.place_handovers(edit self, ssa: Ssa, flow: Flow, block: Int) fails PassBug | TooLarge {
  proved require @is_sound(ssa, flow) and 0 <= block < flow.blocks.size
  claim if succeeds {
    @is_sound(ssa, flow) and @backward.count() == old @backward.count()
  }

  handover = ssa.handover(flow, block)
  for merge in handover.merges {
    input = @use(handover.input(merge), ssa, flow, block)
    @delayed.merge_inputs[Int(merge.first_input) + handover.rank] = input
  }

  @place_rereads()
  @place_ready(ssa, flow, block)
}

fn Scheduler.place_ready(edit self, ssa: Ssa, flow: Flow, block: Int) fails PassBug | TooLarge {
  proved require @is_sound(ssa, flow) and 0 <= block < flow.blocks.size
  claim if succeeds {
    @is_sound(ssa, flow) and @backward.count() == old @backward.count()
  }

  while @ready.pop() is some(step) {
    invariant @is_sound(ssa, flow)
    decreases @work_left()

    spec work = @work_left()
    var placed = copy step
    for i, input in step.inputs() {
      invariant @is_sound(ssa, flow)
        and @work_left() <= work
        and @delayed.is_sound_step(placed, flow)

      placed.operands[i] = if step.operands[..i].find(input) is some(earlier) {
        placed.operands[earlier]
      } else {
        @use(input, ssa, flow, block)
      }
    }

    @backward.push(placed)
    @place_rereads()
  }
}

fn Scheduler.place_rereads(edit self) {
  claim @rereads.is_empty() and @backward.count() == old @backward.count()
  claim @backward.items == old @backward.items + old @rereads

  for step in @rereads { @backward.push(step) }
  @rereads.clear()
}

// Notes a read of a value, and arranges for its step to come just before if it should. Returns the
// value to read in its place.
fn Scheduler.use(edit self, value: Value, ssa: Ssa, flow: Flow, block: Int) -> Value
    fails PassBug | TooLarge {
  proved require @is_sound(ssa, flow) and 0 <= block < flow.blocks.size
  proved require value < ssa.origins.size
  claim if succeeds {
    @is_sound(ssa, flow) and @work_left() <= (old self).work_left()
  }

  claim if succeeds {
    result < @delayed.origins.size and (old @delayed.origins).is_prefix_of(@delayed.origins)
  }

  edit made = @plans[value]
  if made.timing is :at_each_use {
    step = ssa.steps.items[made.step]
    result = @delayed.add_value(:result(step.at))
    @rereads.push(Step { ..step, result })
    return result
  }

  if not made.can_wait { return value }
  if made.reads_left == 0 {
    fail PassBug { what: "a value has more reads than were counted" }
  }

  made.reads_left -= 1
  here = Readers.one_block(u32(block))
  made.read_in = if made.read_in is :nowhere or made.read_in == here {
    here
  } else {
    :several_blocks
  }

  // The step has to come before all of its reads on every path, and mustn't move into a loop.
  can_move_here = made.block == block
    or (made.read_in == here and flow.blocks[made.block].in_loop == flow.blocks[block].in_loop)
  if made.reads_left == 0 and can_move_here {
    made.timing = :at_first_use
    @ready.push(ssa.steps.items[made.step])
  }

  value
}
