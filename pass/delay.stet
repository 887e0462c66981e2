// Reorders a shader so that each pixel holds its values for less time.
//
// An input is read again at each use, and a varying calculation waits until its result is first
// needed, if the operands that it keeps waiting take no more room than that result. This is a rule
// of thumb, which can make things worse, so the caller has to compare.

import ./flow { Flow }
import ./registers { Bank }
import ./rows { Rows }
import ./ssa { Ssa, Step, Value }

// Every value has to be needed, as after `simplify`. `banks` grows by the new reads' values.
pub fn delay(ssa: Ssa, flow: Flow, edit banks: List<Bank>) -> Ssa {
  var scheduler = Scheduler {
    plans: plan(ssa, flow, banks),
    delayed: Ssa { origins: ssa.origins, merges: ssa.merges, merge_inputs: ssa.merge_inputs },
  }

  // Walking backward, a value's first use is the last one that's met.
  for block in reverse 0..flow.blocks.size {
    scheduler.place_handovers(ssa, flow, block)
    for step in reverse ssa.steps.row(block) {
      if scheduler.plans[step.result].timing is :in_place { scheduler.ready.push(step) }
      scheduler.place_ready(ssa, flow, block)
    }

    scheduler.backward.end_row()
  }

  for row in reverse 0..flow.blocks.size {
    for step in reverse scheduler.backward.row(row) { scheduler.delayed.steps.push(step) }
    scheduler.delayed.steps.end_row()
  }

  banks.grow_to(scheduler.delayed.origins.size, :private)
  scheduler.delayed
}

// The room that a register takes, in units that can be split among a value's readers.
const whole_register = 1 << 16

// When a value's step runs.
type Timing = in_place | at_each_use | at_first_use

// `step` and `block` say where a value is made. `room` is what has to be kept if it's put off.
type Plan {
  timing: Timing = :in_place,
  can_wait: Bool = false,
  step: u32 = 0,
  block: u32 = 0,
  room: u32 = whole_register,
  reads_left: u32 = 0,
  read_in: Readers = :nowhere,
}

// Where the reads that have been placed so far are.
type Readers = nowhere | one_block(u32) | several_blocks

fn plan(ssa: Ssa, flow: Flow, banks: [Bank]) -> List<Plan> {
  var plans = List.filled(ssa.origins.size, Plan {})
  for block in 0..flow.blocks.size {
    for step in ssa.steps.row(block) {
      each_distinct_input(step, input => plans[input].reads_left += 1)
    }

    handover = ssa.handover(flow, block)
    for merge in handover.merges { plans[handover.input(merge)].reads_left += 1 }
  }

  var index = u32(0)
  for block in 0..flow.blocks.size {
    for step in ssa.steps.row(block) {
      if banks[step.result] is :private and step.op.kind is :calculation | :per_pixel {
        var room = u32(0)
        each_distinct_input(step, input => if banks[input] is :private {
          room += plans[input].room_per_read()
        })

        edit made = plans[step.result]
        (made.step, made.block) = (index, u32(block))
        (made.can_wait, made.room) = (room <= whole_register, min(room, whole_register))
        if step.op.kind is :per_pixel and banks[step.operands[0]] is not :private {
          made.timing = :at_each_use
        }
      }

      index += 1
    }
  }

  plans
}

// The room that one reader accounts for by waiting. A value that has no other reader waits with it,
// and one that has several is charged to them equally.
fn Plan.room_per_read(self) -> u32 {
  if @timing is :at_each_use {
    0
  } else if @reads_left == 1 {
    @room
  } else {
    whole_register / @reads_left
  }
}

inline fn each_distinct_input<E>(step: Step, visit: fn(Value) fails E) fails E {
  for i, input in step.inputs() {
    if not step.operands[..i].has(input) { visit(input) }
  }
}

// `backward` has the steps that are placed, with the blocks and their steps both in reverse.
// `rereads` go just before them, and `ready` is a stack of those that go before that.
type Scheduler {
  plans: List<Plan>,
  delayed: Ssa,
  backward: Rows<Step> = Rows.new(),
  rereads: List<Step> = [],
  ready: List<Step> = [],
}

fn Scheduler.place_handovers(edit self, ssa: Ssa, flow: Flow, block: Int) {
  handover = ssa.handover(flow, block)
  for merge in handover.merges {
    input = @use(handover.input(merge), ssa, flow, block)
    @delayed.merge_inputs[Int(merge.first_input) + handover.rank] = input
  }

  @place_rereads()
  @place_ready(ssa, flow, block)
}

fn Scheduler.place_ready(edit self, ssa: Ssa, flow: Flow, block: Int) {
  while @ready.pop() is some(step) {
    var placed = copy step
    each_distinct_input(step, input => {
      replacement = @use(input, ssa, flow, block)
      for i, operand in step.inputs() {
        if operand == input { placed.operands[i] = replacement }
      }
    })

    @backward.push(placed)
    @place_rereads()
  }
}

fn Scheduler.place_rereads(edit self) {
  for step in @rereads { @backward.push(step) }
  @rereads.clear()
}

// Notes a read of a value, and arranges for its step to come just before if it should. Returns the
// value to read in its place.
fn Scheduler.use(edit self, value: Value, ssa: Ssa, flow: Flow, block: Int) -> Value {
  edit made = @plans[value]
  if made.timing is :at_each_use {
    step = ssa.steps.items[made.step]
    result = @delayed.add_value(:result(step.at))
    @rereads.push(Step { ..step, result })
    return result
  }

  if not made.can_wait { return value }
  made.reads_left -= 1
  here = Readers.one_block(u32(block))
  made.read_in = if made.read_in is :nowhere or made.read_in == here {
    here
  } else {
    :several_blocks
  }

  // The step has to come before all of its reads on every path, and mustn't move into a loop.
  can_move_here = made.block == block
    or (made.read_in == here and flow.blocks[made.block].in_loop == flow.blocks[block].in_loop)
  if made.reads_left == 0 and can_move_here {
    made.timing = :at_first_use
    @ready.push(ssa.steps.items[made.step])
  }

  value
}
