// Says when each shared value is held. Time counts the steps and the ends of blocks, in the order
// of the text.
//
// A shared register has to outlast whatever the group runs while its readers are parked: the other
// arm of an `if`, or the rest of a loop's round. So it's held for one unbroken stretch of the text.
// merge_starts.stet says where a merge's begins.

must not panic

import ./draft { Bank, Draft, are_banks_for }
import ./flow { Flow }
import ./limits { TooLarge, table_number }
import ./rows { Rows, grouped, is_table }
import ./ssa { Ssa, Value }

// A change in the shared values that are held.
pub type Event =
  | merges_held(block: u32)  // All of this block's shared merges are held from now on.
  | made(Value)
  | released(Value)

// Goes through the text, given its `shared_releases`. A step's operands are released before its
// result is made, so the two can have one register.
//
// `allocate_shared` and `crowded_out` both have to use this walk. Otherwise the values that one
// leaves within a budget might not fit it when the other gives them registers.
pub inline fn walk_timeline<E>(
  draft: Draft,
  flow: Flow,
  releases: Rows<u32>,
  visit: fn(Event) fails E,
) fails E {
  proved require draft.fits(flow)
  proved require is_table(releases, start_time(draft.ssa, flow.blocks.size), draft.banks.size)

  Draft { ssa, merge_starts, .. } = draft
  for block in 0..flow.blocks.size {
    for meeting in merge_starts.row(block) { visit(:merges_held(meeting)) }

    for index, step in ssa.steps.row(block) {
      for value in releases.row(start_time(ssa, block) + index) { visit(:released(value)) }
      if draft.is_shared(step.result) { visit(:made(step.result)) }
    }

    for value in releases.row(end_time(ssa, block)) { visit(:released(value)) }
  }
}

pub fn start_time(ssa: Ssa, block: Int) -> Int {
  proved require 0 <= block <= ssa.steps.count()

  ssa.steps.start(block) + block
}

fn end_time(ssa: Ssa, block: Int) -> Int {
  proved require 0 <= block < ssa.steps.count()
  claim result == start_time(ssa, block) + ssa.steps.spec_row(block).size
  claim 0 <= result < start_time(ssa, ssa.steps.count())

  start_time(ssa, block + 1) - 1
}

// Returns a row for each time, with the shared values that aren't needed after it.
pub fn shared_releases(ssa: Ssa, flow: Flow, banks: [Bank]) -> Rows<u32> fails TooLarge {
  proved require are_banks_for(banks, ssa, flow)
  claim if succeeds {
    is_table(result, start_time(ssa, flow.blocks.size), banks.size)
  }

  var stretches = Stretches {
    duration: table_number(start_time(ssa, flow.blocks.size)),
    by_value: List<Stretch?>.filled(banks.size, none),
  }

  for block in 0..flow.blocks.size {
    for merge in ssa.merges.row(block) {
      if banks[merge.result] is :shared { stretches.begin(merge.result, u32(block)) }
    }

    for index, step in ssa.steps.row(block) {
      for input in step.inputs() { stretches.extend(input, u32(start_time(ssa, block) + index)) }
      if banks[step.result] is :shared { stretches.begin(step.result, u32(block)) }
    }

    handover = ssa.handover(flow, block)
    for merge in handover.merges {
      stretches.extend(handover.input(merge), u32(end_time(ssa, block)))
    }

    if flow.blocks[block].exit is :begin_loop {
      loop_end = end_time(ssa, flow.construct_at(block).closing)
      stretches.open_loops.push(OpenLoop { opening: u32(block), last_time: u32(loop_end) })
    }

    if flow.blocks[block].exit is :end_loop { _ = stretches.open_loops.pop() }
  }

  var releases = List<(u32, u32)>()
  for value, stretch in stretches.by_value {
    invariant every pair in releases { pair.0 < stretches.duration and pair.1 < banks.size }

    if stretch is some(held) { releases.push((held.last_time, u32(value))) }
  }

  grouped(stretches.duration, releases)
}

type Stretch { first_block: u32, last_time: u32 }
type OpenLoop { opening: u32, last_time: u32 }

type Stretches { duration: u32, by_value: List<Stretch?>, open_loops: List<OpenLoop> = [] }
  claim @duration > 0 and every open in @open_loops { open.last_time < @duration }
  claim every stretch in @by_value {
    if stretch is some(held) { held.last_time < @duration }
  }

// Every value has a reader after `simplify`, which sets `last_time`.
fn Stretches.begin(edit self, value: Value, block: u32) {
  proved require value < @by_value.size

  @by_value[value] = Stretch { first_block: block, last_time: 0 }
}

// A value that's read in a loop that it wasn't made in is needed again on that loop's next round.
fn Stretches.extend(edit self, value: Value, time: u32) {
  proved require value < @by_value.size and time < @duration

  edit stretch = @by_value[value] else return
  outermost =
    @open_loops.get(@open_loops.partition_point(open => open.opening < stretch.first_block))
  stretch.last_time = max(stretch.last_time, outermost?.last_time else time)
}
