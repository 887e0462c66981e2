// Chooses a register for each value.
//
// Each value is written once, before any read of it in the text. So it's enough to go through the
// text and give each new value a register that no live value has. That never takes more registers
// than the most values that are live at once, which is the least possible.

must not panic

import ./draft { Bank, Draft, are_banks_for }
import ./flow { Flow }
import ./limits { LiveLimit, PassBug, TooLarge, TooManyLiveValues, table_number }
import ./liveness { Mentions }
import ./registers { Registers }
import ./rows { Rows, grouped, is_table }
import ./ssa { Ssa, Value }

// ## Private registers

// A private register only has to last along one pixel's path, since other pixels' writes don't
// touch it. So the two arms of an `if` can use the same ones.
pub fn allocate_private(ssa: Ssa, flow: Flow, banks: [Bank], max_live: LiveLimit) -> Registers
    fails PassBug | TooLarge | TooManyLiveValues {
  proved require are_banks_for(banks, ssa, flow)
  claim never panics
  claim if succeeds { result.serves(banks, :private) }

  live = private_mentions(ssa, flow, banks).live_at_starts(flow.backward, max_live)
  var registers = Registers.new(ssa, flow, banks, :private)
  var last_reads = List.filled(banks.size, after_block)
  for block in 0..flow.blocks.size {
    invariant registers.serves(banks, :private)

    if ssa.steps.row(block).is_empty() and ssa.merges.row(block).is_empty() { continue }
    find_last_reads(edit last_reads, ssa, flow, live, block)
    registers.keep_only(live.row(block))
    registers.place_merges(ssa, block, banks, :private)

    // A step reads before it writes, so its result can take the register of an operand that's done
    // with.
    for index, step in ssa.steps.row(block) {
      for input in step.inputs() {
        if banks[input] is :private and last_reads[input] == index { registers.release(input) }
      }

      if banks[step.result] is :private {
        registers.place(step.result)
        if last_reads[step.result] == index { registers.release(step.result) }
      }
    }
  }

  registers
}

fn private_mentions(ssa: Ssa, flow: Flow, banks: [Bank]) -> Mentions {
  proved require are_banks_for(banks, ssa, flow)
  claim result.variable_count == banks.size and result.block_count == flow.blocks.size

  var mentions = Mentions.new(u32(banks.size), u32(flow.blocks.size))
  for block in 0..flow.blocks.size {
    for merge in ssa.merges.row(block) {
      if banks[merge.result] is :private { mentions.note_write(merge.result, block) }
    }

    for step in ssa.steps.row(block) {
      for input in step.inputs() {
        if banks[input] is :private { mentions.note_read(input, block) }
      }

      if banks[step.result] is :private { mentions.note_write(step.result, block) }
    }

    handover = ssa.handover(flow, block)
    for merge in handover.merges {
      input = handover.input(merge)
      if banks[input] is :private { mentions.note_read(input, block) }
    }
  }

  mentions
}

const after_block = u32.max_value()

// For each value that a block's steps mention, finds the last of them that needs it, or
// `after_block`.
fn find_last_reads(edit last_reads: [u32], ssa: Ssa, flow: Flow, live: Rows<u32>, block: Int) {
  proved require ssa.fits(flow) and 0 <= block < flow.blocks.size
  proved require ssa.origins.size <= last_reads.size
    and is_table(live, flow.blocks.size, last_reads.size)

  for index, step in ssa.steps.row(block) {
    last_reads[step.result] = u32(index)
    for input in step.inputs() { last_reads[input] = u32(index) }
  }

  handover = ssa.handover(flow, block)
  for merge in handover.merges { last_reads[handover.input(merge)] = after_block }
  for successor in flow.successors(block) {
    for value in live.row(successor) { last_reads[value] = after_block }
  }
}

// ## Shared registers

// A shared register has to outlast whatever the group runs while its readers are parked: the other
// arm of an `if`, or the rest of a loop's round. So it's held for one unbroken stretch of the text.
// merge_starts.stet says where a merge's begins.
pub fn allocate_shared(draft: Draft, flow: Flow) -> Registers fails PassBug | TooLarge {
  proved require draft.fits(flow)
  claim never panics
  claim if succeeds { result.serves(draft.banks, :shared) }

  Draft { ssa, banks, merge_starts } = draft
  releases = shared_releases(ssa, flow, banks)
  var registers = Registers.new(ssa, flow, banks, :shared)
  for block in 0..flow.blocks.size {
    invariant registers.serves(banks, :shared)

    for meeting in merge_starts.row(block) { registers.place_merges(ssa, meeting, banks, :shared) }

    for index, step in ssa.steps.row(block) {
      for value in releases.row(start_time(ssa, block) + index) { registers.release(value) }
      if banks[step.result] is :shared { registers.place(step.result) }
    }

    for value in releases.row(end_time(ssa, block)) { registers.release(value) }
  }

  registers
}

// Time counts the steps and the ends of blocks, in the order of the text.
pub fn start_time(ssa: Ssa, block: Int) -> Int {
  proved require 0 <= block <= ssa.steps.count()

  ssa.steps.start(block) + block
}

pub fn end_time(ssa: Ssa, block: Int) -> Int {
  proved require 0 <= block < ssa.steps.count()
  claim result == start_time(ssa, block) + ssa.steps.spec_row(block).size
  claim 0 <= result < start_time(ssa, ssa.steps.count())

  start_time(ssa, block + 1) - 1
}

// Returns a row for each time, with the shared values that aren't needed after it.
pub fn shared_releases(ssa: Ssa, flow: Flow, banks: [Bank]) -> Rows<u32> fails TooLarge {
  proved require are_banks_for(banks, ssa, flow)
  claim if succeeds {
    is_table(result, start_time(ssa, flow.blocks.size), banks.size)
  }

  var stretches = Stretches {
    duration: table_number(start_time(ssa, flow.blocks.size)),
    by_value: List<Stretch?>.filled(banks.size, none),
  }

  for block in 0..flow.blocks.size {
    for merge in ssa.merges.row(block) {
      if banks[merge.result] is :shared { stretches.begin(merge.result, u32(block)) }
    }

    for index, step in ssa.steps.row(block) {
      for input in step.inputs() { stretches.extend(input, u32(start_time(ssa, block) + index)) }
      if banks[step.result] is :shared { stretches.begin(step.result, u32(block)) }
    }

    handover = ssa.handover(flow, block)
    for merge in handover.merges {
      stretches.extend(handover.input(merge), u32(end_time(ssa, block)))
    }

    if flow.blocks[block].exit is :begin_loop {
      loop_end = end_time(ssa, flow.construct_at(block).closing)
      stretches.open_loops.push(OpenLoop { opening: u32(block), last_time: u32(loop_end) })
    }

    if flow.blocks[block].exit is :end_loop { _ = stretches.open_loops.pop() }
  }

  var releases = List<(u32, u32)>()
  for value, stretch in stretches.by_value {
    invariant every pair in releases { pair.0 < stretches.duration and pair.1 < banks.size }

    if stretch is some(held) { releases.push((held.last_time, u32(value))) }
  }

  grouped(stretches.duration, releases)
}

type Stretch { first_block: u32, last_time: u32 }
type OpenLoop { opening: u32, last_time: u32 }

type Stretches { duration: u32, by_value: List<Stretch?>, open_loops: List<OpenLoop> = [] }
  claim @duration > 0 and every open in @open_loops { open.last_time < @duration }
  claim every stretch in @by_value {
    if stretch is some(held) { held.last_time < @duration }
  }

// Every value has a reader after `simplify`, which sets `last_time`.
fn Stretches.begin(edit self, value: Value, block: u32) {
  proved require value < @by_value.size

  @by_value[value] = Stretch { first_block: block, last_time: 0 }
}

// A value that's read in a loop that it wasn't made in is needed again on that loop's next round.
fn Stretches.extend(edit self, value: Value, time: u32) {
  proved require value < @by_value.size and time < @duration

  edit stretch = @by_value[value] else return
  outermost =
    @open_loops.get(@open_loops.partition_point(open => open.opening < stretch.first_block))
  stretch.last_time = max(stretch.last_time, outermost?.last_time else time)
}
