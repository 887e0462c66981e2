// Chooses a register for each value.
//
// Each value is written once, before any read of it in the text. So it's enough to go through the
// text and give each new value a register that no live value has. That never takes more registers
// than the most values that are live at once, which is the least possible.

must not panic

import ./draft { Bank, Draft, are_banks_for }
import ./flow { Flow }
import ./limits { LiveLimit, PassBug, TooLarge, TooManyLiveValues }
import ./liveness { Mentions }
import ./registers { Registers }
import ./rows { Rows, is_table }
import ./ssa { Ssa }
import ./timeline { shared_releases, walk_timeline }

// ## Private registers

// A private register only has to last along one pixel's path, since other pixels' writes don't
// touch it. So the two arms of an `if` can use the same ones.
pub fn allocate_private(ssa: Ssa, flow: Flow, banks: [Bank], max_live: LiveLimit) -> Registers
    fails PassBug | TooLarge | TooManyLiveValues {
  proved require are_banks_for(banks, ssa, flow)
  claim never panics
  claim if succeeds { result.serves(banks, :private) }

  live = private_mentions(ssa, flow, banks).live_at_starts(flow.backward, max_live)
  var registers = Registers.new(ssa, flow, banks, :private)
  var last_reads = List.filled(banks.size, after_block)
  for block in 0..flow.blocks.size {
    invariant registers.serves(banks, :private)

    if ssa.steps.row(block).is_empty() and ssa.merges.row(block).is_empty() { continue }
    find_last_reads(edit last_reads, ssa, flow, live, block)
    registers.keep_only(live.row(block))
    registers.place_merges(ssa, block, banks, :private)

    // A step reads before it writes, so its result can take the register of an operand that's done
    // with.
    for index, step in ssa.steps.row(block) {
      for input in step.inputs() {
        if banks[input] is :private and last_reads[input] == index { registers.release(input) }
      }

      if banks[step.result] is :private {
        registers.place(step.result)
        if last_reads[step.result] == index { registers.release(step.result) }
      }
    }
  }

  registers
}

fn private_mentions(ssa: Ssa, flow: Flow, banks: [Bank]) -> Mentions {
  proved require are_banks_for(banks, ssa, flow)
  claim result.variable_count == banks.size and result.block_count == flow.blocks.size

  var mentions = Mentions.new(u32(banks.size), u32(flow.blocks.size))
  for block in 0..flow.blocks.size {
    for merge in ssa.merges.row(block) {
      if banks[merge.result] is :private { mentions.note_write(merge.result, block) }
    }

    for step in ssa.steps.row(block) {
      for input in step.inputs() {
        if banks[input] is :private { mentions.note_read(input, block) }
      }

      if banks[step.result] is :private { mentions.note_write(step.result, block) }
    }

    handover = ssa.handover(flow, block)
    for merge in handover.merges {
      input = handover.input(merge)
      if banks[input] is :private { mentions.note_read(input, block) }
    }
  }

  mentions
}

const after_block = u32.max_value()

// For each value that a block's steps mention, finds the last of them that needs it, or
// `after_block`.
fn find_last_reads(edit last_reads: [u32], ssa: Ssa, flow: Flow, live: Rows<u32>, block: Int) {
  proved require ssa.fits(flow) and 0 <= block < flow.blocks.size
  proved require ssa.origins.size <= last_reads.size
    and is_table(live, flow.blocks.size, last_reads.size)

  for index, step in ssa.steps.row(block) {
    last_reads[step.result] = u32(index)
    for input in step.inputs() { last_reads[input] = u32(index) }
  }

  handover = ssa.handover(flow, block)
  for merge in handover.merges { last_reads[handover.input(merge)] = after_block }
  for successor in flow.successors(block) {
    for value in live.row(successor) { last_reads[value] = after_block }
  }
}

// ## Shared registers

// A shared value keeps its register for as long as the timeline holds it.
pub fn allocate_shared(draft: Draft, flow: Flow) -> Registers fails PassBug | TooLarge {
  proved require draft.fits(flow)
  claim never panics
  claim if succeeds { result.serves(draft.banks, :shared) }

  Draft { ssa, banks, .. } = draft
  releases = shared_releases(ssa, flow, banks)
  var registers = Registers.new(ssa, flow, banks, :shared)
  walk_timeline(draft, flow, releases, event => match event {
    :merges_held(block) => registers.place_merges(ssa, block, banks, :shared)
    :made(value) => registers.place(value)
    :released(value) => registers.release(value)
  })

  registers
}
