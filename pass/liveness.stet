// Finds which variables are live at the start of each block: those that some path from there reads
// before it writes them.

must not panic

import ./limits { LiveLimit, TooLarge, TooManyLiveValues }
import ./rows { Rows, grouped, is_table }

const nowhere = u32.max_value()

// The reads and writes that matter to liveness, as (variable, block). Note them in the order of the
// text.
pub type Mentions {
  pub readonly variable_count: u32,
  pub readonly block_count: u32,
  reads: List<(u32, u32)> = [],
  writes: List<(u32, u32)> = [],
  last_block: List<u32>,
  last_written: List<u32>,
}
  claim @last_block.size == @variable_count and @last_written.size == @variable_count
  claim every pair in @reads { pair.0 < @variable_count and pair.1 < @block_count }
  claim every pair in @writes { pair.0 < @variable_count and pair.1 < @block_count }

pub fn Mentions.new(variable_count: u32, block_count: u32) -> Mentions {
  Mentions {
    variable_count,
    block_count,
    last_block: List.filled(variable_count, nowhere),
    last_written: List.filled(variable_count, nowhere),
  }
}

// A read only counts if it's the variable's first mention in the block.
pub fn Mentions.note_read(edit self, variable: u32, block: Int) {
  proved require variable < @variable_count and 0 <= block < @block_count

  if @last_block[variable] != block { @reads.push((variable, u32(block))) }
  @last_block[variable] = u32(block)
}

pub fn Mentions.note_write(edit self, variable: u32, block: Int) {
  proved require variable < @variable_count and 0 <= block < @block_count

  if @last_written[variable] != block { @writes.push((variable, u32(block))) }
  @last_written[variable] = u32(block)
  @last_block[variable] = u32(block)
}

// Returns a row for each variable, with the blocks that write it in rising order.
pub fn Mentions.writers(self) -> Rows<u32> fails TooLarge {
  claim if succeeds { is_table(result, @variable_count, @block_count) }

  grouped(@variable_count, @writes)
}

// Returns a row for each block, with its live variables in rising order. It walks back from each
// read to the writes that feed it, so it takes time in proportion to the size of the answer.
pub fn Mentions.live_at_starts(self, predecessors: Rows<u32>, max_live: LiveLimit) -> Rows<u32>
    fails TooLarge | TooManyLiveValues {
  proved require is_table(predecessors, @block_count, @block_count)
  claim terminates
  claim if succeeds { result.items.size <= max_live }
  claim if succeeds { is_table(result, @block_count, @variable_count) }

  // A variable is live where it's read, and all the way back from there to its writes.
  claim if succeeds {
    every pair in @reads { result.spec_row(pair.1).has(pair.0) }
      and every block in 0..@block_count {
        every variable in result.spec_row(block) {
          every before in predecessors.spec_row(block) {
            result.spec_row(before).has(variable) or @writes.has((variable, before))
          }
        }
      }
  }

  (readers, writers) = (grouped(@variable_count, @reads), @writers())

  // These hold the last variable that was found to be live or written in each block, so they
  // needn't be cleared for the next one.
  var is_live = List.filled(@block_count, nowhere)
  var is_written = List.filled(@block_count, nowhere)
  var live = List<(u32, u32)>(), pending = List<u32>()
  for variable in 0..@variable_count {
    invariant every pair in live { pair.0 < @block_count and pair.1 < variable }
    invariant pending.is_empty()
    invariant every mark in is_live { mark < variable or mark == nowhere }
    invariant every mark in is_written { mark < variable or mark == nowhere }
    invariant @are_followed(live, predecessors, variable)

    if readers.row(variable).is_empty() { continue }
    for block in writers.row(variable) { is_written[block] = variable }
    for at, block in readers.row(variable) {
      // Just the blocks that read the variable start out live.
      invariant every other, mark in is_live {
        (mark == variable) == readers.spec_row(variable)[..at].has(u32(other))
          and (mark <= variable or mark == nowhere)
      }

      is_live[block] = variable
    }

    pending.extend(readers.row(variable))
    prove every block, mark in is_written {
      if mark == variable { @writes.has((variable, u32(block))) }
    }

    prove every pair in @reads {
      if pair.0 == variable { readers.spec_row(variable).has(pair.1) }
    }

    while pending.pop() is some(block) {
      invariant every other in pending { other < @block_count }
      invariant live.size <= max_live
      invariant every mark in is_live { mark <= variable or mark == nowhere }
      invariant @are_followed(live, predecessors, variable)
      invariant every pair in live { pair.0 < @block_count and pair.1 <= variable }
      invariant every pair in @reads {
        if pair.0 == variable { is_live[pair.1] == variable }
      }

      // A block that's marked is still pending, or else each block before it is marked or writes.
      invariant every other, mark in is_live {
        if mark == variable { pending.has(u32(other)) or live.has((u32(other), variable)) }
      }

      invariant every pair in live {
        if pair.1 == variable {
          every before in predecessors.spec_row(pair.0) {
            is_live[before] == variable or is_written[before] == variable
          }
        }
      }

      decreases max_live - live.size

      if live.size == max_live { fail TooManyLiveValues { max_live } }
      live.push((block, variable))
      spec (was_live, was_pending) = (is_live, pending)
      for at, before in predecessors.row(block) {
        invariant was_pending.is_prefix_of(pending)
          and every other in pending { other < @block_count }
        invariant is_live.size == was_live.size and every other, mark in is_live {
          mark == was_live[other] or (mark == variable and pending.has(u32(other)))
        }

        invariant every other in predecessors.spec_row(block)[..at] {
          is_live[other] == variable or is_written[other] == variable
        }

        if is_live[before] != variable and is_written[before] != variable {
          is_live[before] = variable
          pending.push(before)
        }
      }
    }
  }

  grouped(@block_count, live)
}

// Whether the (block, variable) pairs have all that they should, for the first `count` variables.
spec fn Mentions.are_followed(
  self,
  live: [(u32, u32)],
  predecessors: Rows<u32>,
  count: Int,
) -> Bool {
  every pair in @reads { pair.0 >= count or live.has((pair.1, pair.0)) } and every pair in live {
    pair.1 >= count or every before in predecessors.spec_row(pair.0) {
      live.has((before, pair.1)) or @writes.has((pair.1, before))
    }
  }
}
