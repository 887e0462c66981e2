// Finds which variables are live at the start of each block: those that some path from there reads
// before it writes them.

must not panic

import ./limits { LiveLimit, TooLarge, TooManyLiveValues }
import ./rows { Rows, grouped, is_table }

const nowhere = u32.max_value()

// The reads and writes that matter to liveness, as (variable, block). Note them in the order of the
// text.
pub type Mentions {
  pub readonly variable_count: u32,
  pub readonly block_count: u32,
  reads: List<(u32, u32)> = [],
  writes: List<(u32, u32)> = [],
  last_block: List<u32>,
  last_written: List<u32>,
}
  claim @last_block.size == @variable_count and @last_written.size == @variable_count
  claim every pair in @reads { pair.0 < @variable_count and pair.1 < @block_count }
  claim every pair in @writes { pair.0 < @variable_count and pair.1 < @block_count }

pub fn Mentions.new(variable_count: u32, block_count: u32) -> Mentions {
  Mentions {
    variable_count,
    block_count,
    last_block: List.filled(variable_count, nowhere),
    last_written: List.filled(variable_count, nowhere),
  }
}

// A read only counts if it's the variable's first mention in the block.
pub fn Mentions.note_read(edit self, variable: u32, block: Int) {
  proved require variable < @variable_count and 0 <= block < @block_count

  if @last_block[variable] != block { @reads.push((variable, u32(block))) }
  @last_block[variable] = u32(block)
}

pub fn Mentions.note_write(edit self, variable: u32, block: Int) {
  proved require variable < @variable_count and 0 <= block < @block_count

  if @last_written[variable] != block { @writes.push((variable, u32(block))) }
  @last_written[variable] = u32(block)
  @last_block[variable] = u32(block)
}

// Returns a row for each variable, with the blocks that write it in rising order.
pub fn Mentions.writers(self) -> Rows<u32> fails TooLarge {
  claim if succeeds { is_table(result, @variable_count, @block_count) }

  grouped(@variable_count, @writes)
}

// Returns a row for each block, with its live variables in rising order. It walks back from each
// read to the writes that feed it, so it takes time in proportion to the size of the answer.
pub fn Mentions.live_at_starts(self, predecessors: Rows<u32>, max_live: LiveLimit) -> Rows<u32>
    fails TooLarge | TooManyLiveValues {
  proved require is_table(predecessors, @block_count, @block_count)
  claim terminates
  claim if succeeds { result.items.size <= max_live }
  claim if succeeds { is_table(result, @block_count, @variable_count) }

  (readers, writers) = (grouped(@variable_count, @reads), @writers())

  // These hold the last variable that was found to be live or written in each block, so they
  // needn't be cleared for the next one.
  var is_live = List.filled(@block_count, nowhere)
  var is_written = List.filled(@block_count, nowhere)
  var live = List<(u32, u32)>(), pending = List<u32>()
  for variable in 0..@variable_count {
    invariant every pair in live { pair.0 < @block_count and pair.1 < @variable_count }
    invariant pending.is_empty()

    if readers.row(variable).is_empty() { continue }
    for block in writers.row(variable) { is_written[block] = variable }
    for block in readers.row(variable) { is_live[block] = variable }

    pending.extend(readers.row(variable))
    while pending.pop() is some(block) {
      invariant every other in pending { other < @block_count }
      invariant live.size <= max_live
      decreases max_live - live.size

      if live.size == max_live { fail TooManyLiveValues { max_live } }
      live.push((block, variable))
      for before in predecessors.row(block) {
        if is_live[before] != variable and is_written[before] != variable {
          is_live[before] = variable
          pending.push(before)
        }
      }
    }
  }

  grouped(@block_count, live)
}
