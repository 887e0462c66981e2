// Finds which variables are live at the start of each block: those that some path from there reads
// before it writes them.

import graph { Graph }
import ./limits { LiveLimit, TooLarge, TooManyLiveValues }
import ./rows { Rows, grouped }

const nowhere = u32.max_value()

// The reads and writes that matter to liveness, as (variable, block). Note them in the order of the
// text.
pub type Mentions {
  variable_count: Size,
  reads: List<(u32, u32)> = [],
  writes: List<(u32, u32)> = [],
  last_block: List<u32>,
  last_written: List<u32>,
}

pub fn Mentions.new(variable_count: Size) -> Mentions {
  Mentions {
    variable_count,
    last_block: List.filled(variable_count, nowhere),
    last_written: List.filled(variable_count, nowhere),
  }
}

// A read only counts if it's the variable's first mention in the block.
pub fn Mentions.note_read(edit self, variable: u32, block: Int) {
  if @last_block[variable] != block { @reads.push((variable, u32(block))) }
  @last_block[variable] = u32(block)
}

pub fn Mentions.note_write(edit self, variable: u32, block: Int) {
  if @last_written[variable] != block { @writes.push((variable, u32(block))) }
  @last_written[variable] = u32(block)
  @last_block[variable] = u32(block)
}

// Returns a row for each variable, with the blocks that write it in rising order.
pub fn Mentions.writers(self) -> Rows<u32> { grouped(@variable_count, @writes) }

// Returns a row for each block, with its live variables in rising order. It walks back from each
// read to the writes that feed it, so it takes time in proportion to the size of the answer.
pub fn Mentions.live_at_starts(self, predecessors: Graph, max_live: LiveLimit) -> Rows<u32>
    fails TooLarge | TooManyLiveValues {
  claim if succeeds { result.items.size <= max_live }

  (readers, writers) = (grouped(@variable_count, @reads), @writers())

  // These hold the last variable that was found to be live or written in each block, so they
  // needn't be cleared for the next one.
  var is_live = List.filled(predecessors.node_count, nowhere)
  var is_written = List.filled(predecessors.node_count, nowhere)
  var live = List<(u32, u32)>(), pending = List<u32>()
  for number in 0..@variable_count {
    if readers.row(number).is_empty() { continue }
    variable = u32(number)
    for block in writers.row(number) { is_written[block] = variable }
    for block in readers.row(number) { is_live[block] = variable }

    pending.extend(readers.row(number))
    while pending.pop() is some(block) {
      if live.size == max_live { fail TooManyLiveValues { max_live } }
      live.push((block, variable))
      for before in predecessors.successors(block) {
        if is_live[before] != variable and is_written[before] != variable {
          is_live[before] = variable
          pending.push(before)
        }
      }
    }
  }

  grouped(predecessors.node_count, live)
}
