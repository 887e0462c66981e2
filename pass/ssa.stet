// Gives each value in a shader a number of its own (static single assignment), since one register
// can hold a shared value at one point and a varying one at another.
//
// Where paths meet and bring different values in a live register, a merge (a phi) makes a new one.
// A register that a loop writes always gets a merge after the loop, even if there's only one way
// out. That's the value that's carried out, and it can be varying while the one inside is shared.

must not panic

part proofs/ssa

import ../processor/shader { Op, RegisterCounts, Shader }
import ./flow { Construct, Flow }
import ./limits { LiveLimit, TooLarge, TooManyLiveValues, default_max_live, table_number }
import ./liveness { Mentions }
import ./rows { Rows, is_table }

// An index in `origins`.
pub type Value = u32

// What a register holds before it's written. It also fills the places that a step doesn't use.
pub const zero: Value = 0

// A result has its instruction's position, and a merge has the block at whose start it's made.
pub type Origin = literal(u32) | result(u32) | merge(block: u32, register: u16)

// An instruction, with values in place of registers. An `if` is the last step of its block, and the
// other control instructions have no steps.
pub data Step { op: Op, at: u32, result: Value, operands: [Value; 3] }

pub inline fn Step.inputs(self) -> [Value] { @operands[..@op.operand_count] }

// Whether an earlier operand of the step is the same value.
pub inline fn is_repeat(step: Step, index: Int) -> Bool {
  proved require 0 <= index < 3

  step.operands[..index].has(step.operands[index])
}

// A merge has an input for each of its block's predecessors, in their order.
pub data Merge { result: Value, first_input: u32, input_count: u32 }

// `steps` and `merges` have a row for each block, which is empty if no pixel can reach it.
pub data Ssa {
  origins: List<Origin> = [:literal(0)],
  steps: Rows<Step> = Rows.new(),
  merges: Rows<Merge> = Rows.new(),
  merge_inputs: List<Value> = [],
} where origins.size > 0

pub fn Ssa.of(shader: Shader, flow: Flow, max_live: LiveLimit = default_max_live) -> Ssa
    fails TooLarge | TooManyLiveValues {
  proved require flow.text_size() == shader.instructions.size and shader.registers().shared == 0
  claim never panics
  claim if succeeds {
    result.fits(flow) and are_steps_of(result.steps.items, shader)
  }

  register_count = u32(shader.registers().private)
  mentions = register_mentions(shader, flow, register_count)
  var builder = Builder {
    live: mentions.live_at_starts(flow.backward, max_live),
    writers: mentions.writers(),
    held: List.filled(register_count, zero),
  }

  for block in 0..flow.blocks.size {
    // Each earlier block has handed on a value for every register that's live where it leads.
    invariant builder.is_at(flow, block)

    if flow.is_reached[block] {
      builder.enter(flow, block)
      builder.add_steps(shader, flow, block)
      builder.leave(flow, block)
    }

    builder.end_block(flow, block)
  }

  builder.ssa
}

pub fn Ssa.add_value(edit self, origin: Origin) -> Value fails TooLarge {
  value = table_number(@origins.size)
  @origins.push(origin)
  value
}

// Returns where a value is made in the original, which for a merge is where its paths meet.
pub fn Ssa.position_of(self, value: Value, flow: Flow) -> u32 {
  proved require @has_sound_values(flow) and @origins.get(value) is some(:result(_) | :merge(_, _))
  claim result < flow.text_size()

  match @origins[value] {
    :result(at) => at
    :merge(block, _) => flow.blocks[block - 1].end
    :literal(_) => panic("a literal isn't made anywhere")
  }
}

pub fn Ssa.inputs(self, merge: Merge) -> [Value] {
  proved require merge.first_input + merge.input_count <= @merge_inputs.size
  claim result == @spec_inputs(merge)

  @merge_inputs[merge.first_input..][..merge.input_count]
}

// The merges that a block leads to. It brings the input of each that's at `rank`.
pub data Handover { merges: [Merge], rank: Size, merge_inputs: [Value] }

pub inline fn Ssa.handover(self, flow: Flow, block: Int) -> Handover {
  proved require @fits(flow) and 0 <= block < flow.blocks.size
  claim result.merge_inputs == @merge_inputs
  claim every merge in result.merges { @is_sound_merge(merge) and result.rank < merge.input_count }

  [successor] = flow.successors(block)
    else return Handover { merges: [], rank: 0, merge_inputs: @merge_inputs }
  rank = flow.predecessors(successor).partition_point(other => other < block)
  Handover { merges: @merges.row(successor), rank, merge_inputs: @merge_inputs }
}

pub inline fn Handover.input(self, merge: Merge) -> Value {
  proved require merge.first_input + @rank < @merge_inputs.size

  @merge_inputs[Int(merge.first_input) + @rank]
}

// Returns how many steps and merge inputs read each value.
pub fn Ssa.read_counts(self, flow: Flow) -> List<u32> fails TooLarge {
  proved require @fits(flow)
  claim if succeeds { result.size == @origins.size }

  var counts = List.filled(@origins.size, u32(0))
  for block in 0..flow.blocks.size {
    for step in @steps.row(block) {
      for i, input in step.inputs() {
        if not is_repeat(step, i) { add_one(edit counts[input]) }
      }
    }

    handover = @handover(flow, block)
    for merge in handover.merges { add_one(edit counts[handover.input(merge)]) }
  }

  counts
}

inline fn add_one(edit count: u32) fails TooLarge { count = table_number(Int(count) + 1) }

fn register_mentions(shader: Shader, flow: Flow, register_count: u32) -> Mentions {
  proved require is_over(shader, flow, register_count)
  claim result.variable_count == register_count and result.block_count == flow.blocks.size

  var mentions = Mentions.new(register_count, u32(flow.blocks.size))
  for block in 0..flow.blocks.size {
    if not flow.is_reached[block] { continue }
    for instruction in shader.instructions[flow.blocks[block].start..steps_end(flow, block)] {
      for operand in instruction.operands {
        if operand is :private(register) { mentions.note_read(register, block) }
      }

      if instruction.target is :private(register) { mentions.note_write(register, block) }
    }
  }

  mentions
}

fn steps_end(flow: Flow, block: Int) -> Int {
  proved require 0 <= block < flow.blocks.size
  claim flow.blocks[block].start <= result <= flow.text_size()

  Int(flow.blocks[block].end) + Int(flow.blocks[block].exit is :begin_if)
}

// `held` is the value in each live register at the point that's been reached. A block's row in
// `handed_on` has what it leaves in the live registers of its last successor. Its only other
// successor can be an `if`'s first arm, which comes next and so finds `held` as it should be.
type Builder {
  live: Rows<u32>,
  writers: Rows<u32>,
  held: List<Value>,
  handed_on: Rows<Value> = Rows.new(),
  ssa: Ssa = Ssa {},
}

fn Builder.enter(edit self, flow: Flow, block: Int) fails TooLarge {
  proved require @is_at(flow, block) and block < flow.blocks.size and flow.is_reached[block]
  claim if succeeds { @is_at(flow, block) and @held.size == old @held.size }

  before = flow.exit_before(block) else return
  if before is :begin_if { return }

  predecessors = flow.predecessors(block)
  prove @has_handed_on(predecessors, block, @live.spec_row(block).size)
  prove before is :begin_loop or every other in predecessors { other < block }
  for i in 0..@live.row(block).size {
    invariant @is_at(flow, block) and @held.size == old @held.size

    register = @live.row(block)[i]
    first = @handed_on.row(predecessors[0])[i]
    needs_merge = if before is :begin_loop {
      predecessors.size > 1 and @is_written_in(flow.construct_at(block - 1), register)
    } else {
      predecessors[1..].any(other => @handed_on.row(other)[i] != first)
        or (before is :end_loop and @is_written_in(flow.construct_at(block - 1), register))
    }

    if needs_merge { @add_merge(flow, block, i) } else { @held[register] = first }
  }
}

// Makes a merge for the block's live register at this index.
inline fn Builder.add_merge(edit self, flow: Flow, block: Int, index: Int) fails TooLarge {
  proved require @is_at(flow, block) and 0 < block < flow.blocks.size and flow.is_reached[block]
  proved require 0 <= index < @live.spec_row(block).size
  proved require @has_handed_on(flow.backward.spec_row(block), block, index + 1)
  claim if succeeds { @is_at(flow, block) and @held.size == old @held.size }

  (register, predecessors) = (@live.row(block)[index], flow.predecessors(block))
  first_input = table_number(@ssa.merge_inputs.size)

  // The input from the end of a loop isn't known until `leave` gets there.
  for at, other in predecessors {
    invariant @ssa.merge_inputs.size == first_input + at
    invariant every input in @ssa.merge_inputs { input < @ssa.origins.size }

    @ssa.merge_inputs.push(if other < block { @handed_on.row(other)[index] } else { zero })
  }

  result = @ssa.add_value(:merge(u32(block), u16(register)))
  @ssa.merges.push(Merge { result, first_input, input_count: table_number(predecessors.size) })
  @held[register] = result
}

fn Builder.is_written_in(self, construct: Construct, register: u32) -> Bool {
  proved require register < @writers.count()

  blocks = @writers.row(register)
  blocks.get(blocks.partition_point(block => block <= construct.opening)) is some(first)
    and first <= construct.closing
}

fn Builder.add_steps(edit self, shader: Shader, flow: Flow, block: Int) fails TooLarge {
  proved require @is_at(flow, block) and block < flow.blocks.size
  proved require is_over(shader, flow, @held.size) and are_steps_of(@ssa.steps.items, shader)
  claim if succeeds { are_steps_of(@ssa.steps.items, shader) }
  claim if succeeds { @is_at(flow, block) and @held.size == old @held.size }

  for at in flow.blocks[block].start..steps_end(flow, block) {
    instruction = shader.instructions[at]
    var step = Step { op: instruction.op, at: u32(at), result: zero, operands: [zero; 3] }
    for i in 0..instruction.op.operand_count {
      invariant @is_at(flow, block) and @held.size == old @held.size
      invariant every operand in step.operands { operand < @ssa.origins.size }

      step.operands[i] = match instruction.operands[i] {
        :private(register) => @held[register]
        :literal(bits) => if bits == 0 { zero } else { @ssa.add_value(:literal(bits)) }
        :shared(_) => panic("the shader has no shared registers")
      }
    }

    if instruction.target is :private(register) {
      step.result = @ssa.add_value(:result(step.at))
      @held[register] = step.result
    }

    @ssa.steps.push(step)
  }
}

fn Builder.leave(edit self, flow: Flow, block: Int) {
  proved require @is_at(flow, block)
    and block < flow.blocks.size
    and @handed_on.open_row().is_empty()
  claim @is_at(flow, block) and @held.size == old @held.size
  claim @hands_on(flow, block, @handed_on.open_row())

  successor = flow.successors(block).last() else return
  if successor > block {
    for at, register in @live.row(successor) {
      invariant @is_at(flow, block) and @handed_on.open_row().size == at

      @handed_on.push(@held[register])
    }

    return
  }

  // The end of a loop is the last way into its start.
  for merge in @ssa.merges.row(successor) {
    invariant @is_at(flow, block)

    :merge(_, register) = @ssa.origins[merge.result] else panic("a merge's result is a merge")
    @ssa.merge_inputs[Int(merge.first_input) + merge.input_count - 1] = @held[register]
  }
}

fn Builder.end_block(edit self, flow: Flow, block: Int) fails TooLarge {
  proved require @is_at(flow, block) and block < flow.blocks.size
  proved require @hands_on(flow, block, @handed_on.open_row())
  claim if succeeds { @is_at(flow, block + 1) and @handed_on.open_row().is_empty() }

  @ssa.steps.end_row()
  @ssa.merges.end_row()
  @handed_on.end_row()
}
