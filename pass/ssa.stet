// Gives each value in a shader a number of its own (static single assignment), since one register
// can hold a shared value at one point and a varying one at another.
//
// Where paths meet and bring different values in a live register, a merge (a phi) makes a new one.
// A register that a loop writes always gets a merge after the loop, even if there's only one way
// out. That's the value that's carried out, and it can be varying while the one inside is shared.

import ../processor/shader { Op, Shader }
import ./flow { Construct, Flow }
import ./limits { LiveLimit, TooLarge, TooManyLiveValues, default_max_live }
import ./liveness { Mentions }
import ./rows { Rows }

// An index in `origins`.
pub type Value = u32

// What a register holds before it's written. It also fills the places that a step doesn't use.
pub const zero: Value = 0

// A result has its instruction's position, and a merge has the block at whose start it's made.
pub type Origin = literal(u32) | result(u32) | merge(block: u32, register: u16)

// An instruction, with values in place of registers. An `if` is the last step of its block, and the
// other control instructions have no steps.
pub data Step { op: Op, at: u32, result: Value, operands: [Value; 3] }

pub inline fn Step.inputs(self) -> [Value] { @operands[..@op.operand_count] }

// A merge has an input for each of its block's predecessors, in their order.
pub data Merge { result: Value, first_input: u32 }

// `steps` and `merges` have a row for each block, which is empty if no pixel can reach it.
pub data Ssa {
  origins: List<Origin> = [:literal(0)],
  steps: Rows<Step> = Rows.new(),
  merges: Rows<Merge> = Rows.new(),
  merge_inputs: List<Value> = [],
} where origins.size > 0

// The shader mustn't have any shared registers.
pub fn Ssa.of(shader: Shader, flow: Flow, max_live: LiveLimit = default_max_live) -> Ssa
    fails TooLarge | TooManyLiveValues {
  register_count = shader.registers().private
  mentions = register_mentions(shader, flow, register_count)
  var builder = Builder {
    live: mentions.live_at_starts(flow.backward, max_live),
    writers: mentions.writers(),
    held: List.filled(register_count, zero),
  }

  for block in 0..flow.blocks.size {
    if flow.is_reached[block] {
      builder.enter(flow, block)
      builder.add_steps(shader, flow, block)
      builder.leave(flow, block)
    }

    builder.ssa.steps.end_row()
    builder.ssa.merges.end_row()
    builder.handed_on.end_row()
  }

  builder.ssa
}

pub fn Ssa.add_value(edit self, origin: Origin) -> Value {
  @origins.push(origin)
  u32(@origins.size - 1)
}

pub fn Ssa.inputs(self, merge: Merge, flow: Flow, block: Int) -> [Value] {
  @merge_inputs[merge.first_input..][..flow.predecessors(block).size]
}

// Calls `visit` with the result of each merge that a block leads to, and the input that it brings.
pub inline fn Ssa.each_handover(self, flow: Flow, block: Int, visit: fn(Value, Value)) {
  @each_handover_at(flow, block, (result, position) => visit(result, @merge_inputs[position]))
}

// The same, with the input's position in `merge_inputs`.
pub inline fn Ssa.each_handover_at(self, flow: Flow, block: Int, visit: fn(Value, Int)) {
  [successor] = flow.successors(block) else return
  rank = flow.predecessors(successor).partition_point(other => other < block)
  for merge in @merges.row(successor) { visit(merge.result, Int(merge.first_input) + rank) }
}

fn register_mentions(shader: Shader, flow: Flow, register_count: Size) -> Mentions {
  var mentions = Mentions.new(u32(register_count), u32(flow.blocks.size))
  for block in 0..flow.blocks.size {
    if not flow.is_reached[block] { continue }
    for instruction in shader.instructions[flow.blocks[block].start..steps_end(flow, block)] {
      for operand in instruction.operands {
        if operand is :private(register) { mentions.note_read(register, block) }
      }

      if instruction.target is :private(register) { mentions.note_write(register, block) }
    }
  }

  mentions
}

fn steps_end(flow: Flow, block: Int) -> Int {
  Int(flow.blocks[block].end) + Int(flow.blocks[block].exit is :begin_if)
}

// `held` is the value in each live register at the point that's been reached. A block's row in
// `handed_on` has what it leaves in the live registers of its last successor. Its only other
// successor can be an `if`'s first arm, which comes next and so finds `held` as it should be.
type Builder {
  live: Rows<u32>,
  writers: Rows<u32>,
  held: List<Value>,
  handed_on: Rows<Value> = Rows.new(),
  ssa: Ssa = Ssa {},
}

fn Builder.enter(edit self, flow: Flow, block: Int) {
  before = flow.exit_before(block) else return
  if before is :begin_if { return }

  predecessors = flow.predecessors(block)
  for i in 0..@live.row(block).size {
    register = @live.row(block)[i]
    first = @handed_on.row(predecessors[0])[i]
    needs_merge = if before is :begin_loop {
      predecessors.size > 1 and @is_written_in(flow.construct_at(block - 1), register)
    } else {
      predecessors[1..].any(other => @handed_on.row(other)[i] != first)
        or (before is :end_loop and @is_written_in(flow.construct_at(block - 1), register))
    }

    @held[register] = first
    if not needs_merge { continue }

    result = @ssa.add_value(:merge(u32(block), u16(register)))
    @ssa.merges.push(Merge { result, first_input: u32(@ssa.merge_inputs.size) })
    @held[register] = result

    // The input from the end of a loop isn't known until `leave` gets there.
    for other in predecessors {
      @ssa.merge_inputs.push(if other < block { @handed_on.row(other)[i] } else { zero })
    }
  }
}

fn Builder.is_written_in(self, construct: Construct, register: u32) -> Bool {
  blocks = @writers.row(register)
  blocks.get(blocks.partition_point(block => block <= construct.opening)) is some(first)
    and first <= construct.closing
}

fn Builder.add_steps(edit self, shader: Shader, flow: Flow, block: Int) {
  for at in flow.blocks[block].start..steps_end(flow, block) {
    instruction = shader.instructions[at]
    var step = Step { op: instruction.op, at: u32(at), result: zero, operands: [zero; 3] }
    for i in 0..instruction.op.operand_count {
      step.operands[i] = match instruction.operands[i] {
        :private(register) => @held[register]
        :literal(bits) => if bits == 0 { zero } else { @ssa.add_value(:literal(bits)) }
        :shared(_) => panic("the shader has no shared registers")
      }
    }

    if instruction.target is :private(register) {
      step.result = @ssa.add_value(:result(step.at))
      @held[register] = step.result
    }

    @ssa.steps.push(step)
  }
}

fn Builder.leave(edit self, flow: Flow, block: Int) {
  successor = flow.successors(block).last() else return
  if successor > block {
    for register in @live.row(successor) { @handed_on.push(@held[register]) }
    return
  }

  for merge in @ssa.merges.row(successor) {
    :merge(_, register) = @ssa.origins[merge.result] else panic("a merge's result is a merge")
    @ssa.merge_inputs[merge.first_input + 1] = @held[register]
  }
}
