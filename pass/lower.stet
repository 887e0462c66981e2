// Writes an analyzed shader out again, with its shared values on the shared unit.

must not panic

import ../processor/shader { Instruction, Op, Operand, Shader, unused }
import ./allocate { allocate_private, allocate_shared }
import ./analysis { Analysis }
import ./copies { Transfer, add_copies }
import ./delay { delay }
import ./flow { Flow }
import ./limits { PassBug, TooLarge, TooManyLiveValues, table_number }
import ./registers { Registers, banks_of }
import ./simplify { simplify }
import ./ssa { Ssa, Step }

const max_registers = 1 << 16

pub data TooManySharedRegisters { needed: Size }

TooManySharedRegisters is Shown {
  fn text(self) -> Text {
    "the shader needs {@needed} shared registers, and bytecode can only name {max_registers}"
  }
}

// Returns a shader that does the same, in which only varying values have private registers.
pub fn lower(analysis: Analysis) -> Shader
    fails PassBug | TooManySharedRegisters | TooLarge | TooManyLiveValues {
  claim never panics
  claim terminates
  claim if succeeds {
    result.registers().private <= analysis.shader.registers().private
  }

  flow = analysis.flow
  var ssa = simplify(analysis.ssa, flow), banks = banks_of(analysis)
  var private = allocate_private(ssa, flow, banks, analysis.max_live)

  // Reading inputs again is more work for each pixel, so the new order has to save a register. It's
  // also passed over if it keeps too much live.
  delayed = delay(ssa, flow, edit banks)
  thriftier = some(
    allocate_private(delayed, flow, banks, analysis.max_live)
  ) catch TooManyLiveValues(_) {
    none
  }

  if thriftier is some(other) and other.count < private.count { (ssa, private) = (delayed, other) }

  shared = allocate_shared(ssa, flow, banks)
  if shared.count > max_registers { fail TooManySharedRegisters { needed: shared.count } }

  if private.count > max_registers { too_many_private() }
  code = write_code(ssa, flow, homes_of(ssa, private, shared))
  lowered = Shader.of(code) catch invalid {
    fail PassBug { what: "it wrote a bad shader, at {invalid}" }
  }

  if lowered.registers().private > analysis.shader.registers().private { too_many_private() }
  lowered
}

fn too_many_private() -> never fails PassBug {
  fail PassBug { what: "it needs more private registers than the shader had" }
}

// Returns the operand that stands for each value.
fn homes_of(ssa: Ssa, private: Registers, shared: Registers) -> List<Operand> {
  proved require private.count <= max_registers and ssa.origins.size <= private.value_count()
  proved require shared.count <= max_registers and ssa.origins.size <= shared.value_count()
  claim result.size == ssa.origins.size

  List.filled_by(ssa.origins.size, value => {
    if ssa.origins[value] is :literal(bits) { return Operand.literal(bits) }
    if private.number_of(value) is some(number) { return Operand.private(u16(number)) }
    if shared.number_of(value) is some(number) { Operand.shared(u16(number)) } else { unused }
  })
}

fn write_code(ssa: Ssa, flow: Flow, homes: [Operand]) -> List<Instruction> fails TooLarge {
  proved require ssa.fits(flow) and homes.size == ssa.origins.size

  var code = List<Instruction>(), transfers = List<Transfer>()
  for block in 0..flow.blocks.size {
    for step in ssa.steps.row(block) { code.push(instruction_for(step, homes)) }

    transfers.clear()
    handover = ssa.handover(flow, block)
    for merge in handover.merges {
      (target, source) = (homes[merge.result], homes[handover.input(merge)])
      if target != source { transfers.push(Transfer { target, source }) }
    }

    _ = table_number(transfers.size)
    add_copies(edit code, transfers)

    if exit_op(flow, block) is some(op) {
      // An empty else arm or next part needn't be written.
      if op is :end and code.last()?.op is some(:begin_else | :begin_next) { _ = code.pop() }
      code.push(Instruction { op })
    }
  }

  code
}

fn instruction_for(step: Step, homes: [Operand]) -> Instruction {
  proved require step.result < homes.size
    and every operand in step.operands { operand < homes.size }

  [a, b, c] = step.operands
  Instruction { op: step.op, target: homes[step.result], operands: [homes[a], homes[b], homes[c]] }
}

// Returns the instruction that has to follow a block's steps and copies, if any.
fn exit_op(flow: Flow, block: Int) -> Op? {
  proved require 0 <= block < flow.blocks.size

  exit = flow.blocks[block].exit
  is_needed = match exit {
    :begin_if | :finish => false  // An `if` is one of the steps.
    :begin_loop | :leave_loop | :skip_round | :stop => flow.is_reached[block]
    :begin_else | :end_if | :begin_next | :end_loop =>
      flow.is_reached[flow.construct_at(block).opening]
  }

  if is_needed { exit.op } else { none }
}
