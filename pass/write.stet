// Writes a shader's instructions, once each of its values has a register.

must not panic

import ../processor/shader { Instruction, Op, Operand, Shader, unused }
import ./copies { Transfer, add_copies }
import ./flow { Flow }
import ./limits { PassBug, TooLarge, max_registers, table_number }
import ./registers { Registers }
import ./ssa { Ssa, Step }

// Returns none if bytecode can't name all the registers.
pub fn write_shader(ssa: Ssa, flow: Flow, private: Registers, shared: Registers) -> Shader?
    fails PassBug | TooLarge {
  proved require ssa.fits(flow)
  proved require ssa.origins.size <= min(private.value_count(), shared.value_count())

  if max(private.count, shared.count) > max_registers { return none }
  checked(write_code(ssa, flow, homes_of(ssa, private, shared)))
}

pub fn checked(take code: List<Instruction>) -> Shader fails PassBug {
  Shader.of(code) catch invalid { fail PassBug { what: "it wrote a bad shader, at {invalid}" } }
}

// Returns the operand that stands for each value.
fn homes_of(ssa: Ssa, private: Registers, shared: Registers) -> List<Operand> {
  proved require private.count <= max_registers and ssa.origins.size <= private.value_count()
  proved require shared.count <= max_registers and ssa.origins.size <= shared.value_count()
  claim result.size == ssa.origins.size

  List.filled_by(ssa.origins.size, value => {
    if ssa.origins[value] is :literal(bits) { return Operand.literal(bits) }
    if private.number_of(value) is some(number) { return Operand.private(u16(number)) }
    if shared.number_of(value) is some(number) { Operand.shared(u16(number)) } else { unused }
  })
}

fn write_code(ssa: Ssa, flow: Flow, homes: [Operand]) -> List<Instruction> fails TooLarge {
  proved require ssa.fits(flow) and homes.size == ssa.origins.size

  var code = List<Instruction>(), transfers = List<Transfer>()
  for block in 0..flow.blocks.size {
    for step in ssa.steps.row(block) {
      instruction = instruction_for(step, homes)
      if step.op is not :move or instruction.target != instruction.operands[0] {
        code.push(instruction)
      }
    }

    transfers.clear()
    handover = ssa.handover(flow, block)
    for merge in handover.merges {
      (target, source) = (homes[merge.result], homes[handover.input(merge)])
      if target != source { transfers.push(Transfer { target, source }) }
    }

    _ = table_number(transfers.size)
    add_copies(edit code, transfers)

    if exit_op(flow, block) is some(op) {
      // An empty else arm or next part needn't be written.
      if op is :end and code.last()?.op is some(:begin_else | :begin_next) { _ = code.pop() }
      code.push(Instruction { op })
    }
  }

  code
}

fn instruction_for(step: Step, homes: [Operand]) -> Instruction {
  proved require step.result < homes.size
    and every operand in step.operands { operand < homes.size }

  [a, b, c] = step.operands
  Instruction { op: step.op, target: homes[step.result], operands: [homes[a], homes[b], homes[c]] }
}

// Returns the instruction that has to follow a block's steps and copies, if any.
fn exit_op(flow: Flow, block: Int) -> Op? {
  proved require 0 <= block < flow.blocks.size

  exit = flow.blocks[block].exit
  is_needed = match exit {
    :begin_if | :finish => false  // An `if` is one of the steps.
    :begin_loop | :leave_loop | :skip_round | :stop => flow.is_reached[block]
    :begin_else | :end_if | :begin_next | :end_loop =>
      flow.is_reached[flow.construct_at(block).opening]
  }

  if is_needed { exit.op } else { none }
}
