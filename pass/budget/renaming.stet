// Fits a budget by renaming the usual result's extra shared registers. That seldom gives the best
// result, but it needs no search, and takes only one more private register than it renames.

must not panic

import bitset { BitSet }
import ../../processor/shader { Flaw, Instruction, Operand, RegisterCounts, unused }
import ../flow { Flow }
import ../limits { PassBug, SharedBudget, max_registers }
import ../usual { Usual }
import ../write { checked }
import ./fitted { Fitted, positions_of }

// Makes a new private register of each shared one that's past the budget. The shared unit can't
// read those, so the pixels do that work for it in one more register, and hand the result back in a
// vote. Returns none if bytecode can't name the registers.
pub fn with_extras_renamed(usual: Usual, flow: Flow, budget: SharedBudget) -> Fitted?
    fails PassBug {
  proved require usual.fits(flow)

  shader = try usual.shader
  registers = shader.registers()
  spare = Operand.private(try u16.of(registers.private + registers.shared - budget))
  var code = List<Instruction>()
  for instruction in shader.instructions {
    [a, b, c] = instruction.operands
    changed = Instruction {
      op: instruction.op,
      target: renamed(instruction.target, registers, budget),
      operands: [
        renamed(a, registers, budget),
        renamed(b, registers, budget),
        renamed(c, registers, budget),
      ],
    }

    if changed.flaw() == Flaw.private_on_shared_unit {
      code.push(Instruction { ..changed, target: spare })
      code.push(Instruction {
        op: :vote_first,
        target: changed.target,
        operands: [spare, unused, unused],
      })
    } else {
      code.push(changed)
    }
  }

  Fitted { shader: checked(code), displaced: displaced_by_renaming(usual, flow, budget) }
}

fn renamed(operand: Operand, registers: RegisterCounts, budget: SharedBudget) -> Operand {
  proved require registers.covers(operand)
  proved require registers.private + registers.shared - budget < max_registers

  :shared(number) = operand else return operand
  if number < budget { operand } else { :private(u16(registers.private + number - budget)) }
}

fn displaced_by_renaming(usual: Usual, flow: Flow, budget: SharedBudget) -> BitSet {
  proved require usual.fits(flow)

  is_extra = List.filled_by(
    usual.draft.ssa.origins.size,
    value => usual.shared.number_of(value) is some(number) and number >= budget,
  )
  var displaced = positions_of(usual.draft.ssa, flow, value => is_extra[value])
  for step in usual.draft.ssa.steps.items {
    if usual.shared.number_of(step.result) is none or step.op.kind is :vote { continue }
    if step.inputs().any(input => is_extra[input]) { displaced.add(step.at) }
  }

  displaced
}
