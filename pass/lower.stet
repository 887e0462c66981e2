// Writes an analyzed shader out again, with its shared values on the shared unit.

must not panic

part budget

import bitset { BitSet }
import ../processor/shader { Flaw, Instruction, Op, Operand, RegisterCounts, Shader, unused }
import ./allocate { allocate_private, allocate_shared }
import ./analysis { Analysis }
import ./carried { without_carrying_merges }
import ./copies { Transfer, add_copies }
import ./delay { delay }
import ./displace { displace }
import ./flow { Flow }
import ./limits { PassBug, SharedBudget, TooLarge, TooManyLiveValues, max_registers, table_number }
import ./memory { room_for_steps }
import ./registers { Draft, Registers, banks_of }
import ./remake { reaches_to_try, remake }
import ./roles { is_shared_look_up, roles_for_look_ups, roles_for_settings }
import ./ssa { Ssa, Step, Value }

// Returns a shader that does the same, and names no more shared registers than the budget has.
pub fn lower(analysis: Analysis, budget: SharedBudget = max_registers) -> Shader
    fails PassBug | TooLarge | TooManyLiveValues {
  claim never panics
  claim terminates
  claim if succeeds { result.registers().shared <= budget }
  claim if succeeds {
    result.registers().private <= analysis.shader.registers().private
  }

  fit(analysis, budget).shader
}

// `displaced` has the positions in the original of the shared values that were left to the pixels.
// Apart from those, only varying values have private registers.
pub data Fitted { shader: Shader, displaced: BitSet = BitSet.new() }

pub fn fit(analysis: Analysis, budget: SharedBudget) -> Fitted
    fails PassBug | TooLarge | TooManyLiveValues {
  claim never panics
  claim terminates
  claim if succeeds { result.shader.registers().shared <= budget }
  claim if succeeds {
    result.shader.registers().private <= analysis.shader.registers().private
  }

  claim if succeeds {
    usual = lower_as_usual(analysis)
    if usual.shader is some(shader) and shader.registers().shared <= budget {
      result.shader == shader and result.displaced.is_empty()
    } else {
      limits = limits_for(analysis, usual, budget)
      keeps_promises(result, analysis.shader, usual, budget)
        and result.shader == squeeze_either_order(analysis, usual, limits).shader
    }
  }

  usual = lower_as_usual(analysis)
  if usual.shader is some(shader) and shader.registers().shared <= budget {
    return Fitted { shader }
  }

  limits = limits_for(analysis, usual, budget)
  squeeze_either_order(analysis, usual, limits)
}

// What the pass makes of a shader when it has all the shared registers that it wants. There's no
// `shader` if that's more than bytecode can name. `count_as_written` is how many private registers
// it would take if nothing were put off.
type Usual {
  draft: Draft,
  shared: Registers,
  private_count: u32,
  count_as_written: u32,
  shader: Shader?,
}

fn Usual.is_delayed(self) -> Bool { @private_count < @count_as_written }

spec fn Usual.fits(self, flow: Flow) -> Bool {
  @draft.fits(flow) and @draft.banks.size <= @shared.value_count()
}

fn lower_as_usual(analysis: Analysis, may_delay: Bool = true) -> Usual
    fails PassBug | TooLarge | TooManyLiveValues {
  claim if succeeds { result.fits(analysis.flow) }

  claim if succeeds and result.shader is some(shader) {
    shader.registers().private <= analysis.shader.registers().private
  }

  flow = analysis.flow
  var draft = Draft.of(analysis)
  var private = allocate_private(draft.ssa, flow, draft.banks, analysis.max_live)
  count_as_written = private.count

  // Reading inputs again is more work for each pixel, so the new order has to save a register.
  if may_delay
      and delayed(draft, analysis) is some((later, thriftier))
      and thriftier.count < private.count {
    (draft, private) = (later, thriftier)
  }

  shared = allocate_shared(draft, flow)
  if private.count > max_registers { too_many_private() }
  shader = write_shader(draft.ssa, flow, private, shared)
  if shader is some(lowered) and lowered.registers().private > analysis.shader.registers().private {
    too_many_private()
  }

  Usual { draft, shared, private_count: private.count, count_as_written, shader }
}

fn too_many_private() -> never fails PassBug {
  fail PassBug { what: "it needs more private registers than the shader had" }
}

// Returns the order that puts calculations off, and its private registers, unless it keeps too much
// live.
fn delayed(draft: Draft, analysis: Analysis) -> (Draft, Registers)? fails PassBug | TooLarge {
  proved require draft.fits(analysis.flow)
  claim if succeeds and result is some((later, private)) {
    later.fits(analysis.flow) and private.serves(later.banks, :private)
  }

  var banks = copy draft.banks
  ssa = delay(draft.ssa, analysis.flow, edit banks)
  private = allocate_private(
    ssa, analysis.flow, banks, analysis.max_live,
  ) catch TooManyLiveValues(_) {
    return none
  }

  (Draft { ssa, banks, merge_starts: draft.merge_starts }, private)
}

// Returns none if bytecode can't name all the registers.
fn write_shader(ssa: Ssa, flow: Flow, private: Registers, shared: Registers) -> Shader?
    fails PassBug | TooLarge {
  proved require ssa.fits(flow)
  proved require ssa.origins.size <= min(private.value_count(), shared.value_count())

  if max(private.count, shared.count) > max_registers { return none }
  checked(write_code(ssa, flow, homes_of(ssa, private, shared)))
}

fn checked(take code: List<Instruction>) -> Shader fails PassBug {
  Shader.of(code) catch invalid { fail PassBug { what: "it wrote a bad shader, at {invalid}" } }
}

// Returns the operand that stands for each value.
fn homes_of(ssa: Ssa, private: Registers, shared: Registers) -> List<Operand> {
  proved require private.count <= max_registers and ssa.origins.size <= private.value_count()
  proved require shared.count <= max_registers and ssa.origins.size <= shared.value_count()
  claim result.size == ssa.origins.size

  List.filled_by(ssa.origins.size, value => {
    if ssa.origins[value] is :literal(bits) { return Operand.literal(bits) }
    if private.number_of(value) is some(number) { return Operand.private(u16(number)) }
    if shared.number_of(value) is some(number) { Operand.shared(u16(number)) } else { unused }
  })
}

fn write_code(ssa: Ssa, flow: Flow, homes: [Operand]) -> List<Instruction> fails TooLarge {
  proved require ssa.fits(flow) and homes.size == ssa.origins.size

  var code = List<Instruction>(), transfers = List<Transfer>()
  for block in 0..flow.blocks.size {
    for step in ssa.steps.row(block) {
      instruction = instruction_for(step, homes)
      if step.op is not :move or instruction.target != instruction.operands[0] {
        code.push(instruction)
      }
    }

    transfers.clear()
    handover = ssa.handover(flow, block)
    for merge in handover.merges {
      (target, source) = (homes[merge.result], homes[handover.input(merge)])
      if target != source { transfers.push(Transfer { target, source }) }
    }

    _ = table_number(transfers.size)
    add_copies(edit code, transfers)

    if exit_op(flow, block) is some(op) {
      // An empty else arm or next part needn't be written.
      if op is :end and code.last()?.op is some(:begin_else | :begin_next) { _ = code.pop() }
      code.push(Instruction { op })
    }
  }

  code
}

fn instruction_for(step: Step, homes: [Operand]) -> Instruction {
  proved require step.result < homes.size
    and every operand in step.operands { operand < homes.size }

  [a, b, c] = step.operands
  Instruction { op: step.op, target: homes[step.result], operands: [homes[a], homes[b], homes[c]] }
}

// Returns the instruction that has to follow a block's steps and copies, if any.
fn exit_op(flow: Flow, block: Int) -> Op? {
  proved require 0 <= block < flow.blocks.size

  exit = flow.blocks[block].exit
  is_needed = match exit {
    :begin_if | :finish => false  // An `if` is one of the steps.
    :begin_loop | :leave_loop | :skip_round | :stop => flow.is_reached[block]
    :begin_else | :end_if | :begin_next | :end_loop =>
      flow.is_reached[flow.construct_at(block).opening]
  }

  if is_needed { exit.op } else { none }
}
