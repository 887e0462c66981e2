// A shader pass that finds the values that a group of pixels shares, and moves them to the
// processor's shared unit.
//
// Call `optimize` to go from bytecode to bytecode. To see what the pass found, call `analyze`, and
// then `lower`.

pub module

must only panic explicitly

import ./pass/analysis
import ./pass/limits
import ./pass/lower as lowering
import ./processor/assembly
import ./processor/bytecode
import ./processor/machine
import ./processor/shader as shaders

pub type OperandCount = shaders.OperandCount

// ## The pass

pub type Analysis = analysis.Analysis
pub type Place = analysis.Place
pub type Sharing = analysis.Sharing
pub type Cause = analysis.Cause
pub type Reason = analysis.Reason
pub type AlreadyShared = analysis.AlreadyShared
pub type PassBug = limits.PassBug
pub type TooLarge = limits.TooLarge
pub type TooManyLiveValues = limits.TooManyLiveValues

// `max_live` limits the values that are live at the start of each block, added up over the blocks.
// Without it, a megabyte of hostile bytecode could take all of a renderer's memory.
pub type LiveLimit = limits.LiveLimit

pub const default_max_live: limits.LiveLimit = limits.default_max_live

// With a budget of N, an optimized shader names only the first N shared registers.
pub type SharedBudget = limits.SharedBudget

pub const default_shared_budget: limits.SharedBudget = limits.max_registers

// Nothing fails with this now that there's a budget. `optimize` and `lower` still list it, or a
// caller that catches it wouldn't compile.
pub data TooManySharedRegisters { needed: Size }

TooManySharedRegisters is Shown {
  fn text(self) -> Text {
    "the shader needs {@needed} shared registers, and bytecode can only name {limits.max_registers}"
  }
}

// The positions of the waits that only part of a group may reach, and why the first one is flagged.
pub data SplitWaits { positions: List<Size>, explanation: Text }

SplitWaits is Shown {
  fn text(self) -> Text {
    "only part of the group may reach the waits at {@positions}. For the first:\n{@explanation}"
  }
}

// Returns bytecode that draws the same, with its shared values in shared registers as far as the
// budget allows. It refuses a shader that has a flagged wait, since that could hang the processor.
pub fn optimize(
  code: [u8],
  max_live: LiveLimit = default_max_live,
  shared_budget: SharedBudget = default_shared_budget,
) -> List<u8>
    fails Damaged | Invalid | AlreadyShared | SplitWaits | TooLarge | TooManyLiveValues | TooManySharedRegisters | PassBug {
  claim never panics
  claim terminates
  claim if succeeds { analyze(decode(code), max_live).split_waits().is_empty() }

  found = analyze(decode(code), max_live)
  positions = found.split_waits()
  if positions.first() is some(first) {
    // allow(slow-guard): Writing the explanation takes far longer than checking its causes.
    fail SplitWaits { explanation: found.explain(found.wait_causes(first)), positions }
  }

  encode(lower(found, shared_budget))
}

// Marks each value as shared or varying, and flags the waits that only part of a group may reach.
pub fn analyze(take shader: Shader, max_live: LiveLimit = default_max_live) -> Analysis
    fails AlreadyShared | TooLarge | TooManyLiveValues {
  analysis.analyze(shader, max_live)
}

// Returns a shader that does the same, in which only varying and displaced values have private
// registers. Unlike `optimize`, it accepts flagged waits.
pub fn lower(found: Analysis, shared_budget: SharedBudget = default_shared_budget) -> Shader
    fails TooLarge | TooManyLiveValues | TooManySharedRegisters | PassBug {
  claim never panics
  claim terminates
  claim if succeeds { result.registers().shared <= shared_budget }
  claim if succeeds {
    result.registers().private <= found.shader.registers().private
  }

  lowering.lower(found, shared_budget)
}

// Returns the positions of the values that are marked shared, but that `lower` leaves to the pixels
// at this budget. A merged value is at the `loop`, `next` or `end` where its paths meet. This takes
// as long as `lower` does.
pub fn displaced(found: Analysis, shared_budget: SharedBudget) -> List<Size>
    fails TooLarge | TooManyLiveValues | PassBug {
  claim never panics
  claim terminates
  claim if succeeds {
    every i in 1..result.size { result[i - 1] < result[i] }
  }

  lowering.fit(found, shared_budget).displaced.list()
}

// ## Shaders

pub type Shader = shaders.Shader
pub type Instruction = shaders.Instruction
pub type Op = shaders.Op
pub type Kind = shaders.Kind
pub type Operand = shaders.Operand
pub type RegisterCounts = shaders.RegisterCounts
pub type Invalid = shaders.Invalid
pub type Flaw = shaders.Flaw
pub type Damaged = bytecode.Damaged
pub type BadAssembly = assembly.BadAssembly

// What an instruction holds in the places that its operation doesn't use.
pub const unused: shaders.Operand = shaders.unused

pub fn decode(code: [u8]) -> Shader fails Damaged | Invalid { bytecode.decode(code) }

pub fn encode(shader: Shader) -> List<u8> { bytecode.encode(shader) }

pub fn assemble(text: Str) -> Shader fails BadAssembly { assembly.assemble(text) }

// Returns text that `assemble` turns back into the same shader.
pub fn listing(shader: Shader) -> Text { assembly.listing(shader) }

// ## The simulator

pub const max_group_size = machine.max_group_size

pub type Pixels = machine.Pixels
pub type Outcome = machine.Outcome
pub type Stuck = machine.Stuck

// Runs one group, given each pixel's inputs. A shader may never end, so the run fails if its loops
// go back to their starts more than `max_repeats` times in all.
pub fn run(
  shader: Shader,
  pixels: Pixels,
  uniforms: [u32],
  max_repeats: Size = 1_000_000,
) -> Outcome fails Stuck {
  machine.run(shader, pixels, uniforms, max_repeats)
}
