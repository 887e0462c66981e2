// Writes an analyzed shader out again, with its shared values on the shared unit.

must not panic

part budget

import bitset { BitSet }
import ../processor/shader { Flaw, Instruction, Operand, RegisterCounts, Shader, unused }
import ./allocate { allocate_private, allocate_shared }
import ./analysis { Analysis }
import ./carried { without_carrying_merges }
import ./displace { displace }
import ./flow { Flow }
import ./limits { PassBug, SharedBudget, TooLarge, TooManyLiveValues, max_registers }
import ./memory { room_for_steps }
import ./registers { Draft, banks_of }
import ./remake { reaches_to_try, remake }
import ./roles { is_shared_look_up, roles_for_look_ups, roles_for_settings }
import ./ssa { Ssa, Value }
import ./usual { Usual, lower_as_usual }
import ./write { checked, write_shader }

// Returns a shader that does the same, and names no more shared registers than the budget has.
pub fn lower(analysis: Analysis, budget: SharedBudget = max_registers) -> Shader
    fails PassBug | TooLarge | TooManyLiveValues {
  claim never panics
  claim terminates
  claim if succeeds { result.registers().shared <= budget }
  claim if succeeds {
    result.registers().private <= analysis.shader.registers().private
  }

  fit(analysis, budget).shader
}

// `displaced` has the positions in the original of the shared values that were left to the pixels.
// Apart from those, only varying values have private registers.
pub data Fitted { shader: Shader, displaced: BitSet = BitSet.new() }

pub fn fit(analysis: Analysis, budget: SharedBudget) -> Fitted
    fails PassBug | TooLarge | TooManyLiveValues {
  claim never panics
  claim terminates
  claim if succeeds { result.shader.registers().shared <= budget }
  claim if succeeds {
    result.shader.registers().private <= analysis.shader.registers().private
  }

  claim if succeeds {
    usual = lower_as_usual(analysis)
    if usual.shader is some(shader) and shader.registers().shared <= budget {
      result.shader == shader and result.displaced.is_empty()
    } else {
      limits = limits_for(analysis, usual, budget)
      keeps_promises(result, analysis.shader, usual, budget)
        and result.shader == squeeze_either_order(analysis, usual, limits).shader
    }
  }

  usual = lower_as_usual(analysis)
  if usual.shader is some(shader) and shader.registers().shared <= budget {
    return Fitted { shader }
  }

  limits = limits_for(analysis, usual, budget)
  squeeze_either_order(analysis, usual, limits)
}
