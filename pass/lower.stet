// Writes an analyzed shader out again, with its shared values on the shared unit.

must not panic

part proofs/lower

import ../processor/shader { RegisterCounts, Shader }
import ./analysis { Analysis }
import ./budget/fitted { Fitted }
import ./budget/result_limits { limits_for }
import ./budget/search { best_of_both_orders }
import ./limits { PassBug, SharedBudget, TooLarge, TooManyLiveValues, max_registers }
import ./usual { Usual, lower_as_usual }

// Returns a shader that does the same, and names no more shared registers than the budget has.
pub fn lower(analysis: Analysis, budget: SharedBudget = max_registers) -> Shader
    fails PassBug | TooLarge | TooManyLiveValues {
  claim never panics
  claim terminates
  claim if succeeds { result.registers().shared <= budget }
  claim if succeeds {
    result.registers().private <= analysis.shader.registers().private
  }

  fit(analysis, budget).shader
}

// Returns the same shader as `lower`, and says which values were displaced.
pub fn fit(analysis: Analysis, budget: SharedBudget) -> Fitted
    fails PassBug | TooLarge | TooManyLiveValues {
  claim never panics
  claim terminates
  claim if succeeds { result.shader.registers().shared <= budget }
  claim if succeeds {
    result.shader.registers().private <= analysis.shader.registers().private
  }

  claim if succeeds {
    usual = lower_as_usual(analysis)
    if usual.shader is some(shader) and shader.registers().shared <= budget {
      result.shader == shader and result.displaced.is_empty()
    } else {
      limits = limits_for(analysis, usual, budget)
      keeps_promises(result, analysis.shader, usual, budget)
        and result.shader == best_of_both_orders(analysis, usual, limits).shader
    }
  }

  usual = lower_as_usual(analysis)
  if usual.shader is some(shader) and shader.registers().shared <= budget {
    return Fitted { shader }
  }

  limits = limits_for(analysis, usual, budget)
  best_of_both_orders(analysis, usual, limits)
}
