// Works out the limits that each result for a budget is checked against.

must not panic

import ../analysis { Analysis }
import ../limits { SharedBudget }
import ../usual { Usual }
import ./fitted { Fitted }
import ./memory { affordable_steps }

// How many times as long a result may be as the usual one or the original.
const max_growth = 4

// The most that a result may take. If it displaces nothing, it also has to keep to
// `private_as_written`, which is what the order as written takes with no budget.
pub data Limits {
  shared: SharedBudget,
  private: Int,
  private_as_written: Int,
  size: Size,      // In instructions.
  max_steps: Int,  // How many steps there's memory for in a draft.
}

pub fn limits_for(analysis: Analysis, usual: Usual, budget: SharedBudget) -> Limits {
  original = analysis.shader
  var private = Int(original.registers().private), longest = original.instructions.size
  var private_as_written = Int(usual.private_as_written)
  if usual.shader is some(shader) {
    registers = shader.registers()
    if not usual.is_delayed() { private_as_written = registers.private }
    private = min(private, registers.private + registers.shared - budget + 1)
    longest = max(longest, shader.instructions.size)
  }

  Limits {
    shared: budget,
    private,
    private_as_written,
    size: max_growth * longest,
    max_steps: affordable_steps(analysis, usual.draft.ssa, longest),
  }
}

// Repeats get half of the length. The rest is for the shader's own steps, and for the votes and
// copies that displacing adds.
pub fn Limits.for_repeats(self) -> Size { @size / 2 }

pub fn Limits.have_memory_for(self, usual: Usual) -> Bool {
  usual.draft.ssa.steps.items.size <= @max_steps
}

pub fn Limits.allow(self, fitted: Fitted) -> Bool {
  registers = fitted.shader.registers()
  registers.shared <= @shared
    and registers.private <= @private
    and (registers.private <= @private_as_written or not fitted.displaced.is_empty())
    and fitted.shader.instructions.size <= @size
}
