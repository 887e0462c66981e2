// A result for a budget, and how to make one from a draft or from the original.

must not panic

import bitset { BitSet }
import ../../processor/shader { Shader }
import ../allocate { allocate_private, allocate_shared }
import ../analysis { Analysis }
import ../displace { displace }
import ../draft { Draft, banks_of }
import ../flow { Flow }
import ../limits { PassBug, SharedBudget, TooLarge, TooManyLiveValues }
import ../ssa { Ssa, Value }
import ../write { write_shader }

// `displaced` has the positions in the original of the shared values that were left to the pixels.
// Apart from those, only varying values have private registers.
pub data Fitted { shader: Shader, displaced: BitSet = BitSet.new() }

// Less is better.
pub fn Fitted.score(self) -> (Int, Int) { (@shader.registers().private, @displaced.count()) }

// Displaces what doesn't fit, and chooses all the registers afresh. Returns none if that keeps too
// much live, or takes more registers than bytecode can name.
pub fn attempt(take draft: Draft, analysis: Analysis, budget: SharedBudget) -> Fitted?
    fails PassBug | TooLarge {
  proved require draft.fits(analysis.flow)

  flow = analysis.flow
  fitted = displace(draft, flow, budget)
  Draft { banks: old_banks, .. } = take draft  // The rest of it is freed.
  Draft { ssa, banks, .. } = fitted
  private = allocate_private(ssa, flow, banks, analysis.max_live) catch TooManyLiveValues(_) {
    return none
  }

  Fitted {
    shader: try write_shader(ssa, flow, private, allocate_shared(fitted, flow)),
    displaced: positions_of(
      ssa,
      flow,
      value => value < old_banks.size and banks[value] != old_banks[value],
    ),
  }
}

// Returns the original as it is, which leaves every shared value to the pixels.
pub fn unchanged(analysis: Analysis) -> Fitted {
  banks = banks_of(analysis)
  Fitted {
    shader: analysis.shader,
    displaced: positions_of(analysis.ssa, analysis.flow, value => banks[value] is :shared),
  }
}

// Returns the positions in the original of some values.
pub fn positions_of(ssa: Ssa, flow: Flow, is_chosen: fn(Value) -> Bool) -> BitSet {
  proved require ssa.fits(flow)

  var positions = BitSet.new()
  for value, origin in ssa.origins {
    if origin is not :literal(_) and is_chosen(u32(value)) {
      positions.add(ssa.position_of(u32(value), flow))
    }
  }

  positions
}
