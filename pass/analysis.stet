// Says which of a shader's values every active pixel shares.

must not panic

part causes

import ../processor/assembly { instruction_text }
import ../processor/shader { Shader }
import ./dependences { BlockFacts, Dependences, Node, is_flagged, obeys_rules }
import ./flow { Flow }
import ./limits { LiveLimit, TooLarge, TooManyLiveValues, default_max_live }
import ./spread { Link }
import ./ssa { Ssa, Value, are_steps_of }

// The pass starts from a shader that has only private registers. A write to a shared one is seen by
// pixels that are on other paths, which the analysis doesn't follow.
pub data AlreadyShared {}

AlreadyShared is Shown {
  fn text(self) -> Text { "the shader already uses shared registers" }
}

pub type Analysis {
  pub readonly shader: Shader,
  internal max_live: LiveLimit,
  internal readonly flow: Flow,
  internal readonly ssa: Ssa,
  internal readonly dependences: Dependences,
}
  claim @flow.text_size() == @shader.instructions.size and are_steps_of(@ssa.steps.items, @shader)
  claim @ssa.fits(@flow) and @dependences.fits(@flow, @ssa)
  claim every block in 0..@flow.blocks.size {
    obeys_rules(@dependences.spread, @flow, @ssa, @dependences.blocks, @dependences.waits, block)
  }

// Whether a value varies, or a fact holds.
internal spec fn Analysis.holds(self, node: Node) -> Bool { @dependences.spread.has(node) }

internal spec fn Analysis.facts(self, block: Int) -> BlockFacts {
  @dependences.blocks.get(block) else BlockFacts {}
}

pub fn analyze(take shader: Shader, max_live: LiveLimit = default_max_live) -> Analysis
    fails AlreadyShared | TooLarge | TooManyLiveValues {
  claim never panics
  claim terminates

  if shader.registers().shared > 0 { fail AlreadyShared {} }
  flow = Flow.of(shader)
  ssa = Ssa.of(shader, flow, max_live)
  dependences = Dependences.of(flow, ssa)
  Analysis { shader, max_live, flow, ssa, dependences }
}

// Where a value is made or read. Instructions and their operands are counted from 0.
pub type Place = result(at: Int) | operand(at: Int, index: Int)

// A shared value is the same for all the pixels that are active, each time that they get to its
// place. A varying one may not be.
pub type Sharing = shared | varying

// Returns none if the shader has no such place, or if no path leads there.
pub fn Analysis.sharing(self, place: Place) -> Sharing? {
  claim (result is none) == (@value_at(place) is none)
  claim if @value_at(place) is some(value) { (result == :varying) == @holds(value) }

  if @dependences.spread.varies(try @value_at(place)) { :varying } else { :shared }
}

fn Analysis.value_at(self, place: Place) -> Value? {
  claim if result is some(value) {
    value < @ssa.origins.size and any step in @ssa.steps.items {
      match place {
        :result(at) => step.at == at and value == step.result
        :operand(at, index) => step.at == at and 0 <= index < 3 and value == step.operands[index]
      }
    }
  }

  at = match place {
    :result(at) | :operand(at, _) => at
  }

  steps = @ssa.steps.items[..]
  step = try steps.get(steps.partition_point(step => step.at < at))
  if step.at != at { return none }
  match place {
    :result(_) => if step.op.has_result() { step.result } else { none }
    :operand(_, index) => step.inputs().get(index)
  }
}
