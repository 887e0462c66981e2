// What several files of tests use to run a shader, and to judge what the pass makes of it.

import ../lockstep {
  Instruction, Pixels, Place, Shader, SharedBudget, analyze, displaced, listing, lower, run, unused,
}
import ./random_shaders { Trial }
import ./shader_text { shader_from }

// The largest budget, which is every shared register that bytecode can name.
pub const no_budget: SharedBudget = 65_536

// Lists a shader as `shader_from` reads it.
pub fn one_line(shader: Shader) -> Text {
  listing(shader).lines().map(line => line.trim()).join("; ")
}

// Each place at which an instruction may make or read a value.
pub fn places_at(at: Int) -> List<Place> {
  [:result(at), :operand(at, 0), :operand(at, 1), :operand(at, 2)]
}

// Puts an output in place of each wait. A run then goes on past a split wait, and its outputs show
// which pixels got to a wait, and when.
pub fn with_visible_waits(shader: Shader) -> Shader {
  mark = Instruction { op: :output, operands: [:literal(0x3a17_3a17), unused, unused] }
  Shader.of(shader.instructions.map(other => if other.op is :wait { mark } else { other }))
}

// ## Running a shader

// Setting 0 is 2, and every other setting is its own index.
pub const settings = List.filled_by(200, index => u32(if index == 0 { 2 } else { index }))

pub fn outputs(shader: Shader, pixels: Pixels, uniforms: [u32] = settings) -> List<List<u32>> {
  run(shader, pixels, uniforms, max_repeats: 100).outputs
}

// All that the pass has to keep the same.
pub data Drawing { outputs: List<List<u32>>, memory: Map<u32, u32> = Map() }

// Runs a shader with a trial's pixels and settings.
pub fn drawing_of(shader: Shader, trial: Trial, max_repeats: Size = 100_000) -> Drawing {
  outcome = run(shader, trial.pixels, trial.uniforms, max_repeats)
  Drawing { outputs: outcome.outputs, memory: outcome.memory }
}

// ## What a shader comes to at a budget

// The private registers that it takes, and the positions that are displaced.
pub fn cost(code: Str, budget: SharedBudget) -> (Size, List<Size>) {
  found = analyze(shader_from(code))
  (lower(found, budget).registers().private, displaced(found, budget))
}

pub fn drawn(code: Str, budget: SharedBudget, pixels: Pixels) -> List<List<u32>> {
  outputs(lower(analyze(shader_from(code)), budget), pixels)
}

// Whether it's over the budget, but is fitted to it at no cost to the pixels, and draws the same.
pub fn fits_freely(code: Str, budget: SharedBudget) -> Bool {
  found = analyze(shader_from(code))
  (usual, fitted) = (lower(found).registers(), lower(found, budget))
  squares = List.filled_by(200, n => u32(n * n + 7))
  usual.shared > budget
    and cost(code, budget) == (usual.private, [])
    and outputs(fitted, [[3], [0], [9]]) == outputs(found.shader, [[3], [0], [9]])
    and outputs(fitted, [[0], [9]], squares) == outputs(found.shader, [[0], [9]], squares)
}
