import ../processor/shader { Instruction, Shader, unused }

// Puts an output in place of each wait. A run then goes on past a split wait, and its outputs show
// which pixels got to a wait, and when.
pub fn with_visible_waits(shader: Shader) -> Shader {
  mark = Instruction { op: :output, operands: [:literal(0x3a17_3a17), unused, unused] }
  Shader.of(shader.instructions.map(other => if other.op is :wait { mark } else { other }))
}
