import ../processor/assembly { assemble }
import ../processor/shader { Shader }

// Assembles a shader whose lines are separated by semicolons.
pub fn shader_from(code: Str) -> Shader { assemble(code.replace(";", "\n")) }
