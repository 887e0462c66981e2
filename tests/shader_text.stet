// Writes shaders as text, for the tests and the programs in bench/.

import ../processor/assembly { assemble }
import ../processor/shader { Shader }

// Assembles a shader whose lines may be separated by semicolons.
pub fn shader_from(code: Str) -> Shader { assemble(code.replace(";", "\n")) }

// Writes a line for each of `count` numbers, from `first` up.
pub fn numbered(count: Size, line: fn(Int) -> Text, first: Int = 0) -> Text {
  List.filled_by(count, n => "{line(first + n)};").join("")
}
