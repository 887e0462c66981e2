// A shader as a tree, for the plain versions of the processor and the analysis.

import ../processor/shader { Instruction, Shader }

// `at` is the position of the statement's first instruction. An `if` has its two arms in `first`
// and `second`, and a `loop` has its body and its next part.
pub data Statement {
  at: Int,
  instruction: Instruction,
  first: List<Statement> = [],
  second: List<Statement> = [],
}

pub fn tree_of(shader: Shader) -> List<Statement> {
  var at = 0
  read_statements(shader.instructions, edit at)
}

fn read_statements(code: [Instruction], edit at: Int) -> List<Statement> {
  var statements = List<Statement>()
  while at < code.size and code[at].op is not :begin_else | :begin_next | :end {
    var statement = Statement { at, instruction: code[at] }
    at += 1
    if statement.instruction.op is :begin_if | :begin_loop {
      statement.first = read_statements(code, edit at)
      if code[at].op is not :end {
        at += 1
        statement.second = read_statements(code, edit at)
      }

      at += 1
    }

    statements.push(statement)
  }

  statements
}
