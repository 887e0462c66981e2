// A shader as a tree, for the plain versions of the processor and the analysis.

import ../processor/shader { Instruction, Shader }

// `at` is the position of the statement's first instruction. An `if` has its two arms in `first`
// and `second`, and a `loop` has its body and its next part.
pub data Statement {
  at: Int,
  instruction: Instruction,
  first: List<Statement> = [],
  second: List<Statement> = [],
}

pub fn tree_of(shader: Shader) -> List<Statement> {
  var at = 0
  read_statements(shader.instructions, edit at)
}

fn read_statements(code: [Instruction], edit at: Int) -> List<Statement> {
  var statements = List<Statement>()
  while at < code.size and code[at].op is not :begin_else | :begin_next | :end {
    var statement = Statement { at, instruction: code[at] }
    at += 1
    if statement.instruction.op is :begin_if | :begin_loop {
      statement.first = read_statements(code, edit at)
      if code[at].op is not :end {
        at += 1
        statement.second = read_statements(code, edit at)
      }

      at += 1
    }

    statements.push(statement)
  }

  statements
}

// How a path can get out of some statements, other than by a `stop`.
pub data Ways { to_end: Bool = true, continues: Bool = false, breaks: Bool = false }

// Whether every path leaves by a `break` or a `stop`.
pub fn Ways.all_leave(self) -> Bool { not @to_end and not @continues }

pub fn ways_out(statements: [Statement]) -> Ways {
  var ways = Ways {}
  for statement in statements {
    if not ways.to_end { break }
    (first, second) = (ways_out(statement.first), ways_out(statement.second))
    match statement.instruction.op {
      :begin_if => ways = Ways {
        to_end: first.to_end or second.to_end,
        continues: ways.continues or first.continues or second.continues,
        breaks: ways.breaks or first.breaks or second.breaks,
      }
      :begin_loop => ways.to_end = first.breaks or (not first.all_leave() and second.breaks)
      :skip_round => ways = Ways { ..ways, to_end: false, continues: true }
      :leave_loop => ways = Ways { ..ways, to_end: false, breaks: true }
      :stop => ways.to_end = false
      else => {}
    }
  }

  ways
}
