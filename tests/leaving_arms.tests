// An `if` with an arm that every path leaves by a `break` or a `stop`, as in a compiled `while`.

import ../lockstep { Analysis, Operand, Sharing, analyze, lower, run }
import ./helpers { shader_from }
import ./look_ups { adds, drawn, reads, settings }

// The marks of a register wherever it's read.
fn marks_of(found: Analysis, register: u16) -> Set<Sharing?> {
  var marks = Set<Sharing?>()
  for at, instruction in found.shader.instructions {
    for index, operand in instruction.operands {
      if operand == Operand.private(register) { marks.add(found.sharing(:operand(at, index))) }
    }
  }

  marks
}

test "a loop's counter is shared in either arm of its exit test" {
  body = "r3 = uniform r2; r3 = eq r3, 0; if r3; r2 = add r2, 1; continue; end; "
    + "r4 = mul r2, 24; {reads} {adds} {adds} r2 = add r2, 1;"
  (round, first, second) = each(
    ("r3 = lt r1, r2; if r3; break; else; {body} end;", 5257, 609),
    ("r3 = lt r2, r1; if r3; {body} else; break; end;", 2353, 9),
  )
  found = analyze(shader_from("r0 = input 0; r1 = input 1; loop; {round} end; output r0"))
  expect marks_of(found, 2).keys() == [some(:shared)]
  expect lower(found).registers().private == 2
  expect run(lower(found, each(65_536, 4, 0)), [[1, 2], [9, 0]], settings).outputs
    == [[u32(first)], [u32(second)]]
}

test "a break in the other arm from a stop is even, but not one in the other arm from a break" {
  code = "r0 = input 0; loop; r3 = eq r0, r2; if r3; stop; else; r2 = add r2, 1; r3 = eq r2, 3; "
    + "if r3; break; end; end; end; output r2"
  expect analyze(shader_from(code)).sharing(:operand(13, 0)) == :shared
  expect drawn(code, each(65_536, 1, 0), [1, 9]) == [[], [3]]

  uneven = code.replace("stop", "break")
  expect analyze(shader_from(uneven)).sharing(:operand(13, 0)) == :varying
  expect drawn(uneven, each(65_536, 1, 0), [1, 9]) == [[1], [3]]
}
