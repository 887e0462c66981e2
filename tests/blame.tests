// A chain of causes only blames what really makes a value vary, or a wait split.

import ../lockstep { Analysis, Cause, analyze }
import ./helpers { shader_from }

fn positions(causes: [Cause]) -> List<Int> { causes.map(cause => Int(cause.at)) }

// r0 and r2 both vary, and r2 has the longer chain.
const start =
  "r0 = input 0; r2 = pixel; r2 = rem r2, 8; r2 = mul r2, 4; r2 = add r2, 16; " + "r2 = uniform r2;"

test "a sum over lights is blamed on its input, and not on a continue that's taken together" {
  code = "r0 = input 0; loop; r3 = lt r2, r0; if r3; r3 = uniform r2; r3 = eq r3, 0; "
    + "if r3; continue; end; r4 = uniform r2; r5 = input 1; r5 = sub r5, r4; r5 = mul r5, r5; "
    + "r5 = add r5, 1; r5 = div r4, r5; r5 = mul r5, r4; r5 = shr r5, 1; r1 = add r1, r5; "
    + "else; break; end; next; r2 = add r2, 1; end; output r1"
  causes = analyze(shader_from(code)).causes(:operand(17, 0))
  expect positions(causes) == [1, 21, 17, 16, 15, 14, 13, 12, 11, 10]
  expect causes[..2].all(cause => cause.reason == :inherited(1))

  with_setting = analyze(shader_from(code.replace("input 1", "uniform 1")))
  expect with_setting.sharing(:operand(17, 0)) == :shared
}

// A loop whose round has STEP, which adds 1 or 2 to r2 by the result of `choice`.
fn stepping(round: Str, choice: Str) -> Analysis {
  step = "r3 = {choice}; if r3; r2 = add r2, 1; continue; end; r2 = add r2, 2"
  code = "{start} r2 = shl r2, 2; r2 = and r2, 63; loop; {round} end; output r2"
  analyze(shader_from(code.replace("STEP", step)))
}

const break_first = "r3 = lt r0, r2; if r3; break; else; STEP; end;"
const break_second = "r3 = lt r2, r0; if r3; STEP; else; break; end;"

test "a continue isn't blamed on an if whose other arm breaks" {
  (round, index) = each((break_first, 1), (break_second, 0))
  expect positions(stepping(round, "uniform 1").causes(:operand(9, index)))
    == [8, 7, 6, 5, 4, 3, 2, 1]
}

test "a continue that pixels take apart is blamed on the if that parts them" {
  expect positions(stepping(break_first, "input 1").causes(:operand(9, 1))) == [8, 20, 16, 14, 13]
}

// A loop of three rounds, which some pixels leave at once by `jump`.
fn counting(jump: Str) -> Text {
  "{start} loop; if r0; {jump}; else; r2 = add r2, 1; r4 = add r4, 1; r3 = eq r4, 3; "
    + "if r3; break; end; end; end; output r2"
}

test "a break isn't blamed on an if whose other arm stops" {
  causes = analyze(shader_from(counting("stop"))).causes(:operand(18, 0))
  expect positions(causes) == [17, 10, 6, 5, 4, 3, 2, 1]
  expect causes[each(0, 2)].reason == :inherited(2)
}

test "a break is blamed on an if whose other arm breaks too" {
  causes = analyze(shader_from(counting("break"))).causes(:operand(18, 0))
  expect positions(causes) is [17, 8 | 14, 7, 0]
  expect causes[0].reason == :carried_out(2)
}

test "a flagged wait isn't blamed on a break that's taken together" {
  after_stop = analyze(shader_from("{counting("stop")}; if r2; wait; end"))
  expect positions(after_stop.wait_causes(20)) == [8, 7, 0]

  // No pixel gets out of this arm, so there's no jump to blame at all.
  after_hang = analyze(shader_from("{counting("loop; end")}; if r2; wait; end"))
  expect positions(after_hang.wait_causes(21)) == [20, 18, 11, 6, 5, 4, 3, 2, 1]
}
