import ../tests/shader_text { shader_from }
import ./assembly { assemble }

// Runs four pixels, whose only inputs are 0, 10, 20 and 30.
fn outcome(code: Str) -> Outcome { run(shader_from(code), [[0], [10], [20], [30]], [7], 100) }

fn outputs(code: Str) -> Text { outcome(code).outputs.map(list => "{list}").join(" ") }

test "each pixel has its own inputs and private registers" {
  expect outputs(
    "r0 = input 0; r1 = pixel; s0 = uniform 0; r0 = add r0, r1; r0 = add r0, s0; output r0"
  ) == "[7] [18] [29] [40]"
}

test "each arm of an if runs for its own pixels" {
  expect outputs("r0 = pixel; r0 = and r0, 1; if r0; output 1; else; output 2; end; output 3")
    == "[2, 3] [1, 3] [2, 3] [1, 3]"
}

test "a write to a shared register reaches pixels that aren't active" {
  expect outputs("r0 = pixel; if r0; r1 = move 5; s0 = move 6; end; output r1; output s0")
    == "[0, 6] [5, 6] [5, 6] [5, 6]"
  expect outputs("if 0; s0 = move 6; end; output s0") == "[0] [0] [0] [0]"
}

test "pixels leave a loop one by one, and meet after it" {
  expect outputs(
    "r0 = pixel; loop; r2 = eq r0, r1; if r2; break; end; r1 = add r1, 1; end; wait; output r1"
  ) == "[0] [1] [2] [3]"
}

test "pixels that continue meet the others at next" {
  code = "r0 = pixel; loop; r2 = eq r0, r1; if r2; continue; end; output r1;"
    + "next; wait; r1 = add r1, 1; r2 = eq r1, 3; if r2; break; end; end"
  expect outputs(code) == "[1, 2] [0, 2] [0, 1] [0, 1, 2]"
}

test "a pixel that stops does nothing more" {
  expect outputs("r0 = pixel; loop; if r0; stop; end; break; end; output 1") == "[1] [] [] []"
}

test "a vote counts only the active pixels" {
  expect outputs(
    "r0 = input 0; r1 = all r0; output r1; if r0; s0 = all r0; output s0; r0 = first r0; output r0; else; r0 = any r0; output r0; end"
  ) == "[0, 0] [0, 1, 10] [0, 1, 10] [0, 1, 10]"
  expect outputs("r0 = pixel; r0 = eq r0, 0; r0 = any r0; output r0") == "[1] [1] [1] [1]"
}

test "pixels edit memory in order" {
  expect outputs(
    "r0 = input 0; store 1, r0; r1 = atomic_add 1, 2; output r1; s0 = load 1; output s0"
  ) == "[30, 38] [32, 38] [34, 38] [36, 38]"
}

test "a group gets stuck at a split wait or in an endless loop" {
  expect outcome("r0 = pixel; if r0; wait; end") fails Stuck.split_wait(2)
  expect outcome("r0 = pixel; if r0; stop; end; wait") fails Stuck.split_wait(4)
  expect outcome("loop; end") fails Stuck.too_many_repeats(1)
  expect outcome("if 0; wait; loop; end; end") succeeds
}

test "work is counted for each pixel, and once on the shared unit" {
  counted = outcome("r0 = pixel; s0 = move 1; if r0; r0 = move 1; end")
  expect counted.private_work == 7 and counted.shared_work == 1
}

test "a group can be empty or full" {
  size = each(0, 63, 64)
  ran = run(assemble("r0 = pixel\nwait\noutput r0"), List.filled(size, List<u32>()), [], 0)
  expect ran.outputs == List.filled_by(size, pixel => List.filled(1, u32(pixel)))
}
