// Shaders with any nesting that's valid. Unlike the usual random ones, they may never end, they
// read registers that nothing wrote, and they have dead code and empty parts anywhere.

import random
import ../lockstep
import ../pass/model/group
import ../processor/assembly { assemble }
import ../processor/machine
import ../processor/shader { Shader }

const lines: List<Text> = [
  "A = pixel",
  "A = input 0",
  "A = atomic_add 0, B",
  "A = first B",
  "A = move B",
  "A = move 1",
  "A = add A, 1",
  "A = lt A, B",
  "A = sub B, A",
  "A = load B",
  "store A, B",
  "output A",
  "output A",
]

fn unruly_lines(edit rng: random.Rng, depth: Int, can_break: Bool, can_continue: Bool) -> Text {
  var text = ""
  for _ in 0..rng.below(6) {
    line = match rng.below(24) {
      0..=4 if depth < 4 => {
        first = unruly_lines(edit rng, depth + 1, can_break, can_continue)
        second = unruly_lines(edit rng, depth + 1, can_break, can_continue)
        if rng.chance(0.5) { "if A\n{first}else\n{second}end" } else { "if A\n{first}end" }
      }
      5..=7 if depth < 3 => {
        body = unruly_lines(edit rng, depth + 1, true, true)
        next = unruly_lines(edit rng, depth + 1, true, false)
        if rng.chance(0.5) { "loop\n{body}next\n{next}end" } else { "loop\n{body}end" }
      }
      8..=10 if can_break => "break"
      11 if can_continue => "continue"
      12 if rng.chance(0.3) => "stop"
      13 if rng.chance(0.3) => "wait"
      else => lines[rng.below(lines.size)]
    }

    text.add(line.replace("A", "r{rng.below(3)}").replace("B", "r{rng.below(3)}") + "\n")
  }

  text
}

pub fn unruly_shader(seed: Int) -> Shader {
  var rng = random.new(seed)
  parts = List.filled_by(3, _ => unruly_lines(edit rng, 0, false, false))
  assemble("r0 = input 0\n{parts.join("")}output r1\noutput r2")
}

const pixels: machine.Pixels = [[2], [0], [1], [0]]

// What a run draws, or else why it's stuck.
fn ending(shader: Shader) -> Text {
  outcome = machine.run(shader, pixels, [], 50) catch stuck {
    return if stuck is :split_wait(_) { "split wait" } else { "endless" }
  }

  "{outcome.outputs} {outcome.memory.entry_list().map(entry => (entry.key, entry.value))}"
}

test "an unruly shader is lowered with no PassBug, and ends just as it did" {
  var endings = Set<Text>()
  for seed in 0..10_000 {
    shader = unruly_shader(seed)
    before = ending(shader)
    expect (seed, ending(lockstep.lower(lockstep.analyze(shader)))) == (seed, before)
    endings.add(before)
  }

  expect endings.has("split wait") and endings.has("endless") and endings.size > 1000
}

test "an unruly shader ends just as it did at any budget" {
  for seed in 0..4000 {
    shader = unruly_shader(seed)
    (analysis, before) = (lockstep.analyze(shader), ending(shader))
    for budget in 0..lockstep.lower(analysis).registers().shared {
      expect (seed, budget, ending(lockstep.lower(analysis, budget))) == (seed, budget, before)
    }
  }
}

test "optimize never returns an unruly shader that hangs at a wait" {
  var accepted = 0
  for seed in 0..10_000 {
    code = lockstep.encode(unruly_shader(seed))
    optimized = lockstep.optimize(code) catch lockstep.SplitWaits(_) { continue }
    expect (seed, ending(lockstep.decode(optimized))) != (seed, "split wait")
    accepted += 1
  }

  expect accepted > 5000
}

test "the model can run an unruly shader, and draws what the simulator does" {
  for seed in 0..2000 {
    shader = unruly_shader(seed)
    ran = group.run(lockstep.analyze(shader), pixels, [], 300)
    outcome = machine.run(shader, pixels, [], 50) catch _ { continue }
    if ran.runs.size < 300 {
      expect (seed, ran.world.outputs, ran.world.memory) == (seed, outcome.outputs, outcome.memory)
    }
  }
}
