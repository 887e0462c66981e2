// An `if` with an arm that every path leaves by a `break` or a `stop`, as in a compiled `while`.

import ../lockstep { Analysis, Operand, Sharing, analyze, lower }
import ./helpers {
  drawing_of, drawn, no_budget, one_line, outputs, places_at, settings, with_visible_waits,
}
import ./leaving_shaders { Folded, folded, leaving_loop }
import ./plain_processor { observe }
import ./random_shaders { Trial, random_trial }
import ./shader_text { shader_from }
import ./table_shaders { adds, reads }
import ./unruly_shaders { unruly_shader }

// The marks of a register wherever it's read.
fn marks_of(found: Analysis, register: u16) -> Set<Sharing?> {
  var marks = Set<Sharing?>()
  for at, instruction in found.shader.instructions {
    for index, operand in instruction.operands {
      if operand == Operand.private(register) { marks.add(found.sharing(:operand(at, index))) }
    }
  }

  marks
}

test "a loop's counter is shared in either arm of its exit test" {
  body = "r3 = uniform r2; r3 = eq r3, 0; if r3; r2 = add r2, 1; continue; end; "
    + "r4 = mul r2, 24; {reads} {adds} {adds} r2 = add r2, 1;"
  (round, first, second) = each(
    ("r3 = lt r1, r2; if r3; break; else; {body} end;", 5257, 609),
    ("r3 = lt r2, r1; if r3; {body} else; break; end;", 2353, 9),
  )
  found = analyze(shader_from("r0 = input 0; r1 = input 1; loop; {round} end; output r0"))
  expect marks_of(found, 2).keys() == [some(:shared)]
  expect lower(found).registers().private == 2
  expect outputs(lower(found, each(no_budget, 4, 0)), [[1, 2], [9, 0]])
    == [[u32(first)], [u32(second)]]
}

test "a break in the other arm from a stop is even, but not one in the other arm from a break" {
  code = "r0 = input 0; loop; r3 = eq r0, r2; if r3; stop; else; r2 = add r2, 1; r3 = eq r2, 3; "
    + "if r3; break; end; end; end; output r2"
  expect analyze(shader_from(code)).sharing(:operand(13, 0)) == :shared
  expect drawn(code, each(no_budget, 1, 0), [[1], [9]]) == [[], [3]]

  uneven = code.replace("stop", "break")
  expect analyze(shader_from(uneven)).sharing(:operand(13, 0)) == :varying
  expect drawn(uneven, each(no_budget, 1, 0), [[1], [9]]) == [[1], [3]]
}

test "a merge is shared even if no result or operand is the better for it" {
  // The pixels that stay bring r1 to the end of a round together, but it varies at the start
  // anyway.
  round = "output r1; if r0; break; else; if r2; r1 = move 1; continue; end; r1 = move 2; end;"
  found = analyze(shader_from("r0 = input 0; r1 = pixel; r2 = uniform 1; loop; {round} end"))
  expect one_line(lower(found))
    == "s0 = uniform 1; r0 = pixel; loop; output r0; r0 = input 0; if r0; break; else; "
      + "if s0; s1 = move 1; continue; end; end; s1 = move 2; next; r0 = move s1; end"
}

// ## Moving code into the other arm

fn marks_at(found: Analysis, at: Int) -> List<Sharing?> {
  places_at(at).map(place => found.sharing(place))
}

test "what's shared after an if is also shared opposite an arm that always leaves" {
  for seed in 0..4000 {
    original = if seed % 2 == 0 { random_trial(seed).shader } else { unruly_shader(seed) }
    Folded { shader, moves } = folded(original, seed)
    (before, after) = (analyze(original), analyze(shader))
    for (from, to) in moves {
      marks = marks_at(after, to)
      for i, mark in marks_at(before, from) {
        if mark == :shared { expect (seed, to, marks[i]) == (seed, to, mark) }
      }
    }
  }
}

test "a shader that has code opposite an arm that leaves is marked and drawn correctly" {
  for seed in 0..2000 {
    plain = random_trial(seed, has_tables: seed % 4 < 2)
    trial = Trial { ..plain, shader: with_visible_waits(folded(plain.shader, seed).shader) }
    (found, seen) = (analyze(trial.shader), observe(trial))
    for (at, i) in seen.differing_operands {
      expect (seed, found.sharing(:operand(at, i))) == (seed, some(:varying))
    }

    for budget in [no_budget, 3, 1] {
      expect (seed, budget, drawing_of(lower(found, budget), trial)) == (seed, budget, seen.drawing)
    }
  }
}

// ## Shared registers, while the pixels that leave have yet to run

test "a shared value that's taken along by a jump outlasts the else arm, and doesn't disturb it" {
  jump = each("continue", "break")
  first = "r2 = add r2, 1; r3 = eq r2, 2; if r3; r2 = add r2, 1; {jump}; end;"
  second =
    "output r4; r5 = uniform 7; r6 = uniform 8; r7 = uniform 9; store r5, r6; output r7; stop;"
  code = "r0 = input 0; loop; r4 = add r2, 50; r3 = lt r2, r0; if r3; {first} else; {second} end; "
    + "next; output r2; r3 = lt 4, r2; if r3; break; end; end; output r2"
  found = analyze(shader_from(code))
  expect marks_of(found, 2).keys() == [some(:shared)]
  expect drawn(code, each(no_budget, 4, 3, 2, 1, 0), [[1], [9]])
    == outputs(found.shader, [[1], [9]])
}

test "loops whose pixels leave by either arm draw the same at every budget" {
  // If the registers vary before the loop, a shared merge often leads only to a varying one.
  start = each("", "r1 = pixel; r2 = add r1, 1; r3 = add r1, 2; r4 = add r1, 3;")
  for seed in 0..1000 {
    trial = Trial {
      shader: shader_from(start + leaving_loop(seed)),
      pixels: List.filled_by(8, n => [u32(n)]),
      uniforms: settings,
    }

    (found, before) = (analyze(trial.shader), drawing_of(trial.shader, trial))
    for budget in [no_budget, 4, 2, 0] {
      expect (seed, budget, drawing_of(lower(found, budget), trial)) == (seed, budget, before)
    }
  }
}
