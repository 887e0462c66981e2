// An `if` with an arm that every path leaves by a `break` or a `stop`, as in a compiled `while`.

import random
import ../lockstep {
  Analysis, Instruction, Operand, Place, Shader, Sharing, analyze, lower, run, unused,
}
import ./helpers { shader_from, with_visible_waits }
import ./look_ups { adds, drawn, reads, settings }
import ./plain_processor { observe }
import ./random_shaders { Trial, random_trial }
import ./tree { Statement, tree_of }
import ./unruly_shaders { unruly_shader }

// The marks of a register wherever it's read.
fn marks_of(found: Analysis, register: u16) -> Set<Sharing?> {
  var marks = Set<Sharing?>()
  for at, instruction in found.shader.instructions {
    for index, operand in instruction.operands {
      if operand == Operand.private(register) { marks.add(found.sharing(:operand(at, index))) }
    }
  }

  marks
}

test "a loop's counter is shared in either arm of its exit test" {
  body = "r3 = uniform r2; r3 = eq r3, 0; if r3; r2 = add r2, 1; continue; end; "
    + "r4 = mul r2, 24; {reads} {adds} {adds} r2 = add r2, 1;"
  (round, first, second) = each(
    ("r3 = lt r1, r2; if r3; break; else; {body} end;", 5257, 609),
    ("r3 = lt r2, r1; if r3; {body} else; break; end;", 2353, 9),
  )
  found = analyze(shader_from("r0 = input 0; r1 = input 1; loop; {round} end; output r0"))
  expect marks_of(found, 2).keys() == [some(:shared)]
  expect lower(found).registers().private == 2
  expect run(lower(found, each(65_536, 4, 0)), [[1, 2], [9, 0]], settings).outputs
    == [[u32(first)], [u32(second)]]
}

test "a break in the other arm from a stop is even, but not one in the other arm from a break" {
  code = "r0 = input 0; loop; r3 = eq r0, r2; if r3; stop; else; r2 = add r2, 1; r3 = eq r2, 3; "
    + "if r3; break; end; end; end; output r2"
  expect analyze(shader_from(code)).sharing(:operand(13, 0)) == :shared
  expect drawn(code, each(65_536, 1, 0), [1, 9]) == [[], [3]]

  uneven = code.replace("stop", "break")
  expect analyze(shader_from(uneven)).sharing(:operand(13, 0)) == :varying
  expect drawn(uneven, each(65_536, 1, 0), [1, 9]) == [[1], [3]]
}

// ## Moving code into the other arm

fn can_continue(statements: [Statement]) -> Bool {
  statements.any(statement => match statement.instruction.op {
    :skip_round => true
    :begin_if => can_continue(statement.first) or can_continue(statement.second)
    else => false
  })
}

fn always_leaves(statements: [Statement]) -> Bool {
  not can_continue(statements) and statements.any(statement => match statement.instruction.op {
    :leave_loop | :stop => true
    :begin_if => always_leaves(statement.first) and always_leaves(statement.second)
    else => false
  })
}

// Writes a shader out again, with some of what follows an `if` inside it, if its other arm always
// leaves. The arms may trade places too. `moves` has the old and new position of each statement.
type Folder { rng: random.Rng, code: List<Instruction> = [], moves: List<(Int, Int)> = [] }

fn Folder.add(edit self, statements: [Statement]) {
  var rest = statements
  while rest.first() is some(statement) {
    rest = rest[1..]
    var instruction = statement.instruction
    var first = copy statement.first
    var second = copy statement.second
    if instruction.op is :begin_if and (always_leaves(first) or always_leaves(second)) {
      count = if @rng.chance(0.5) { rest.size } else { @rng.between(0, rest.size) }
      if always_leaves(first) { second.extend(rest[..count]) } else { first.extend(rest[..count]) }
      rest = rest[count..]
      if @rng.chance(0.5) {
        opposite = Operand.private(300)
        @code.push(Instruction { op: :eq, target: opposite, operands: instruction.operands })
        instruction.operands = [opposite, unused, unused]
        swap(edit first, edit second)
      }
    }

    @moves.push((statement.at, @code.size))
    @code.push(instruction)
    if instruction.op is :begin_if | :begin_loop {
      @add(first)
      @code.push(Instruction {
        op: if instruction.op is :begin_if { :begin_else } else { :begin_next },
      })

      @add(second)
      @code.push(Instruction { op: :end })
    }
  }
}

pub data Folded { shader: Shader, moves: List<(Int, Int)> }

pub fn folded(shader: Shader, seed: Int) -> Folded {
  var folder = Folder { rng: random.new(seed) }
  folder.add(tree_of(shader))
  Folded { shader: Shader.of(folder.code), moves: folder.moves }
}

fn marks_at(found: Analysis, at: Int) -> List<Sharing?> {
  [Place.result(at), :operand(at, 0), :operand(at, 1), :operand(at, 2)].map(
    place => found.sharing(place)
  )
}

test "what's shared after an if is also shared opposite an arm that always leaves" {
  for seed in 0..4000 {
    original = if seed % 2 == 0 { random_trial(seed).shader } else { unruly_shader(seed) }
    Folded { shader, moves } = folded(original, seed)
    (before, after) = (analyze(original), analyze(shader))
    for (from, to) in moves {
      marks = marks_at(after, to)
      for i, mark in marks_at(before, from) {
        if mark == :shared { expect (seed, to, marks[i]) == (seed, to, mark) }
      }
    }
  }
}

test "a shader that has code opposite an arm that leaves is marked and drawn correctly" {
  for seed in 0..2000 {
    plain = random_trial(seed, has_tables: seed % 4 < 2)
    trial = Trial { ..plain, shader: with_visible_waits(folded(plain.shader, seed).shader) }
    (found, seen) = (analyze(trial.shader), observe(trial))
    for (at, i) in seen.differing_operands {
      expect (seed, found.sharing(:operand(at, i))) == (seed, some(:varying))
    }

    for budget in [65_536, 3, 1] {
      outcome = run(lower(found, budget), trial.pixels, trial.uniforms)
      expect (seed, budget, outcome.outputs, outcome.memory)
        == (seed, budget, seen.outputs, seen.memory)
    }
  }
}
