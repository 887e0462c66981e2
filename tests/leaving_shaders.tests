// Random shaders that have code opposite an arm that leaves by a `break` or a `stop`.

import random
import ../processor/shader { Instruction, Operand, Shader, unused }
import ./tree { Statement, tree_of, ways_out }

// ## Moving code into the other arm

fn always_leaves(arm: [Statement]) -> Bool { ways_out(arm).all_leave() }

// Writes a shader out again, with some of what follows an `if` inside it, if its other arm always
// leaves. The arms may trade places too. `moves` has the old and new position of each statement.
type Folder { rng: random.Rng, code: List<Instruction> = [], moves: List<(Int, Int)> = [] }

fn Folder.add(edit self, statements: [Statement]) {
  var rest = statements
  while rest.first() is some(statement) {
    rest = rest[1..]
    var instruction = statement.instruction
    var first = copy statement.first
    var second = copy statement.second
    if instruction.op is :begin_if and (always_leaves(first) or always_leaves(second)) {
      count = if @rng.chance(0.5) { rest.size } else { @rng.between(0, rest.size) }
      if always_leaves(first) { second.extend(rest[..count]) } else { first.extend(rest[..count]) }
      rest = rest[count..]
      if @rng.chance(0.5) {
        opposite = Operand.private(300)
        @code.push(Instruction { op: :eq, target: opposite, operands: instruction.operands })
        instruction.operands = [opposite, unused, unused]
        swap(edit first, edit second)
      }
    }

    @moves.push((statement.at, @code.size))
    @code.push(instruction)
    if instruction.op is :begin_if | :begin_loop {
      @add(first)
      @code.push(Instruction {
        op: if instruction.op is :begin_if { :begin_else } else { :begin_next },
      })

      @add(second)
      @code.push(Instruction { op: :end })
    }
  }
}

pub data Folded { shader: Shader, moves: List<(Int, Int)> }

pub fn folded(shader: Shader, seed: Int) -> Folded {
  var folder = Folder { rng: random.new(seed) }
  folder.add(tree_of(shader))
  Folded { shader: Shader.of(folder.code), moves: folder.moves }
}

// ## Loops that are full of jumps

// A round of a loop, in which r0 varies. Only the paths can pass that on to r1 to r4.
fn random_round(edit rng: random.Rng, depth: Int) -> Text {
  var text = ""
  for _ in 0..=rng.below(4) {
    line = match rng.below(10) {
      0..=2 if depth < 3 => {
        staying = random_round(edit rng, depth + 1)
        leaving = "{random_work(edit rng)} {if rng.chance(0.7) { "stop" } else { "break" }};"
        (first, second) = if rng.chance(0.7) { (staying, leaving) } else { (leaving, staying) }
        "r6 = add r0, r5; r6 = rem r6, {rng.between(2, 7)}; if r6; {first} else; {second} end;"
      }
      3..=5 => {
        jump = if rng.chance(0.7) { "continue" } else { "break" }
        "r6 = rem r5, {rng.between(2, 4)}; if r6; else; {random_work(edit rng)} {jump}; end;"
      }
      else => random_work(edit rng)
    }

    text.add(line)
  }

  text
}

fn random_work(edit rng: random.Rng) -> Text {
  List
    .filled_by(rng.below(4), _ => {
      (a, b, c) = ("r{rng.between(1, 4)}", "r{rng.between(1, 4)}", "r{rng.between(1, 4)}")
      choices = [
        "{a} = add {b}, {c};",
        "{a} = add {b}, 7;",
        "{a} = uniform r5;",
        "{a} = load 0;",
        "store 0, {a};",
        "output {a};",
      ]
      choices[rng.below(choices.size)]
    })
    .join("")
}

pub fn leaving_loop(seed: Int) -> Text {
  var rng = random.new(seed)
  "r5 = move 1; r0 = input 0; loop; {random_round(edit rng, 0)} next; {random_work(edit rng)} "
    + "r5 = add r5, 1; r6 = eq r5, 7; if r6; break; end; end; output r1; output r2; output r3"
}
