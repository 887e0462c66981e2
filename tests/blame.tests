// A chain of causes only blames what really makes a value vary, or a wait split.

import ../lockstep { Analysis, Cause, Instruction, Place, Shader, analyze }
import ./helpers { places_at }
import ./leaving_shaders { folded, leaving_loop }
import ./random_shaders { random_trial }
import ./shader_text { shader_from }
import ./tree { Statement, Ways, tree_of, ways_out }
import ./unruly_shaders { unruly_shader }

fn positions(causes: [Cause]) -> List<Int> { causes.map(cause => Int(cause.at)) }

// r0 and r2 both vary, and r2 has the longer chain.
const start =
  "r0 = input 0; r2 = pixel; r2 = rem r2, 8; r2 = mul r2, 4; r2 = add r2, 16; " + "r2 = uniform r2;"

test "a sum over lights is blamed on its input, and not on a continue that's taken together" {
  code = "r0 = input 0; loop; r3 = lt r2, r0; if r3; r3 = uniform r2; r3 = eq r3, 0; "
    + "if r3; continue; end; r4 = uniform r2; r5 = input 1; r5 = sub r5, r4; r5 = mul r5, r5; "
    + "r5 = add r5, 1; r5 = div r4, r5; r5 = mul r5, r4; r5 = shr r5, 1; r1 = add r1, r5; "
    + "else; break; end; next; r2 = add r2, 1; end; output r1"
  causes = analyze(shader_from(code)).causes(:operand(17, 0))
  expect positions(causes) == [1, 21, 17, 16, 15, 14, 13, 12, 11, 10]
  expect causes[..2].all(cause => cause.reason == :inherited(1))

  with_setting = analyze(shader_from(code.replace("input 1", "uniform 1")))
  expect with_setting.sharing(:operand(17, 0)) == :shared
}

// A loop whose round has STEP, which adds 1 or 2 to r2 by the result of `choice`.
fn stepping(round: Str, choice: Str) -> Analysis {
  step = "r3 = {choice}; if r3; r2 = add r2, 1; continue; end; r2 = add r2, 2"
  code = "{start} r2 = shl r2, 2; r2 = and r2, 63; loop; {round} end; output r2"
  analyze(shader_from(code.replace("STEP", step)))
}

const break_first = "r3 = lt r0, r2; if r3; break; else; STEP; end;"
const break_second = "r3 = lt r2, r0; if r3; STEP; else; break; end;"

test "a continue isn't blamed on an if whose other arm breaks" {
  (round, index) = each((break_first, 1), (break_second, 0))
  expect positions(stepping(round, "uniform 1").causes(:operand(9, index)))
    == [8, 7, 6, 5, 4, 3, 2, 1]
}

test "a continue that pixels take apart is blamed on the if that parts them" {
  expect positions(stepping(break_first, "input 1").causes(:operand(9, 1))) == [8, 20, 16, 14, 13]
}

// A loop of three rounds, which some pixels leave at once by `jump`.
fn counting(jump: Str) -> Text {
  "{start} loop; if r0; {jump}; else; r2 = add r2, 1; r4 = add r4, 1; r3 = eq r4, 3; "
    + "if r3; break; end; end; end; output r2"
}

test "a break isn't blamed on an if whose other arm stops" {
  causes = analyze(shader_from(counting("stop"))).causes(:operand(18, 0))
  expect positions(causes) == [17, 10, 6, 5, 4, 3, 2, 1]
  expect causes[each(0, 2)].reason == :inherited(2)
}

test "a break is blamed on an if whose other arm breaks too" {
  causes = analyze(shader_from(counting("break"))).causes(:operand(18, 0))
  expect positions(causes) is [17, 8 | 14, 7, 0]
  expect causes[0].reason == :carried_out(2)
}

test "a flagged wait isn't blamed on a break that's taken together" {
  after_stop = analyze(shader_from("{counting("stop")}; if r2; wait; end"))
  expect positions(after_stop.wait_causes(20)) == [8, 7, 0]

  // No pixel gets out of this arm, so there's no jump to blame at all.
  after_hang = analyze(shader_from("{counting("loop; end")}; if r2; wait; end"))
  expect positions(after_hang.wait_causes(21)) == [20, 18, 11, 6, 5, 4, 3, 2, 1]
}

// ## Random shaders

// A wrong cause only shows if it's nearer than the right ones. So half of these have registers
// that already vary, by a long chain, when they get to a loop that's full of jumps.
fn random_shader(seed: Int) -> Shader {
  match seed % 4 {
    0 => folded(random_trial(seed / 4).shader, seed).shader
    1 => folded(unruly_shader(seed), seed).shader
    else => shader_from(
      "r1 = pixel; {"r1 = add r1, 1;".repeat(8)} r2 = move r1; r3 = move r2; r4 = move r3; "
        + "{leaving_loop(seed)}; if r1; wait; end"
    )
  }
}

// What a chain can explain.
type Subject = value(Place) | wait(at: Int)

fn chain_of(found: Analysis, subject: Subject) -> List<Cause> {
  match subject {
    :value(place) => found.causes(place)
    :wait(at) => found.wait_causes(at)
  }
}

fn all_chains(found: Analysis) -> Map<Subject, List<Cause>> {
  var chains = Map<Subject, List<Cause>>()
  for at in 0..found.shader.instructions.size {
    for subject in places_at(at).map(place => Subject.value(place)) + [Subject.wait(at)] {
      chain = chain_of(found, subject)
      if not chain.is_empty() { chains[subject] = chain }
    }
  }

  chains
}

fn statement_at(statements: [Statement], at: Int) -> Statement? {
  around = try statements.last_where(statement => statement.at <= at)
  if around.at == at { return around }
  statement_at(around.second, at) else statement_at(around.first, at)
}

// The ways out of the arm of an `if` that doesn't have this jump.
fn ways_opposite(tree: [Statement], if_at: Int, jump_at: Int) -> Ways {
  branch = statement_at(tree, if_at) else panic("a split is at an if")
  in_first = statement_at(branch.first, jump_at) is not none
  expect in_first or statement_at(branch.second, jump_at) is not none
  ways_out(if in_first { branch.second } else { branch.first })
}

test "an if is only blamed for a jump if its other arm can leave a pixel behind" {
  var continue_count = 0, break_count = 0
  for seed in 0..2000 {
    shader = random_shader(seed)
    tree = tree_of(shader)
    for subject, chain in all_chains(analyze(shader)) {
      for i in 1..chain.size {
        (jump, due_to) = (chain[i - 1], chain[i])
        if jump.reason is not :some_continue | :some_break or due_to.reason is not :splits {
          continue
        }

        others = ways_opposite(tree, due_to.at, jump.at)
        is_apart =
          others.to_end or others.continues or (jump.reason is :some_break and others.breaks)
        expect (seed, subject, jump, is_apart) == (seed, subject, jump, true)
        if jump.reason is :some_break { break_count += 1 } else { continue_count += 1 }
      }
    }
  }

  expect continue_count > 200 and break_count > 1000
}

// Puts a setting in place of all but one of the instructions that give each pixel its own result.
fn with_one_source(shader: Shader, source: Int) -> Shader {
  var code = copy shader.instructions
  for at, instruction in shader.instructions {
    if at != source and instruction.op is :pixel | :input | :atomic_add {
      code[at] = Instruction { op: :uniform, target: instruction.target }
    }
  }

  Shader.of(code)
}

// This knows nothing of the rules for jumps. It does what an author would, to see who's to blame.
test "what a chain blames is enough by itself to make the value vary, or the wait split" {
  for seed in 0..2000 {
    shader = random_shader(seed)
    var alone = Map<Int, Analysis>()
    for subject, chain in all_chains(analyze(shader)) {
      source = chain[chain.size - 1].at
      found = alone.get_or_insert_by(source, () => analyze(with_one_source(shader, source)))

      // The operands of the other sources have gone with them.
      if subject is :value(:operand(at, _))
          and found.shader.instructions[at] != shader.instructions[at] {
        continue
      }

      expect (seed, subject, chain_of(found, subject).size) == (seed, subject, chain.size)
    }
  }
}
