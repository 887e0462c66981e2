// A slow, plain processor for shaders that have no shared registers. It records where the active
// pixels really disagreed. It shares only the arithmetic with the package.

import ../processor/arithmetic { calculate }
import ../processor/shader { Operand }
import ./helpers { Drawing, drawing_of }
import ./random_shaders { Trial, random_trial }
import ./tree { Statement, tree_of }

pub data Observed {
  drawing: Drawing,
  differing_results: Set<Int> = Set(),
  differing_operands: Set<(Int, Int)> = Set(),
  split_waits: List<Int> = [],
}

pub fn observe(trial: Trial) -> Observed {
  var processor = Processor {
    trial,
    seen: Observed { drawing: Drawing { outputs: trial.pixels.map(_ => List<u32>()) } },
  }

  _ = processor.run(tree_of(trial.shader), List.filled_by(trial.pixels.size, pixel => pixel))
  processor.seen
}

type Processor { trial: Trial, seen: Observed, registers: Map<(Int, u16), u32> = Map() }

// Which pixels came out of some statements, by each way.
type Leavers { at_end: List<Int>, by_break: List<Int> = [], by_continue: List<Int> = [] }

fn Processor.run(edit self, statements: [Statement], entering: [Int]) -> Leavers {
  var leavers = Leavers { at_end: entering.sorted() }
  for statement in statements {
    active = replace(edit leavers.at_end, []).sorted()
    if active.is_empty() { break }
    for i, operand in statement.instruction.operands {
      if differ(active.map(pixel => @get(operand, pixel))) {
        @seen.differing_operands.add((statement.at, i))
      }
    }

    match statement.instruction.op {
      :leave_loop => leavers.by_break.extend(active)
      :skip_round => leavers.by_continue.extend(active)
      :stop => {}
      :begin_loop => leavers.at_end = @repeat(statement, active)
      :begin_if => {
        takers = active.filter(pixel => @get(statement.instruction.operands[0], pixel) != 0)
        first = @run(statement.first, takers)
        second = @run(statement.second, active.filter(pixel => not takers.has(pixel)))
        leavers.at_end = first.at_end + second.at_end
        leavers.by_break += first.by_break + second.by_break
        leavers.by_continue += first.by_continue + second.by_continue
      }
      else => {
        @execute(statement, active)
        leavers.at_end = active
      }
    }
  }

  leavers
}

fn Processor.repeat(edit self, statement: Statement, entering: [Int]) -> List<Int> {
  var active = copy entering, finished = List<Int>()
  while not active.is_empty() {
    body = @run(statement.first, active)
    next = @run(statement.second, body.at_end + body.by_continue)
    finished += body.by_break + next.by_break
    active = next.at_end
  }

  finished
}

fn Processor.execute(edit self, statement: Statement, active: [Int]) {
  instruction = statement.instruction
  if instruction.op is :wait and active.size < @trial.pixels.size {
    @seen.split_waits.push(statement.at)
  }

  votes = active.map(pixel => @get(instruction.operands[0], pixel))
  var results = List<u32>()
  for pixel in active {
    operands = instruction.operands.map(operand => @get(operand, pixel))
    (a, b) = (operands[0], operands[1])
    stored = @seen.drawing.memory.get(a) else 0
    result = match instruction.op {
      :pixel => u32(pixel)
      :input => @trial.pixels[pixel].get(a) else 0
      :vote_first => votes[0]
      :vote_any => u32(votes.any(vote => vote != 0))
      :vote_all => u32(not votes.has(0))
      :load | :atomic_add => stored
      else => calculate(instruction.op, a, b, operands[2], @trial.uniforms) else 0
    }

    if instruction.op is :output { @seen.drawing.outputs[pixel].push(a) }
    if instruction.op is :store { @seen.drawing.memory[a] = b }
    if instruction.op is :atomic_add { @seen.drawing.memory[a] = stored +% b }
    if instruction.target is :private(number) { @registers[(pixel, number)] = result }
    results.push(result)
  }

  if differ(results) { @seen.differing_results.add(statement.at) }
}

fn Processor.get(self, operand: Operand, pixel: Int) -> u32 {
  match operand {
    :private(number) => @registers.get((pixel, number)) else 0
    :literal(bits) => bits
    :shared(_) => panic("the plain processor has no shared registers")
  }
}

fn differ(values: [u32]) -> Bool { values.any(value => value != values[0]) }

test "the simulator agrees with the plain processor" {
  for seed in 0..500 {
    trial = random_trial(seed)
    seen = observe(trial)
    drawing = drawing_of(trial.shader, trial) catch stuck {
      expect stuck is :split_wait(at) and seen.split_waits.first() == at
      continue
    }

    expect seen.split_waits.is_empty()
    expect drawing == seen.drawing
  }
}
