// A slow, plain version of the analysis. Running shaders shows that nothing is wrongly marked
// shared. This shows the other half: that nothing is marked varying unless the rules call for it.
//
// It walks the tree with a mark for each register, and repeats each loop until nothing changes.

import ../pass/analysis { Place, Sharing, analyze }
import ../processor/shader { Operand }
import ./helpers { places_at }
import ./leaving_shaders { folded }
import ./random_shaders { random_trial }
import ./tree { Statement, tree_of, ways_out }

// A register holds the same value on two paths if `made_at` is the same on both.
data Content { made_at: Text, varies: Bool }
type Registers = List<Content>

// What's known at a point. `registers` is none if no pixel can get there.
data State { registers: Registers?, in_split_arm: Bool = false, has_skipped: Bool = false }

// What has happened so far in one round of a loop.
data Round {
  breaks: List<Registers> = [],
  continues: List<Registers> = [],
  continues_apart: Bool = false,
  is_uneven: Bool = false,
  written: Set<Int> = Set(),
}

data Marks { places: Map<Place, Sharing> = Map() }

fn Marks.walk(edit self, statements: [Statement], edit state: State, edit round: Round) {
  for statement in statements {
    registers = copy (state.registers else return)
    (at, instruction) = (statement.at, statement.instruction)
    operands = instruction.operands[..instruction.op.operand_count].map(
      operand => varies(operand, registers)
    )
    for i, is_varying in operands { @mark(:operand(at, i), is_varying) }

    round_is_split = state.in_split_arm or state.has_skipped
    match instruction.op {
      :begin_if => @branch(statement, operands[0], edit state, edit round)
      :begin_loop => @repeat(statement, edit state, edit round)
      :leave_loop => {
        round.breaks.push(registers)
        round.is_uneven = round.is_uneven or round_is_split
      }
      :skip_round => {
        round.continues.push(registers)
        round.continues_apart = round.continues_apart or round_is_split
      }
      else => {}
    }

    if instruction.op is :leave_loop | :skip_round | :stop { state.registers = none }
    if instruction.target is :private(number) and edit state.registers is some(contents) {
      is_varying = instruction.op is :pixel | :input | :atomic_add
        or (instruction.op is not :vote_first | :vote_any | :vote_all and operands.has(true))
      @mark(:result(at), is_varying)
      contents[number] = Content { made_at: "{at}", varies: is_varying }
      round.written.add(number)
    }
  }
}

fn Marks.mark(edit self, place: Place, is_varying: Bool) {
  @places[place] = if is_varying { :varying } else { :shared }
}

fn varies(operand: Operand, registers: Registers) -> Bool {
  operand is :private(number) and registers[number].varies
}

fn Marks.branch(
  edit self,
  statement: Statement,
  splits: Bool,
  edit state: State,
  edit round: Round,
) {
  // An arm is as good as after the `end` if every path leaves the other by a `break` or a `stop`.
  // Only one arm can be, so if both leave, it's one that has a `break`.
  (first_ways, second_ways) = (ways_out(statement.first), ways_out(statement.second))
  first_is_after = second_ways.all_leave() and (not first_ways.all_leave() or first_ways.breaks)
  second_is_after = first_ways.all_leave() and not first_is_after
  var first = State { ..state, in_split_arm: state.in_split_arm or (splits and not first_is_after) }
  var second = State {
    ..state,
    in_split_arm: state.in_split_arm or (splits and not second_is_after),
  }

  first_skips = @walk_arm(statement.first, edit first, edit round)
  second_skips = @walk_arm(statement.second, edit second, edit round)
  state.registers = meet(paths_of(first) + paths_of(second), splits, "after {statement.at}")
  state.has_skipped = ends_without_some(first, splits and second_skips)
    or ends_without_some(second, splits and first_skips)
}

// Returns whether a pixel can leave the arm by a `continue`.
fn Marks.walk_arm(
  edit self,
  statements: [Statement],
  edit state: State,
  edit round: Round,
) -> Bool {
  count = round.continues.size
  @walk(statements, edit state, edit round)
  round.continues.size > count
}

fn ends_without_some(arm: State, others_skip: Bool) -> Bool {
  arm.registers is not none and (arm.has_skipped or others_skip)
}

fn Marks.repeat(edit self, statement: Statement, edit state: State, edit outer: Round) {
  var start = State { registers: state.registers }
  loop {
    var here = copy start, round = Round {}
    @walk(statement.first, edit here, edit round)
    here.registers =
      meet(round.continues + paths_of(here), round.continues_apart, "next {statement.at}")
    here.has_skipped = false
    @walk(statement.second, edit here, edit round)

    var again = copy start
    if here.registers is some(last) and edit again.registers is some(contents) {
      for n in round.written {
        contents[n] = Content {
          made_at: "start {statement.at}",
          varies: contents[n].varies or last[n].varies,
        }
      }
    }

    if again != start {
      start = again
      continue
    }

    state.registers = meet(round.breaks, false, "after {statement.at}")
    if edit state.registers is some(contents) {
      for n in round.written {
        contents[n] = Content {
          made_at: "after {statement.at}",
          varies: contents[n].varies or round.is_uneven,
        }
      }
    }

    outer.written.add_all(round.written)
    return
  }
}

fn paths_of(state: State) -> List<Registers> {
  if state.registers is some(registers) { [registers] } else { [] }
}

fn meet(paths: [Registers], arrive_apart: Bool, made_at: Str) -> Registers? {
  first = try paths.first()
  List.filled_by(first.size, n => if paths.all(path => path[n] == first[n]) {
    first[n]
  } else {
    Content { made_at, varies: arrive_apart or paths.any(path => path[n].varies) }
  })
}

test "the analysis gives exactly the plain version's marks" {
  is_folded = each(false, true)
  var shared_count = 0, varying_count = 0
  for seed in 0..1000 {
    shader = if is_folded {
      folded(random_trial(seed).shader, seed).shader
    } else {
      random_trial(seed).shader
    }

    var marks = Marks {}, round = Round {}
    var state = State {
      registers: List.filled(shader.registers().private, Content {
        made_at: "entry",
        varies: false,
      }),
    }

    marks.walk(tree_of(shader), edit state, edit round)

    analysis = analyze(shader)
    for at in 0..shader.instructions.size {
      for place in places_at(at) {
        expect (seed, place, analysis.sharing(place)) == (seed, place, marks.places.get(place))
      }
    }

    shared_count += marks.places.count((_, sharing) => sharing is :shared)
    varying_count += marks.places.count((_, sharing) => sharing is :varying)
  }

  // The random shaders have plenty of both kinds.
  expect shared_count > 10_000 and varying_count > 10_000
}
