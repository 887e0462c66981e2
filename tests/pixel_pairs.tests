// Follows two pixels along every path, to find the waits that one can reach without the other.
//
// It knows nothing of the rules for flags. The two take a shared `if` the same way, and are free to
// take a varying one any way. Two are enough, since a split wait has a pixel that's there and one
// that isn't.

import ../pass/analysis { Analysis, analyze }
import ../processor/shader { Instruction, Shader }
import ./random_shaders { random_trial }
import ./tree { Statement, tree_of }
import ./unruly_shaders { unruly_shader }

// A pixel that's `parked` has no part in the arm or the loop that's running.
type Pixel = active | parked | skipping | left_loop | stopped
type Pair = (Pixel, Pixel)

// `outcomes` remembers how a pair can come out of the statement at a position.
type Explorer {
  analysis: Analysis,
  outcomes: Map<(Int, Pair), List<Pair>> = Map(),
  split_waits: Set<Int> = Set(),
}

fn Explorer.run(edit self, statements: [Statement], entering: Pair) -> List<Pair> {
  var pairs: List<Pair> = [entering]
  for statement in statements {
    pairs = Set.of(pairs.flat_map(pair => @step(statement, pair))).keys()
  }

  pairs
}

fn Explorer.step(edit self, statement: Statement, pair: Pair) -> List<Pair> {
  if not has_active(pair) { return [pair] }
  if @outcomes.get((statement.at, pair)) is some(known) { return known }
  if statement.instruction.op is :wait and pair.0 != pair.1 { @split_waits.add(statement.at) }

  pairs: List<Pair> = match statement.instruction.op {
    :begin_if => @branch(statement, pair)
    :begin_loop => @repeat(statement, pair)
    :skip_round => [moved(pair, :active, :skipping)]
    :leave_loop => [moved(pair, :active, :left_loop)]
    :stop => [moved(pair, :active, :stopped)]
    else => [pair]
  }

  @outcomes[(statement.at, pair)] = pairs
  pairs
}

fn Explorer.branch(edit self, statement: Statement, pair: Pair) -> List<Pair> {
  var pairs = @run(statement.first, pair) + @run(statement.second, pair)
  if pair.0 == pair.1 and @analysis.sharing(:operand(statement.at, 0)) == :varying {
    seconds = @run(statement.second, (:parked, :active))
    for (first, _) in @run(statement.first, (:active, :parked)) {
      for (_, second) in seconds { pairs.push((first, second)) }
    }
  }

  pairs
}

fn Explorer.repeat(edit self, statement: Statement, entry: Pair) -> List<Pair> {
  var pending: List<Pair> = [(entered(entry.0), entered(entry.1))]
  var seen = Set<Pair>(), pairs = List<Pair>()
  while pending.pop() is some(pair) {
    if not seen.add(pair) { continue }
    if not has_active(pair) {
      pairs.push((came_out(entry.0, pair.0), came_out(entry.1, pair.1)))
    }

    for at_next in @run(statement.first, pair) {
      pending += @run(statement.second, moved(at_next, :skipping, :active))
    }
  }

  pairs
}

fn has_active(pair: Pair) -> Bool { pair.0 is :active or pair.1 is :active }

fn moved(pair: Pair, from: Pixel, to: Pixel) -> Pair {
  (if pair.0 == from { to } else { pair.0 }, if pair.1 == from { to } else { pair.1 })
}

fn entered(pixel: Pixel) -> Pixel {
  if pixel is :active { :active } else { :parked }
}

fn came_out(before: Pixel, inside: Pixel) -> Pixel {
  match inside {
    :parked => before
    :left_loop => :active
    else => inside
  }
}

fn with_waits_everywhere(shader: Shader) -> Shader {
  wait = Instruction { op: :wait }
  Shader.of(shader.instructions.flat_map(other => copy [wait, other][..]) + [wait])
}

test "a wait is flagged just if some path takes one pixel there without another" {
  var flag_count = 0
  for seed in 0..3000 {
    shader = with_waits_everywhere(
      if seed % 4 == 0 { random_trial(seed).shader } else { unruly_shader(seed) }
    )
    var explorer = Explorer { analysis: analyze(shader) }
    _ = explorer.run(tree_of(shader), (:active, :active))

    flagged = explorer.analysis.split_waits().map(at => Int(at))
    expect (seed, flagged) == (seed, explorer.split_waits.keys().sorted())
    flag_count += flagged.size
  }

  expect flag_count > 10_000
}
