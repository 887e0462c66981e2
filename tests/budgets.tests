// What a budget of shared registers promises, judged through the public calls.

import ../lockstep { Analysis, analyze, displaced, encode, lower, optimize }
import ./helpers { drawing_of, fits_freely, no_budget, outputs, with_visible_waits }
import ./plain_processor { observe }
import ./random_shaders { Trial, random_trial }
import ./shader_text { numbered, shader_from }

fn read_settings(count: Size) -> Text { numbered(count, n => "r{n + 1} = uniform {n}") }

fn add_all(count: Size) -> Text { numbered(count, n => "r0 = add r0, r{n}", first: 1) }

const ones = List.filled(200, u32(1))

test "200 settings are read one at a time" {
  found = analyze(shader_from("{read_settings(200)} r0 = input 0; {add_all(200)} output r0"))
  expect lower(found, 200) == lower(found) and lower(found).registers().shared == 200
  for budget in [16, 1] {
    expect lower(found, budget).registers().private == 1 and displaced(found, budget).is_empty()
  }

  expect lower(found, 0).registers() == lockstep.RegisterCounts { private: 2, shared: 0 }
  expect displaced(found, 0) == List.filled_by(200, at => at)
  expect outputs(lower(found, each(200, 16, 1, 0)), [[1], [9]], ones) == [[201], [209]]
}

test "settings are read again inside a loop, and after it" {
  found = analyze(
    shader_from(
      "{read_settings(40)} r0 = input 0; loop; {add_all(40)} r41 = add r41, 1; r42 = eq r41, 3; "
        + "if r42; break; end; end; {add_all(40)} output r0"
    )
  )
  expect lower(found).registers().shared == 42
  expect lower(found, 4).registers().private == 1 and displaced(found, 4).is_empty()
  expect outputs(lower(found, 4), [[1], [9]], ones) == [[161], [169]]
}

test "one shared register serves any number of settings that are merged with varying values" {
  changes = numbered(40, n => "r{n} = add r{n}, r0", first: 1)
  found = analyze(
    shader_from("{read_settings(40)} r0 = input 0; if r0; {changes} end; {add_all(40)} output r0")
  )
  expect lower(found, 1).registers().private == lower(found).registers().private
  expect displaced(found, 1).is_empty()
  expect outputs(lower(found, each(0, 1)), [[0], [9]], ones) == [[40], [409]]
}

test "values that are calculated from settings are made again, in a branch and in a loop" {
  values = numbered(
    40,
    n => "r{n} = uniform {n}; r50 = uniform 0; r{n} = mul r{n}, r50; r{n} = add r{n}, 5",
    first: 1,
  )
  in_loop = "loop; {add_all(40)} r51 = lt 99, r0; if r51; break; end; end;"
  expect fits_freely("{values} r0 = input 0; if r0; {add_all(40)} end; {in_loop} output r0", 2)
}

test "a calculation that reads its parts twice over is made again in as many steps" {
  values = numbered(
    10,
    n => "r{n} = uniform {n}; {"r50 = shr r{n}, 3; r{n} = add r{n}, r50;".repeat(40)}",
    first: 1,
  )
  expect fits_freely("{values} r0 = input 0; if r0; {add_all(10)} end; {add_all(10)} output r0", 2)
}

test "a long sum of settings is made in two registers, whichever side it grows on" {
  line = each("r150 = add r150, NEXT", "r150 = add NEXT, r150")
  sum = numbered(100, n => line.replace("NEXT", "r{n}"), first: 1)
  uses = "r0 = input 0; if r0; {add_all(10)} r0 = add r0, r150; end; output r0"
  expect fits_freely(
    "{read_settings(100)} {sum} {numbered(10, n => "r{n} = mul r{n}, 3", first: 1)} {uses}",
    2,
  )
}

test "a calculation is held if there's no room to make it where it's read" {
  product = "r50 = uniform 50; r51 = uniform 51; r50 = mul r50, r51;"
  uses = "r52 = load 0; r0 = input 0; r53 = load 1; r0 = add r0, r50; store r52, r53;"
  expect fits_freely("{read_settings(40)} {product} {uses} {add_all(40)} output r0", 3)
}

test "settings that are read inside a loop are read again after it" {
  values = "{read_settings(40)} {numbered(20, n => "r{n} = mul r{n}, 3", first: 1)}"
  count = "r50 = add r50, 1; r51 = eq r50, 3; if r51; break; end;"
  expect fits_freely(
    "loop; loop; {values} {count} end; break; end; r0 = input 0; {add_all(40)} output r0",
    2,
  )
}

// Sets r1 to a setting, and each register after it to three times the one before.
fn powers(count: Size) -> Text {
  "r1 = uniform 0; {numbered(count - 1, n => "r{n + 1} = mul r{n}, 3", first: 1)}"
}

test "a long chain that's read from its end isn't made again at every read" {
  adds = numbered(1000, n => "r0 = add r0, r{1000 - n}")
  found = analyze(shader_from("{powers(1000)} r0 = input 0; {adds} output r0"))
  expect found.shader.instructions.size == 2002
  expect lower(found).registers() == lockstep.RegisterCounts { private: 1, shared: 1000 }

  fitted = lower(found, 8)
  expect fitted.instructions.size <= 8008 and fitted.registers().shared <= 8
  expect outputs(fitted, [[1], [9]], [1]) == [[3923520913], [3923520921]]

  // It may take 994, but only some of the links are held, and the rest are made from those.
  expect fitted.registers().private <= 200
}

test "a long chain that's read from its start is made as it's read" {
  expect fits_freely("{powers(1000)} r0 = input 0; {add_all(1000)} output r0", 1)
}

test "a costly value is held, and the many that come from it are made again" {
  base = "r200 = uniform 0; {"r200 = mul r200, 3;".repeat(500)}"
  values = numbered(100, n => "r{n} = add r200, {n}; r{n} = mul r{n}, 5", first: 1)
  uses = numbered(100, n => "if r0; r0 = add r0, r{n}; end", first: 1)
  expect fits_freely("{base} {values} r0 = input 0; {uses} {add_all(100)} output r0", 2)
}

test "a load gives what it gave where the original had it" {
  found = analyze(
    shader_from(
      "store 0, 5; store 1, 6; r1 = load 0; r2 = load 1; r0 = input 0; store 0, r0; store 1, r0; "
        + "output r1; output r2"
    )
  )
  expect lower(found, 2).registers().private == 1 and displaced(found, 2).is_empty()
  expect lower(found, 1).registers().private <= 2
  expect displaced(found, 1) is [2] | [3]
  expect outputs(lower(found, each(0, 1, 2)), [[1], [9]]) == [[5, 6], [5, 6]]
}

test "a vote gives what it gave where the original had it" {
  found = analyze(
    shader_from(
      "r0 = input 0; r1 = first r0; r2 = any r0; r3 = pixel; if r3; output r1; output r2; end"
    )
  )
  expect outputs(lower(found, each(0, 1, 2)), [[7], [0]]) == [[], [7, 1]]
}

fn refusal(code: [u8], budget: lockstep.SharedBudget) -> Text {
  _ = optimize(code, shared_budget: budget) catch problem { return "{problem}" }
  "accepted"
}

test "a budget doesn't change which waits are flagged" {
  source = "r0 = uniform 0; if r0; wait; end; output r0"
  optimized = lockstep.decode(optimize(encode(shader_from(source)), shared_budget: 0))
  expect optimized.registers() == lockstep.RegisterCounts { private: 1, shared: 0 }
  expect displaced(analyze(shader_from(source)), 0) == [0]

  split = encode(shader_from(source.replace("uniform", "input")))
  expect refusal(split, each(0, 1, no_budget)).lines() == [
    "only part of the group may reach the waits at [2]. For the first:",
    "   1  if r0                    splits the group",
    "   0  r0 = input 0             gives each pixel its own result",
  ]
}

test "a loop's counter is displaced, and so is its merge at the start of the loop" {
  found = analyze(
    shader_from(
      "r0 = input 0; loop; r1 = add r1, 1; r2 = lt r0, r1; if r2; break; end; end; output r1"
    )
  )
  expect lower(found, 1) == lower(found) and lower(found, 1).registers().private == 1
  expect lower(found, 0).registers().private == 2 and displaced(found, 0) == [1, 2]
  expect outputs(lower(found, each(0, 1)), [[2], [5]]) == [[3], [6]]
}

test "a merge at a loop's next part is displaced at the position of the next" {
  found = analyze(
    shader_from(
      "loop; r0 = uniform 0; if r0; r1 = move 1; continue; end; r1 = move 2; "
        + "next; output r1; break; end"
    )
  )
  expect lower(found, 1).registers().private == 0 and displaced(found, 1).is_empty()
  expect lower(found, 0).registers().private == 1 and displaced(found, 0) == [1, 7]

  fitted = lower(found, each(1, 0))
  expect outputs(fitted, [[0]], [5]) == [[1]] and outputs(fitted, [[0]], [0]) == [[2]]
}

test "a shared merge that only leads to varying values can cost a private register" {
  found = analyze(
    shader_from(
      "r0 = input 0; r1 = pixel; r2 = first r0; loop; output r1; r0 = sub r0, 1; "
        + "if r0; if r2; r1 = move 7; continue; end; r1 = move 8; else; break; end; end"
    )
  )
  expect lower(found, 2).registers().private == 2 and displaced(found, 2).is_empty()
  expect lower(found, 1).registers().private == 3 and displaced(found, 1) == [2]
  expect outputs(lower(found, each(2, 1)), [[2], [3]]) == [[0, 7], [1, 7, 7]]
}

// The budgets that are worth trying on a shader that usually takes this many shared registers.
fn budgets_for(usual: Size) -> List<lockstep.SharedBudget> {
  Set.of([0, 1, 2, 3, usual / 2, usual - 1, usual])
    .keys()
    .filter_map(budget => lockstep.SharedBudget.of(budget))
}

test "at every budget, a shader draws what it did, even past a split wait" {
  set_time_limit(120s)
  has_tables = each(false, true)
  for seed in 0..2000 {
    trial = random_trial(seed, has_tables)
    found = analyze(trial.shader)
    seen = observe(Trial { ..trial, shader: with_visible_waits(trial.shader) })
    for budget in budgets_for(lower(found).registers().shared) {
      fitted = with_visible_waits(lower(found, budget))
      expect (seed, budget, drawing_of(fitted, trial)) == (seed, budget, seen.drawing)
    }
  }
}

// Returns the first of a budget's limits that a result breaks.
fn broken_limit(found: Analysis, budget: lockstep.SharedBudget) -> Text? {
  (original, usual, fitted) = (found.shader, lower(found), lower(found, budget))
  (private, over) = (fitted.registers().private, usual.registers().shared - budget)
  positions = displaced(found, budget)
  if fitted.registers().shared > budget { return "the budget" }
  if over <= 0 and (fitted != usual or not positions.is_empty()) { return "the usual result" }
  if private > original.registers().private { return "the original's registers" }
  if over > 0 and private > usual.registers().private + over + 1 { return "P + K + 1" }
  if fitted.instructions.size > 4 * max(usual.instructions.size, original.instructions.size) {
    return "the length"
  }

  for at in positions {
    is_meeting = original.instructions[at].op is :begin_loop | :begin_next | :end
    if not is_meeting and found.sharing(:result(at)) != :shared { return "only shared values" }
  }

  none
}

test "at every budget, a shader keeps within the limits" {
  set_time_limit(120s)
  has_tables = each(false, true)
  for seed in 0..2000 {
    found = analyze(random_trial(seed, has_tables).shader)
    for budget in budgets_for(lower(found).registers().shared) {
      expect (seed, budget, broken_limit(found, budget)) == (seed, budget, none)
    }
  }
}

test "a shader isn't refused because displacing would keep too much live" {
  // The sum is put off until after the branches, so both loads would be live across them.
  sum = "r0 = input 0; r1 = load 0; r0 = add r0, r1; r1 = load 1; r0 = add r0, r1;"
  shader = shader_from("{sum} r1 = input 1; store r1, 1; {"if 1; end;".repeat(10)} output r0")
  expect broken_limit(analyze(shader, 30), 0) is none
}

test "a result that displaces nothing may take more than usual, if no other takes fewer" {
  // The original's own order takes two private registers. So does displacing a load.
  found = analyze(
    shader_from(
      "r0 = input 0; r2 = load 0; r0 = add r0, r2; r1 = input 1; r2 = load 1; store r2, r1; output r0"
    )
  )
  expect lower(found).registers() == lockstep.RegisterCounts { private: 1, shared: 2 }
  expect lower(found, 1).registers().private == 2 and displaced(found, 1).is_empty()
}

test "work isn't put off if holding its displaced operands would take more than the original had" {
  sums = numbered(9, n => "r1 = load {n}; r0 = add r0, r1", first: 1)
  found = analyze(shader_from("r0 = input 0; {sums} r1 = input 1; store r1, 1; output r0"))
  expect lower(found).registers() == lockstep.RegisterCounts { private: 1, shared: 9 }
  expect lower(found, each(0, 1, 2, 8)).registers().private <= 2
  expect broken_limit(found, each(0, 1, 2, 8)) is none
}
