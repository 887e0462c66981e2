// Look-ups in a shader that's over its budget.

import ../lockstep { SharedBudget, analyze, lower }
import ../pass/lower as lowering { fit }
import ./helpers { cost, drawn, fits_freely, outputs }
import ./random_shaders { random_trial }
import ./shader_text { numbered, shader_from }
import ./table_shaders {
  adds, adds_of, linked_list, over_lights, random_table, reads, stepped_table, strided_table,
}

test "a loop over lights reads each light's settings where they're needed" {
  code = over_lights("r4 = mul r2, 24; {reads} {adds}")
  expect cost(code, 4) == (1, [])
  expect drawn(code, each(4, 26, 0, 1, 2), [[1], [9]]) == [[1177], [1185]]

  found = analyze(shader_from(code))
  expect lower(found, 26) == lower(found)
}

test "entries at a vote's index are read again for each use" {
  code = "r0 = input 0; r4 = first r0; {reads} {adds} {adds} output r0"
  expect cost(code, 4) == (1, [])
  expect drawn(code, each(4, 0, 1, 2), [[10], [20]]) == [[1090], [1100]]
}

test "entries at a loaded index are read inside a branch" {
  code = "store 0, 5; r4 = load 0; {reads} r0 = input 0; if r0; {adds} end; output r0"
  expect cost(code, 4) == (1, [])
  expect drawn(code, each(4, 0, 1, 2), [[0], [9]]) == [[0], [429]]
}

test "a look-up at a varying index is left as it is" {
  code = "r0 = input 0; r1 = uniform r0; r2 = load r0; output r1; output r2"
  found = analyze(shader_from(code))
  expect lower(found, 0) == lower(found) and cost(code, 0) == (2, [])
  expect drawn(code, 0, [[1], [9]]) == [[1, 0], [9, 0]]
}

test "an entry is that of the round it was read in, even once the counter has been stepped" {
  count = "r2 = add r2, 1; r3 = eq r2, 3;"
  expect fits_freely(
    "r0 = input 0; loop; r4 = mul r2, 24; {reads} {count} {adds} if r3; break; end; end; output r0",
    4,
  )
}

test "each pixel that leaves an uneven loop takes the entries of its own round" {
  leave = "r2 = add r2, 1; r3 = lt r0, r2; if r3; break; end;"
  expect fits_freely("r0 = input 0; loop; r4 = mul r2, 9; {reads} {leave} end; {adds} output r0", 3)
}

test "an index can come from another look-up, and from a vote and a counter together" {
  expect fits_freely(over_lights("r4 = uniform r2; r4 = mul r4, 24; {reads} {adds}"), 2)

  row = "r4 = mul r2, 24; r4 = add r4, r5;"
  expect fits_freely("r5 = input 0; r5 = first r5; {over_lights("{row} {reads} {adds}")}", 3)
}

test "what's calculated from entries is made again too" {
  scale = numbered(24, n => "r5 = uniform 7; r{n + 10} = mul r{n + 10}, r5")
  expect fits_freely(over_lights("r4 = mul r2, 24; {reads} {scale} if r0; {adds} end;"), 3)
}

test "a sum is held, and not the many votes that it comes from" {
  line = each("r5 = add r5, r6", "r6 = uniform r6; r5 = add r5, r6")
  sum = numbered(24, n => "r6 = add r0, {n}; r6 = first r6; {line}")
  expect fits_freely("r0 = input 0; {sum} r4 = and r5, 63; {reads} if r0; {adds} end; output r0", 3)
}

test "an index can be a merge, but an entry that's merged with another value is held" {
  choice = "r0 = input 0; r5 = any r0; if r5; r4 = move 30; end;"
  expect fits_freely("{choice} {reads} {adds} output r0", 2)

  merged = "r0 = input 0; r4 = first r0; if r4; {reads} end; {adds} output r0"
  expect not cost(merged, 4).1.is_empty()
  expect drawn(merged, 4, [[1], [9]]) == [[325], [333]]
}

// ## Tables of any size

test "a table whose entries are each used four times takes one private register" {
  (code, budget) = (strided_table(24, 4), each(3..30))
  expect cost(code, budget) == (1, [])
  expect drawn(code, budget, [[1], [9]]) == [[4897], [4905]]
}

test "a table whose index is stepped takes one private register" {
  (code, budget) = (stepped_table(24), each(3..30))
  expect cost(code, budget) == (1, [])
  expect drawn(code, budget, [[1], [9]]) == [[1131], [1139]]
}

test "a linked list takes one private register" {
  (code, budget) = (linked_list(24), each(1..30))
  expect cost(code, budget) == (1, [])
  expect drawn(code, budget, [[1], [9]]) == [[121], [129]]
}

// The budgets, from `least` up, at which a shader displaces something or takes a second register.
fn costly_budgets(code: Str, least: SharedBudget) -> List<SharedBudget> {
  found = analyze(shader_from(code))
  budgets: List<SharedBudget> = [1, 2, 3, 4, 5, 16]
  budgets.filter(budget => {
    if budget < least { return false }
    fitted = fit(found, budget)
    fitted.shader.registers().private != 1 or not fitted.displaced.is_empty()
  })
}

test "a stepped table, a linked list and a strided table take one private register, up to size 64" {
  set_time_limit(120s)
  for count in 1..=64 {
    expect (count, costly_budgets(stepped_table(count), 3)) == (count, [])
    expect (count, costly_budgets(linked_list(count), 1)) == (count, [])
    for uses in 1..=8 {
      expect (count, uses, costly_budgets(strided_table(count, uses), 3)) == (count, uses, [])
    }
  }
}

test "once a budget displaces nothing, no larger one takes more private registers" {
  set_time_limit(120s)
  for seed in 0..1000 {
    found = analyze(
      if seed % 4 != 0 { shader_from(random_table(seed)) } else { random_trial(seed, true).shader }
    )
    var most = Int.max_value()
    for budget in 0..10 {
      fitted = fit(found, budget)
      private = fitted.shader.registers().private
      expect (seed, budget, private) == (seed, budget, min(private, most))
      if fitted.displaced.is_empty() { most = private }
    }
  }
}

// ## Loads

const loads = numbered(24, n => "r{n + 10} = load {n}")
const tripled = numbered(24, n => "r{n + 10} = mul r{n + 10}, 3")

// Each pixel puts its input in the word that has its number.
const fill = "r1 = pixel; r0 = input 0; store r1, r0; wait;"

// One number for each pixel, as its input or its output.
fn from(first: Int, count: Size) -> List<List<u32>> { List.filled_by(count, n => [u32(first + n)]) }

test "words of memory are summed one at a time" {
  code = "{fill} {loads} {adds} output r0"
  expect cost(code, 1) == (2, [])
  expect drawn(code, each(1, 0), from(1, 24)) == from(301, 24)
}

test "words are read again in each round of a loop that writes them first" {
  sum = numbered(8, n => "r{n + 10} = load {n}") + adds_of(8)
  code = "r1 = pixel; r0 = input 0; loop; store r1, r0; wait; {sum} "
    + "wait; r2 = add r2, 1; r3 = eq r2, 2; if r3; break; end; end; output r0"
  expect cost(code, 4) == (2, [])
  expect drawn(code, each(4, 0, 1, 2), from(1, 8)) == from(361, 8)
}

fn twice(body: Str) -> Text {
  "loop; {body} r2 = add r2, 1; r3 = eq r2, 2; if r3; break; end; end;"
}

test "words are read again in a branch, in a loop, past a wait and for a store" {
  uses = each("if r0; {adds} end; {adds}", twice(adds), "wait; {adds}", "{adds} store r10, r11;")
  expect fits_freely("{fill} {loads} {uses} output r0; store r1, 0", 3)
}

test "a word isn't read again once the group may have written it" {
  write = each("store r1, 7;", "store 0, 7;", "r6 = atomic_add 0, 7;")
  uses = each(
    "{write} {adds}",
    "{adds} {write} {adds}",
    "{tripled} {write} {adds}",
    "if r0; {write} end; {adds}",
    "if r0; {write} else; {adds} end;",
    "if r0; {write} stop; end; {adds}",
    "loop; if r0; {write} break; end; {adds} break; end;",
    twice("{adds} {write}"),
    twice("loop; {adds} break; end; {write}"),
  )
  code = "{fill} {loads} {uses} output r0"
  expect drawn(code, each(0, 1, 4), [[3], [0], [9]]) == outputs(shader_from(code), [[3], [0], [9]])
}

test "a word that's read after a write is held, and the others are still read again" {
  expect fits_freely("{fill} r5 = load 0; {loads} {adds} store r1, r0; output r5; output r0", 2)
}

test "a loaded index is held across a write, and its entries are read after it" {
  scale = each("", tripled)
  expect fits_freely("{fill} r4 = load 0; {reads} {scale} store r1, 50; {adds} output r0", 2)
}

test "a sum of words is held across a write, and not the words" {
  sum = numbered(24, n => "r5 = add r5, r{n + 10}")
  expect fits_freely("{fill} {loads} {sum} store r1, 50; output r5", 2)
}

test "words are added up before a write, though the usual order puts that off" {
  code = "r0 = input 0; {loads} {adds} r1 = input 1; store r1, 1; output r0"
  expect cost(code, 24) == (1, [])
  expect cost(code, 4) == (2, [])
}

test "a table in memory is read at a counter's index" {
  words = numbered(24, n => "r3 = add r2, {n}; r{n + 10} = load r3")
  expect fits_freely("{fill} {over_lights("{words} {adds} store r1, r0;")}", 2)
}

// ## After a loop

test "entries that are read inside an even loop are read again after it" {
  entries = each("r4 = mul r2, 24; {reads}", "store r1, r2; {loads}")
  expect fits_freely("{fill} {twice(entries)} {adds} output r0", 3)
}

test "a word that's carried out of a loop is what the last round read" {
  uses = each(
    twice("{loads} r5 = add r2, 4; store r1, r5;"),
    "{twice("store r1, r2; {loads}")} store r1, 7;",
    "loop; {loads} r2 = add r2, 1; r3 = lt r0, r2; if r3; break; end; store r1, r2; end;",
  )
  code = "{fill} {uses} {adds} output r0"
  expect drawn(code, each(0, 1, 4), [[3], [0], [9]]) == outputs(shader_from(code), [[3], [0], [9]])
}

// ## Where README.md says that the rule of thumb stops

fn private_counts(code: Str, budgets: [SharedBudget]) -> List<Size> {
  budgets.map(budget => cost(code, budget).0)
}

test "an entry that's scaled by a counter or a vote is held" {
  scale = numbered(24, n => "r{n + 10} = mul r{n + 10}, r2")
  expect cost(over_lights("r4 = mul r2, 24; {reads} {scale} {adds}"), 4).0 == 23
  expect cost("r0 = input 0; r2 = first r0; r4 = move r2; {reads} {scale} {adds} output r0", 4).0
    == 22
}

test "a store to a different word keeps loads held" {
  expect cost("r0 = input 0; {loads} store 100, 1; {adds} output r0", 4).0 == 21
}

test "a stepped table that's used twice needs a larger budget" {
  expect private_counts(stepped_table(24, uses: 2), [4, 7]) == [5, 1]
}

test "a larger budget can do worse than a smaller one that displaces something" {
  expect private_counts(stepped_table(9, uses: 5), [0, 1, 2, 3]) == [4, 9, 3, 1]
}
