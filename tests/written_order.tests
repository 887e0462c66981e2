// Shaders whose own order suits a tight budget better than the one that puts calculations off.

import ./helpers { cost, drawn, no_budget }
import ./shader_text { numbered }
import ./table_shaders { adds_of }

test "loads that are each beside their use stay there" {
  sum = numbered(24, n => "r{n + 10} = load {n}; r0 = add r0, r{n + 10}")
  code = "store 0, 5; store 23, 7; r0 = input 0; {sum} r1 = input 1; store r1, 1; output r0"
  expect cost(code, 4) == (2, [])
  expect cost(code, 0).0 == 2 and cost(code, no_budget) == (1, [])
  expect drawn(code, each(0, 4, no_budget), [[1, 0], [9, 23]]) == [[13], [21]]
}

test "votes are added up as they're taken" {
  sum = numbered(24, n => "r{n + 10} = first r1; r1 = add r1, 1; r0 = add r0, r{n + 10}")
  code = "r0 = input 0; r1 = input 1; {sum} output r1; output r0"
  expect cost(code, 4) == (2, [])
  expect drawn(code, 4, [[1, 2], [9, 0]]) == [[26, 325], [24, 333]]
}

test "words are read again for a sum that's written before a store" {
  loads = numbered(16, n => "r{n + 10} = load {n}")
  code = "{loads} r0 = input 0; {adds_of(16)} r1 = pixel; r2 = input 1; store r1, r2; output r0"
  (private, positions) = cost(code, 4)
  expect private <= 3 and positions.is_empty()
  expect drawn(code, 4, [[1, 2], [9, 0]]) == [[1], [9]]
}
