// Shaders that read the entries of a table into the registers from r10 on, and add them to r0.

import random
import ./shader_text { numbered }

// Reads 24 entries of the row that r4 points to.
pub const reads = reads_of(24)
pub const adds = adds_of(24)

fn reads_of(count: Size) -> Text {
  numbered(count, n => "r3 = add r4, {n + 1}; r{n + 10} = uniform r3")
}

pub fn adds_of(count: Size) -> Text { numbered(count, n => "r0 = add r0, r{n + 10}") }

// A loop whose counter is r2, and whose number of rounds is setting 0.
pub fn over_lights(body: Str) -> Text {
  "r0 = input 0; r1 = uniform 0; loop; r3 = eq r2, r1; if r3; break; end; {body} "
    + "next; r2 = add r2, 1; end; output r0"
}

// A loop over lights, whose table has a base and a stride that are settings.
pub fn strided_table(count: Size, uses: Size) -> Text {
  row = "r4 = mul r2, r6; r4 = add r4, r5; {reads_of(count)}"
  "r5 = uniform 1; r6 = uniform 24; {over_lights("{row} {adds_of(count).repeat(uses)}")}"
}

pub fn stepped_table(count: Size, uses: Size = 1) -> Text {
  entries = numbered(count, n => "r{n + 10} = uniform r4; r4 = add r4, 1")
  over_lights("{entries} {adds_of(count).repeat(uses)}")
}

pub fn linked_list(count: Size) -> Text {
  links = numbered(count, n => "r{n + 10} = load r4; r4 = move r{n + 10}")
  "store 1, 9; store 9, 1; r0 = input 0; r4 = first r0; {links} {adds_of(count)} output r0"
}

// A loop over a table of any size, with one of several ways to find its rows and its entries.
pub fn random_table(seed: Int) -> Text {
  var rng = random.new(seed)
  rows = ["mul r2, 24", "first r0", "uniform r2", "uniform 3; r4 = mul r4, r2", "load r2"]
  row = "r4 = {rows[rng.below(rows.size)]}; {"r4 = add r4, 1;".repeat(rng.below(16))}"
  ways = ["r3 = add r4, N; E = READ r3", "E = READ r4; r4 = add r4, 1", "E = READ r4; r4 = move E"]
  way = ways[rng.below(ways.size)].replace("READ", if rng.chance(0.5) { "load" } else { "uniform" })
  count = rng.between(1, 30)
  entries = numbered(count, n => way.replace("N", "{n}").replace("E", "r{n + 10}"))
  uses = if rng.chance(0.6) { 1 } else { rng.between(2, 6) }
  over_lights("{row} {entries} {adds_of(count).repeat(uses)}")
}
