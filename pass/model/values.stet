// The values that a group holds, and what a block's merges and steps do to them.

import ../flow { Flow }
import ../spread { Spread }
import ../ssa { Merge, Origin, Ssa, Value }
import ../../processor/arithmetic { calculate, read_buffer }
import ../../processor/shader { Op }
import ./presence { Pixel, arrive_together }

// Each pixel's copy of one value. A pixel that sat out when the value was last made has none.
pub type Copies = List<u32?>

pub spec fn agree(copies: [u32?]) -> Bool {
  every one in copies {
    every other in copies { one is none or other is none or one == other }
  }
}

// `table` has the copies of each value.
pub spec fn shared_values_agree(table: [Copies], marks: Spread) -> Bool {
  every value, copies in table {
    value > u32.max_value() or marks.has(u32(value)) or agree(copies)
  }
}

// A run of a block, and the values that the group had at its end.
pub data BlockRun { block: Int, table: List<Copies> }

// What lies outside the pixels' registers.
pub data World {
  inputs: List<List<u32>>,
  uniforms: List<u32>,
  outputs: List<List<u32>>,
  memory: Map<u32, u32> = Map(),
}

// Returns the active pixels' copies of a value.
pub fn read(table: [Copies], ssa: Ssa, value: Value, pixels: [Pixel]) -> Copies {
  claim value < table.size and result.size == pixels.size
  claim every i in 0..pixels.size { (result[i] is not none) == (pixels[i].presence is :active) }
  claim if ssa.origins.get(value) is some(:literal(_)) or agree(table[value]) { agree(result) }

  held = table[value]
  List.filled_by(pixels.size, i => {
    if pixels[i].presence is :active { some(bits_of(held, i, ssa.origins[value])) } else { none }
  })
}

fn bits_of(held: [u32?], pixel: Int, origin: Origin) -> u32 {
  if origin is :literal(bits) { return bits }
  held[pixel] else panic("Ssa has a pixel read only the values that it helped to make")
}

// Gives each active pixel the input that it had when it left the block that it comes from.
pub fn merge_result(
  merge: Merge,
  ssa: Ssa,
  flow: Flow,
  block: Int,
  runs: [BlockRun],
  pixels: [Pixel],
) -> Copies {
  proved require 0 <= block < flow.blocks.size and ssa.is_sound_merge(merge)
  claim every marks: Spread {
    if arrive_together(pixels)
        and every run in runs { shared_values_agree(run.table, marks) }
        and every input in ssa.spec_inputs(merge) { not marks.has(input) } {
      agree(result)
    }
  }

  (inputs, ways_in) = (ssa.inputs(merge), flow.predecessors(block))
  List.filled_by(pixels.size, i => {
    if pixels[i].presence is not :active { return none }
    run = runs[pixels[i].last_run]
    input = inputs[ways_in.find(u32(run.block)) else panic("Flow has every way that a pixel goes")]
    some(bits_of(run.table[input], i, ssa.origins[input]))
  })
}

// Carries out a step for the pixels that have a copy of its operands, and returns its result.
pub fn World.perform(edit self, op: Op, a: Copies, b: Copies, c: Copies) -> Copies {
  claim if op.kind is :vote | :effect | :control { agree(result) }
  claim if op.kind is :calculation | :memory_read and agree(a) and agree(b) and agree(c) {
    agree(result)
  }

  match op.kind {
    :calculation =>
      List.filled_by(a.size, i => calculate(op, try a[i], try b[i], try c[i], @uniforms))
    :memory_read => a.map(address => @memory.get(try address) else 0)
    :vote => {
      outcome = vote(op, a.filter_map(bits => bits))
      a.map(bits => if bits is none { none } else { outcome })
    }
    :per_pixel => List.filled_by(a.size, i => {
      index = try a[i]
      if op is :pixel { u32(i) } else { read_buffer(@inputs[i], index) }
    })
    :atomic_edit => @add_in_turn(a, b)
    :effect | :control => {
      @apply_effect(op, a, b)
      []
    }
  }
}

fn vote(op: Op, ballots: [u32]) -> u32 {
  match op {
    :vote_first => ballots[0]
    :vote_any => u32(ballots.any(ballot => ballot != 0))
    else => u32(not ballots.has(0))
  }
}

fn World.add_in_turn(edit self, addresses: Copies, amounts: Copies) -> Copies {
  var found = Copies.filled(addresses.size, none)
  for i in 0..addresses.size {
    (some(address), some(amount)) = (addresses[i], amounts[i]) else continue
    edit cell = @memory.get_or_insert(address, 0)
    found[i] = replace(edit cell, cell +% amount)
  }

  found
}

fn World.apply_effect(edit self, op: Op, a: Copies, b: Copies) {
  for i in 0..a.size {
    (some(first), some(second)) = (a[i], b[i]) else continue
    if op is :output { @outputs[i].push(first) }
    if op is :store { @memory[first] = second }
  }
}
