// Runs one block for a group, and notes where its active pixels really differ.

import ../analysis { Analysis }
import ../dependences { Wait, is_flagged, marks_step, splits_group }
import ../ssa { Ssa, Step, Value }
import ./presence { Pixel, arrive_together }
import ./values { BlockRun, Copies, World, agree, merge_result, read, shared_values_agree }

// `differing` has each value that active pixels disagreed on, when they made it or read it.
// `met_apart` has each merge that they came to by different ways, or at different times.
// `split_waits` has the position of each wait that only part of the group reached.
pub data Machine {
  world: World,
  table: List<Copies>,
  runs: List<BlockRun> = [],
  differing: List<Value> = [],
  met_apart: List<Value> = [],
  split_waits: List<u32> = [],
}

// Whether nothing that has happened so far goes against the marks and the flags.
pub spec fn Machine.bears_out(self, analysis: Analysis) -> Bool {
  marks = analysis.dependences.spread
  shared_values_agree(@table, marks)
    and every run in @runs { shared_values_agree(run.table, marks) }
    and every value in @differing { marks.has(value) }
    and every value in @met_apart { marks.has(value) }
    and every at in @split_waits { is_flagged(marks, analysis.dependences.waits, at) }
}

// Runs a block's merges and steps for the pixels that are active, and adds it to `runs`.
pub fn Machine.run_block(edit self, analysis: Analysis, block: Int, pixels: [Pixel]) {
  proved require 0 <= block < analysis.flow.blocks.size and @bears_out(analysis)
  proved require arrive_together(pixels) or analysis.holds(analysis.facts(block).arrive_apart)
  proved require is_whole(pixels)
    or splits_group(analysis.dependences.spread, analysis.facts(block).absent)
  claim @bears_out(analysis)

  (ssa, flow) = (analysis.ssa, analysis.flow)
  for merge in ssa.merges.row(block) {
    invariant @bears_out(analysis)

    if are_apart(pixels) { @met_apart.push(merge.result) }
    @make(analysis, merge.result, merge_result(merge, ssa, flow, block, @runs, pixels))
  }

  for step in ssa.steps.row(block) {
    invariant @bears_out(analysis)

    if step.op is :wait and not is_whole(pixels) { @split_waits.push(step.at) }
    @run_step(analysis, step, pixels)
  }

  @runs.push(BlockRun { block, table: @table })
}

fn Machine.run_step(edit self, analysis: Analysis, step: Step, pixels: [Pixel]) {
  proved require @bears_out(analysis)
    and marks_step(analysis.dependences.spread, analysis.ssa, step)
  claim @bears_out(analysis)

  a = @operand(analysis, step.operands[0], pixels)
  b = @operand(analysis, step.operands[1], pixels)
  c = @operand(analysis, step.operands[2], pixels)
  copies = @world.perform(step.op, a, b, c)
  if step.op.has_result() { @make(analysis, step.result, copies) }
}

// Returns the active pixels' copies of a value that they read.
pub fn Machine.operand(edit self, analysis: Analysis, value: Value, pixels: [Pixel]) -> Copies {
  proved require @bears_out(analysis)
  claim @bears_out(analysis) and result.size == pixels.size
  claim every i in 0..pixels.size { (result[i] is not none) == (pixels[i].presence is :active) }
  claim agree(result)
    or (analysis.holds(value) and analysis.ssa.origins.get(value) is not some(:literal(_)))

  copies = read(@table, analysis.ssa, value, pixels)
  if differ(copies) { @differing.push(value) }
  copies
}

fn Machine.make(edit self, analysis: Analysis, value: Value, take copies: Copies) {
  proved require @bears_out(analysis) and (agree(copies) or analysis.holds(value))
  claim @bears_out(analysis)

  if differ(copies) { @differing.push(value) }
  @table[value] = copies
}

fn differ(copies: [u32?]) -> Bool {
  claim result == not agree(copies)

  first = copies.first_where(bits => bits is not none) else return false
  copies.any(bits => bits is not none and bits != first)
}

fn are_apart(pixels: [Pixel]) -> Bool {
  claim result == not arrive_together(pixels)

  first = pixels.first_where(pixel => pixel.presence is :active) else return false
  pixels.any(pixel => pixel.presence is :active and pixel.last_run != first.last_run)
}

fn is_whole(pixels: [Pixel]) -> Bool { pixels.all(pixel => pixel.presence is :active) }
