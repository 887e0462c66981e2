// A model of the processor that runs a shader's blocks and values, with a proof that no run goes
// against the analysis. Nothing in the package calls it.
//
// It has no idea of what's marked. It does take for granted that Flow and Ssa describe the shader,
// and panics where it finds that they can't. Its tests show that it draws what the shader does.

import ../analysis { Analysis }
import ../dependences { Jumps, keeps_jumps, marks_next, marks_round }
import ../flow { Construct }
import ./block { Machine }
import ./presence {
  Pixel, are_accounted_for, arrive_together, is_accounted_for, is_allowed_by, moved,
}
import ./values { Copies, World }

// A shader may never end, so the run is cut off after `max_blocks`, which can be any number.
pub fn run(
  analysis: Analysis,
  take inputs: List<List<u32>>,
  uniforms: [u32],
  max_blocks: Size,
) -> Machine {
  // Active pixels only ever disagree on a value that's marked varying.
  claim every value in result.differing { analysis.holds(value) }

  // A value that they carry out of a loop at different times varies, even if they agree on it.
  claim every value in result.met_apart { analysis.holds(value) }

  // A wait that only part of the group reaches is flagged.
  claim every at in result.split_waits { analysis.split_waits().has(at) }

  var group = Group {
    pixels: inputs.map(_ => Pixel { presence: :active, last_run: -1 }),
    machine: Machine {
      table: analysis.ssa.origins.map(_ => Copies.filled(inputs.size, none)),
      world: World { outputs: inputs.map(_ => List<u32>()), inputs, uniforms },
    },
    max_blocks,
  }

  group.run_part(analysis, 0, analysis.flow.blocks.size - 1) catch CutOff(_) {}
  group.machine
}

data CutOff {}
type Group { pixels: List<Pixel>, machine: Machine, max_blocks: Size }

// Whether the marks account for where the pixels are in a block.
spec fn fits(pixels: [Pixel], analysis: Analysis, block: Int) -> Bool {
  are_accounted_for(pixels, analysis.dependences.spread, analysis.facts(block))
}

// The same at a block's start, where pixels may also have come by different ways.
spec fn fits_start(pixels: [Pixel], analysis: Analysis, block: Int) -> Bool {
  fits(pixels, analysis, block)
    and (arrive_together(pixels) or analysis.holds(analysis.facts(block).arrive_apart))
}

// Whether only the pixels that were active have moved, and only by these jumps.
spec fn only_active_moved(before: [Pixel], after: [Pixel], jumps: Jumps) -> Bool {
  after.size == before.size and every i in 0..before.size {
    if before[i].presence is :active {
      is_allowed_by(jumps, after[i].presence)
    } else {
      after[i] == before[i]
    }
  }
}

// The same, for getting past a jump, an `if` or a `loop`, from one block of a part to a later one.
spec fn moved_on(before: [Pixel], after: [Pixel], analysis: Analysis, from: Int, to: Int) -> Bool {
  only_active_moved(before, after, analysis.facts(to).jumps)
    and keeps_jumps(analysis.facts(from).jumps, analysis.facts(to).jumps)
}

spec fn can_be_in(pixels: [Pixel], analysis: Analysis, block: Int) -> Bool {
  analysis.flow.is_reached.get(block) == true
    or every pixel in pixels { pixel.presence is not :active }
}

// Runs the whole shader, an arm of an `if` or a part of a `loop`, up to the exit of its last block.
fn Group.run_part(edit self, analysis: Analysis, first: Int, last: Int) fails CutOff {
  proved require @machine.bears_out(analysis) and fits_start(@pixels, analysis, first)
  claim @machine.bears_out(analysis)
  claim if succeeds {
    0 <= last < analysis.flow.blocks.size
      and fits(@pixels, analysis, last)
      and arrive_together(@pixels)
      and can_be_in(@pixels, analysis, last)
      and only_active_moved(old @pixels, @pixels, analysis.facts(last).jumps)
  }

  var block = first
  loop {
    // This is the heart of the proof: whenever pixels are apart, a marked fact says why.
    invariant @machine.bears_out(analysis) and fits_start(@pixels, analysis, block)
    invariant only_active_moved(old @pixels, @pixels, analysis.facts(block).jumps)

    exit = analysis.flow.blocks[block].exit
    @run_block(analysis, block)
    if block == last { return }

    // allow(may-not-terminate): Parts nest only as deeply as the shader does.
    block = match exit {
      :begin_if => @branch(analysis, block)
      :begin_loop => @repeat(analysis, block)
      else => @jump(analysis, block)
    }
  }
}

fn Group.run_block(edit self, analysis: Analysis, block: Int) fails CutOff {
  proved require 0 <= block < analysis.flow.blocks.size
  proved require @machine.bears_out(analysis) and fits_start(@pixels, analysis, block)
  claim @machine.bears_out(analysis)
  claim fits(@pixels, analysis, block) and only_active_moved(old @pixels, @pixels, Jumps {})
  claim if succeeds {
    arrive_together(@pixels) and can_be_in(@pixels, analysis, block)
  }

  if not @pixels.any(pixel => pixel.presence is :active) { return }
  if not analysis.flow.is_reached[block] { panic("Flow knows which blocks can be reached") }
  if @machine.runs.size >= @max_blocks { fail CutOff {} }
  last_run = @machine.runs.size
  @machine.run_block(analysis, block, @pixels)
  @pixels = @pixels.map(pixel => if pixel.presence is :active {
    Pixel { ..pixel, last_run }
  } else {
    pixel
  })
}

// This and the next two carry out a block's exit, and return the block to go on with.
fn Group.jump(edit self, analysis: Analysis, block: Int) -> Int {
  proved require 0 <= block < analysis.flow.blocks.size
  proved require fits(@pixels, analysis, block) and arrive_together(@pixels)
  proved require can_be_in(@pixels, analysis, block)
  claim identical(@machine, old @machine)
  claim fits_start(@pixels, analysis, result)
    and moved_on(old @pixels, @pixels, analysis, block, result)

  @pixels = match analysis.flow.blocks[block].exit {
    :leave_loop => moved(@pixels, :active, :left_loop)
    :skip_round => moved(@pixels, :active, :skipping)
    :stop => moved(@pixels, :active, :stopped)
    else => panic("Flow nests properly")
  }

  block + 1
}

fn Group.branch(edit self, analysis: Analysis, block: Int) -> Int fails CutOff {
  proved require 0 <= block < analysis.flow.blocks.size
    and analysis.flow.blocks[block].exit is :begin_if
  proved require @machine.bears_out(analysis)
  proved require fits(@pixels, analysis, block) and arrive_together(@pixels)
  claim @machine.bears_out(analysis)
  claim if succeeds {
    fits_start(@pixels, analysis, result)
      and moved_on(old @pixels, @pixels, analysis, block, result)
  }

  Construct { middle, closing, .. } = analysis.flow.construct_at(block)
  takes = @takers(analysis, block)
  entry = @pixels

  @pixels = for_arm(entry, takes, true)
  @run_part(analysis, block + 1, middle)
  first = replace(edit @pixels, for_arm(entry, takes, false))
  @run_part(analysis, middle + 1, closing)
  second = copy @pixels
  @pixels = List.filled_by(entry.size, i => if takes[i] { first[i] } else { second[i] })

  // Active pixels come from different blocks only if they took different arms.
  prove arrive_together(@pixels) or analysis.holds(analysis.facts(block + 1).splits)

  // Two pixels were accounted for together in one arm, unless each took its own.
  spec (marks, after) = (analysis.dependences.spread, analysis.facts(closing + 1))
  prove every i in 0..entry.size {
    every j in 0..entry.size {
      if takes[i] and takes[j] { is_accounted_for(first[i], first[j], marks, after) }
    }
  }

  prove every i in 0..entry.size {
    every j in 0..entry.size {
      if not takes[i] and not takes[j] { is_accounted_for(second[i], second[j], marks, after) }
    }
  }

  prove every i in 0..entry.size {
    every j in 0..entry.size {
      if takes[i] and not takes[j] { is_accounted_for(first[i], second[j], marks, after) }
    }
  }

  prove every i in 0..entry.size {
    every j in 0..entry.size {
      if takes[i] and not takes[j] { is_accounted_for(second[j], first[i], marks, after) }
    }
  }

  prove fits(@pixels, analysis, closing + 1)
  closing + 1
}

// Says which pixels take the first arm of a block's `if`. A block that none can reach has no steps.
fn Group.takers(edit self, analysis: Analysis, block: Int) -> List<Bool> {
  proved require 0 <= block < analysis.flow.blocks.size
  proved require analysis.flow.blocks[block].exit is :begin_if and @machine.bears_out(analysis)
  claim @machine.bears_out(analysis) and @pixels == old @pixels and result.size == @pixels.size
  claim every i in 0..result.size {
    if result[i] {
      @pixels[i].presence is :active and every j in 0..result.size {
        result[j]
          or @pixels[j].presence is not :active
          or analysis.holds(analysis.facts(block + 1).splits)
      }
    }
  }

  step = analysis.ssa.steps.row(block).last() else return List.filled(@pixels.size, false)
  @machine.operand(analysis, step.operands[0], @pixels)
    .map(bits => bits is some(word) and word != 0)
}

// Parks the active pixels that don't take this arm.
fn for_arm(pixels: [Pixel], takes: [Bool], arm: Bool) -> List<Pixel> {
  List.filled_by(pixels.size, i => {
    if pixels[i].presence is :active and takes[i] != arm {
      Pixel { ..pixels[i], presence: :in_other_arm }
    } else {
      pixels[i]
    }
  })
}

fn Group.repeat(edit self, analysis: Analysis, block: Int) -> Int fails CutOff {
  proved require 0 <= block < analysis.flow.blocks.size
    and analysis.flow.blocks[block].exit is :begin_loop
  proved require @machine.bears_out(analysis)
  proved require fits(@pixels, analysis, block) and arrive_together(@pixels)
  claim @machine.bears_out(analysis)
  claim if succeeds {
    fits_start(@pixels, analysis, result)
      and moved_on(old @pixels, @pixels, analysis, block, result)
  }

  Construct { middle, closing, .. } = analysis.flow.construct_at(block)
  spec (marks, start) = (analysis.dependences.spread, analysis.facts(block + 1))
  prove marks_next(
    marks,
    analysis.facts(middle),
    analysis.flow.is_reached[middle],
    analysis.facts(middle + 1),
  )
  prove marks_round(marks, analysis.facts(closing), analysis.flow.is_reached[closing], start)

  entry = @pixels
  @pixels = entry.map(pixel => {
    if pixel.presence is :active | :stopped {
      pixel
    } else {
      Pixel { ..pixel, presence: :outside_loop }
    }
  })

  spec has_stop =
    analysis.facts(middle).jumps.stop is not none or analysis.facts(closing).jumps.stop is not none
  while @pixels.any(pixel => pixel.presence is :active) {
    invariant @machine.bears_out(analysis) and fits(@pixels, analysis, block + 1)
    invariant arrive_together(@pixels) and @pixels.size == entry.size
    invariant every i in 0..entry.size {
      match entry[i].presence {
        :active => @pixels[i].presence is :active | :left_loop
          or (has_stop and @pixels[i].presence is :stopped)
        :stopped => @pixels[i].presence is :stopped
        else => @pixels[i].presence is :outside_loop
      }
    }

    @run_part(analysis, block + 1, middle)
    @pixels = moved(@pixels, :skipping, :active)
    @run_part(analysis, middle + 1, closing)
    if @pixels.any(pixel => pixel.presence is :skipping) { panic("a next part has no continue") }
  }

  left = moved(@pixels, :left_loop, :active)
  @pixels =
    List.filled_by(entry.size, i => if entry[i].presence is :active { left[i] } else { entry[i] })
  prove moved_on(entry, @pixels, analysis, block, closing + 1)
  prove arrive_together(@pixels) or analysis.holds(start.landings.apart_after_loop)
  prove fits(@pixels, analysis, closing + 1)
  closing + 1
}
