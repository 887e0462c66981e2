// A simulator of the processor, which runs one group of pixels in step.
//
// The group has one program counter, and a mask of the pixels that are active. At an `if` it runs
// both arms in turn, each for its own pixels. A write to a private register changes only the active
// pixels' copies, but a write to a shared one is seen by every pixel, active or not.

must only panic explicitly

part proofs/machine

import ./arithmetic { calculate, read_buffer }
import ./shader { Instruction, Op, Operand, RegisterCounts, Shader, loop_part_of, open_after }

pub const max_group_size = 64

// The inputs of each pixel in a group.
pub type Pixels = List<List<u32>> where it.size <= max_group_size

pub data Outcome {
  outputs: List<List<u32>>,  // What each pixel passed to `output`, in order.
  memory: Map<u32, u32> = Map(),
  private_work: Int = 0,  // How many results the pixels worked out, between them.
  shared_work: Int = 0,   // How many the shared unit did.
}

// Each case has the position of the instruction where the group got stuck.
pub type Stuck = split_wait(Size) | too_many_repeats(Size)

Stuck is Shown {
  fn text(self) -> Text {
    match self {
      :split_wait(at) => "only part of the group reached the wait at instruction {at}"
      :too_many_repeats(at) => "the loop that ends at instruction {at} went past max_repeats"
    }
  }
}

// Registers and memory start as 0. A shader may never end, so the run fails if its loops go back to
// their starts more than `max_repeats` times in all.
pub fn run(shader: Shader, pixels: Pixels, uniforms: [u32], max_repeats: Size) -> Outcome
    fails Stuck {
  claim terminates

  registers = shader.registers()
  everyone = if pixels.size == max_group_size {
    u64.max_value()
  } else {
    (u64(1) << pixels.size) - 1
  }

  var masks = Masks { active: everyone, repeats_left: max_repeats }
  var group = Group {
    pixels,
    uniforms,
    private: List.filled(registers.private * pixels.size, u32(0)),
    shared: List.filled(registers.shared, u32(0)),
    outcome: Outcome { outputs: pixels.map(_ => List<u32>()) },
  }

  var at: Size = 0
  while shader.instructions.get(at) is some(instruction) {
    // The masks always have just the constructs that are open here, even after going back.
    invariant masks.are_at(shader, at) and group.has_room_for(registers)
    decreases (masks.repeats_left, shader.instructions.size - at)

    if instruction.op.kind is :control {
      at = masks.follow(shader, at, group.pixels_where(instruction.operands[0], masks.active))
      continue
    }

    if masks.active != 0 {
      if instruction.op is :wait and masks.active != everyone { fail :split_wait(at) }
      group.execute(instruction, masks.active)
    }

    at += 1
  }

  group.outcome
}

// Where the pixels that aren't active are parked. Bit n of a mask stands for pixel n.
type Masks { active: u64, repeats_left: Size, open: List<Construct> = [], loops: List<Loop> = [] }

// An `if` holds the pixels that aren't in the arm that's running.
type Construct = branch(parked: u64) | repetition(start: Size)
type Loop { skipping: u64 = 0, finished: u64 = 0 }

// Carries out a control instruction, and returns where to go on. `takers` are the active pixels for
// which its operand isn't 0.
fn Masks.follow(edit self, shader: Shader, at: Size, takers: u64) -> Size fails Stuck {
  proved require @are_at(shader, at) and at < shader.instructions.size
  proved require shader.instructions[at].op.kind is :control
  claim never panics
  claim if succeeds { @are_at(shader, result) }
  claim if succeeds {
    @repeats_left < old @repeats_left or (@repeats_left == old @repeats_left and result > at)
  }

  proof in_a_loop(@open, open_after(shader.instructions[..at]))
  match shader.instructions[at].op {
    :begin_if => {
      @open.push(:branch(@active & ~takers))
      @active = takers
    }
    :begin_else => {
      :branch(parked) = @close() else panic("a Shader's else is in an if")
      @open.push(:branch(replace(edit @active, parked)))
    }
    :begin_loop => {
      @open.push(:repetition(at + 1))
      @loops.push(Loop {})
    }
    :begin_next => @active |= replace(edit @loops[@loops.size - 1].skipping, 0)
    :skip_round => @loops[@loops.size - 1].skipping |= replace(edit @active, 0)
    :leave_loop => @loops[@loops.size - 1].finished |= replace(edit @active, 0)
    :stop => @active = 0
    :end => match @close() {
      :branch(parked) => @active |= parked
      :repetition(start) => return @end_round(start, at)
    }
    else => panic("that isn't a control instruction")
  }

  at + 1
}

fn Masks.close(edit self) -> Construct { @open.pop() else panic("a Shader nests properly") }

fn Masks.end_round(edit self, start: Size, at: Size) -> Size fails Stuck {
  ended = @loops.pop() else panic("a Shader nests properly")
  @active |= ended.skipping
  if @active == 0 {
    @active = ended.finished
    return at + 1
  }

  if @repeats_left == 0 { fail :too_many_repeats(at) }
  @repeats_left -= 1
  @open.push(:repetition(start))
  @loops.push(Loop { ..ended, skipping: 0 })
  start
}

// `private` has every pixel's copy of r0, then every pixel's copy of r1, and so on.
type Group {
  pixels: read Pixels,
  uniforms: [u32],
  private: List<u32>,
  shared: List<u32>,
  outcome: Outcome,
}
  claim @outcome.outputs.size == @pixels.size

fn Group.execute(edit self, instruction: Instruction, active: u64) {
  proved require @has_room_for_all(instruction) and instruction.flaw() is none

  first = active.trailing_zeros()
  if first >= @pixels.size { panic("some pixel of the group is active") }
  if instruction.target is :shared(number) {
    @shared[number] = @result(instruction, first, active)
    @outcome.shared_work += 1
    return
  }

  // A vote is counted before any pixel stores its result, which may replace its operand.
  vote = if instruction.op.kind is :vote { @result(instruction, first, active) } else { none }
  for pixel in first..@span(active) {
    if not has_pixel(active, pixel) { continue }
    if instruction.target is :private(number) {
      bits = vote else @result(instruction, pixel, active)
      @private[Int(number) * @pixels.size + pixel] = bits
      @outcome.private_work += 1
    }

    if instruction.op is :output {
      @outcome.outputs[pixel].push(@get(instruction.operands[0], pixel))
    } else if instruction.op is :store {
      @outcome.memory[@get(instruction.operands[0], pixel)] = @get(instruction.operands[1], pixel)
    }
  }
}

fn Group.result(edit self, instruction: Instruction, pixel: Int, active: u64) -> u32 {
  proved require @has_room_for_all(instruction) and 0 <= pixel < @pixels.size
  proved require instruction.op.has_result()

  [first, second, third] = instruction.operands
  (a, b, c) = (@get(first, pixel), @get(second, pixel), @get(third, pixel))
  match instruction.op {
    :pixel => u32(pixel)
    :input => read_buffer(@pixels[pixel], a)
    :vote_first => a
    :vote_any => u32(@pixels_where(first, active) != 0)
    :vote_all => u32(@pixels_where(first, active) == active)
    :load => @outcome.memory.get(a) else 0
    :atomic_add => {
      edit cell = @outcome.memory.get_or_insert(a, 0)
      replace(edit cell, cell +% b)
    }
    else =>
      calculate(instruction.op, a, b, c, @uniforms) else panic("a Shader's target has a result")
  }
}

fn Group.get(self, operand: Operand, pixel: Int) -> u32 {
  proved require @has_place(operand) and 0 <= pixel < @pixels.size

  match operand {
    :private(number) => @private[Int(number) * @pixels.size + pixel]
    :shared(number) => @shared[number]
    :literal(bits) => bits
  }
}

// Returns the active pixels for which the operand isn't 0.
fn Group.pixels_where(self, operand: Operand, active: u64) -> u64 {
  proved require @has_place(operand)

  var mask = u64(0)
  for pixel in 0..@span(active) { mask |= u64(@get(operand, pixel) != 0) << pixel }
  mask & active
}

// Returns how many pixels there are up to the last active one.
fn Group.span(self, active: u64) -> Int {
  if active.bit_width() > @pixels.size { panic("only the group's pixels are active") }
  active.bit_width()
}

fn has_pixel(mask: u64, pixel: Int) -> Bool {
  proved require 0 <= pixel < max_group_size

  (mask >> pixel) & 1 == 1
}
