// Cuts a shader into blocks of straight-line code, and finds the ways between them.
//
// Every `if` gets an else arm and every `loop` a next part, empty if need be. So a block that leads
// to a meeting of paths leads nowhere else, and copies for that meeting can go at its end.

must not panic

part proofs/flow

import ../processor/shader { Op, Shader, can_follow, loop_part_of, open_after, open_past }
import ./limits { TooLarge, table_number }
import ./rows { Rows, grouped, items_for }

// The control instruction that ends a block.
pub table Exit | op: Op? {
  begin_if     | :begin_if
  begin_else   | :begin_else
  end_if       | :end
  begin_loop   | :begin_loop
  begin_next   | :begin_next
  end_loop     | :end
  leave_loop   | :leave_loop
  skip_round   | :skip_round
  stop         | :stop
  finish       | none
}

// The instructions from `start` up to `end`, where its exit is. `in_loop` is the innermost loop
// that it's in, and `construct` is the `if` or `loop` that its exit belongs to, if it does.
pub data Block { start: u32, end: u32, exit: Exit, construct: u32?, in_loop: u32? }

// An `if` or a `loop`, as the blocks that its three instructions end. `middle` is `else` or `next`.
pub data Construct { opening: u32, middle: u32, closing: u32 }

// Blocks are numbered in the order of the text. `forward` and `backward` have a row for each, with
// the ways that one pixel can go, and leave out the blocks that none can reach.
pub type Flow {
  pub readonly blocks: List<Block>,
  pub readonly constructs: List<Construct>,
  pub readonly is_reached: List<Bool>,
  pub readonly forward: Rows<u32>,
  pub readonly backward: Rows<u32>,
}
  claim are_well_cut(@blocks, @constructs)
  claim @is_reached.size == @blocks.size and @is_reached[0]
  claim @forward.count() == @blocks.size and @backward.count() == @blocks.size
  claim every block in 0..@blocks.size {
    goes_on(@blocks, @constructs, @is_reached, @forward, block)
  }
  claim every block in 0..@blocks.size { mirrors(@is_reached, @forward, @backward, block) }

pub fn Flow.of(shader: Shader) -> Flow fails TooLarge {
  claim if succeeds { result.text_size() == shader.instructions.size }

  Cutter { blocks, constructs, .. } = take cut(shader)
  var is_reached = List.filled(blocks.size, false)
  var forward = Rows<u32>.new(), arrivals = List<(u32, u32)>()
  is_reached[0] = true

  // Only the end of a loop leads back, and to a block that's already been reached.
  for number, block in blocks {
    invariant forward.count() == number and forward.open_row().is_empty() and is_reached[0]
    invariant every earlier in 0..number {
      goes_on(blocks, constructs, is_reached, forward, earlier)
    }

    invariant are_arrivals(arrivals, is_reached, forward)

    if is_reached[number] {
      if falls_through(block.exit) {
        add_way(edit forward, edit arrivals, edit is_reached, u32(number), u32(number + 1))
      }

      if jump_target(block, constructs) is some(target) {
        add_way(edit forward, edit arrivals, edit is_reached, u32(number), u32(target))
      }
    }

    forward.end_row()
  }

  prove every block in 0..blocks.size { items_for(arrivals, block).is_sorted() } by {
    stay_sorted(arrivals, block)
  }

  backward = grouped(blocks.size, arrivals)
  Flow { blocks, constructs, is_reached, forward, backward }
}

inline fn add_way(
  edit forward: Rows<u32>,
  edit arrivals: List<(u32, u32)>,
  edit is_reached: List<Bool>,
  from: u32,
  to: u32,
) {
  proved require to < is_reached.size

  forward.push(to)
  arrivals.push((to, from))
  if to > from { is_reached[to] = true }
}

pub inline fn Flow.successors(self, block: Int) -> [u32] {
  proved require 0 <= block < @blocks.size

  @forward.row(block)
}

// These are in rising order.
pub inline fn Flow.predecessors(self, block: Int) -> [u32] {
  proved require 0 <= block < @blocks.size

  @backward.row(block)
}

// Returns the `if` or `loop` that a block's exit belongs to.
pub fn Flow.construct_at(self, block: Int) -> Construct {
  proved require 0 <= block < @blocks.size and @blocks[block].exit is not :stop | :finish

  @constructs[@blocks[block].construct else panic("that exit isn't part of an if or a loop")]
}

// Returns the exit that comes just before a block in the text.
pub fn Flow.exit_before(self, block: Int) -> Exit? {
  proved require 0 <= block < @blocks.size

  if block == 0 { none } else { @blocks[block - 1].exit }
}

fn falls_through(exit: Exit) -> Bool { exit is :begin_if | :end_if | :begin_loop | :begin_next }

fn jump_target(block: Block, constructs: [Construct]) -> Int? {
  construct = try constructs.get(try block.construct)
  match block.exit {
    :begin_if | :skip_round => Int(construct.middle) + 1
    :begin_else | :leave_loop => Int(construct.closing) + 1
    :end_loop => Int(construct.opening) + 1
    :end_if | :begin_loop | :begin_next | :stop | :finish => none
  }
}

// An open construct has its `opening` in place of the blocks that haven't come yet. `ops` has the
// instruction that began the latest part of each.
type Cutter {
  blocks: List<Block> = [],
  constructs: List<Construct> = [],
  open: List<u32> = [],
  in_loop: u32? = none,
  start: u32 = 0,
  ops: ProofOnly<List<Op>> = proof_only([]),
}

fn cut(shader: Shader) -> Cutter fails TooLarge {
  claim if succeeds {
    are_well_cut(result.blocks, result.constructs)
      and result.blocks[result.blocks.size - 1].end == shader.instructions.size
  }

  var cutter = Cutter {}
  for position, instruction in shader.instructions {
    invariant cutter.is_sound() and cutter.start <= position
    invariant cutter.ops == open_after(shader.instructions[..position])
    invariant every block in cutter.blocks { block.end < position }

    if instruction.op.kind is not :control { continue }
    at = u32(position)
    match instruction.op {
      :begin_if => cutter.begin(:begin_if, at)
      :begin_loop => cutter.begin(:begin_loop, at)
      :begin_else | :begin_next => cutter.divide(at)
      :end => cutter.close(at)
      :leave_loop => cutter.jump(:leave_loop, at)
      :skip_round => cutter.jump(:skip_round, at)
      :stop => cutter.jump(:stop, at)
      else => panic("that isn't a control instruction")
    }

    cutter.start = at + 1
  }

  _ = cutter.end_block(:finish, u32(shader.instructions.size), none)
  cutter
}

// Returns the block's number.
fn Cutter.end_block(edit self, exit: Exit, end: u32, construct: u32?) -> u32 fails TooLarge {
  number = table_number(@blocks.size)
  @blocks.push(Block { start: @start, end, exit, construct, in_loop: @in_loop })
  @start = end
  number
}

fn Cutter.begin(edit self, exit: Exit, at: u32) fails TooLarge {
  proved require @is_sound() and @start <= at and exit is :begin_if | :begin_loop
  claim if succeeds {
    @goes_past(old self, at, if exit is :begin_if { :begin_if } else { :begin_loop })
  }

  number = table_number(@constructs.size)
  opening = @end_block(exit, at, number)
  @constructs.push(Construct { opening, middle: opening, closing: opening })
  @open.push(number)
  if exit is :begin_loop { @in_loop = number }
  @ops = proof_only(open_past(@ops, if exit is :begin_if { :begin_if } else { :begin_loop }))
}

fn Cutter.divide(edit self, at: u32) fails TooLarge {
  proved require @is_sound() and @start <= at and @ops.last() is some(:begin_if | :begin_loop)
  claim if succeeds {
    @goes_past(old self, at, divider_of(old @ops)) and @open == old @open
  }

  number = @open[@open.size - 1]
  middle = @end_block(if @is_loop(number) { :begin_next } else { :begin_else }, at, number)
  @constructs[number].middle = middle
  @ops = proof_only(open_past(@ops, divider_of(@ops)))
}

fn Cutter.close(edit self, at: u32) fails TooLarge {
  proved require @is_sound() and @start <= at and can_follow(@ops, :end)
  claim if succeeds { @goes_past(old self, at, :end) }

  number = @open[@open.size - 1]
  Construct { opening, middle, .. } = @constructs[number]
  if middle == opening { @divide(at) }
  @close_last_part(at)
}

fn Cutter.close_last_part(edit self, at: u32) fails TooLarge {
  proved require @is_sound() and @start <= at and @ops.last() is some(:begin_else | :begin_next)
  claim if succeeds { @goes_past(old self, at, :end) }

  number = @open[@open.size - 1]
  closing = @end_block(if @is_loop(number) { :end_loop } else { :end_if }, at, number)
  @constructs[number].closing = closing
  @in_loop = @blocks[@constructs[number].opening].in_loop
  _ = @open.pop()
  @ops = proof_only(open_past(@ops, :end))
}

fn Cutter.jump(edit self, exit: Exit, at: u32) fails TooLarge {
  proved require @is_sound() and @start <= at and exit is :leave_loop | :skip_round | :stop
  proved require exit.op is some(op) and can_follow(@ops, op)
  claim if succeeds { @goes_past(old self, at, :stop) }

  _ = @end_block(exit, at, if exit is :stop { none } else { @in_loop })
}

fn Cutter.is_loop(self, number: u32) -> Bool {
  proved require number < @constructs.size and @constructs[number].opening < @blocks.size

  @blocks[@constructs[number].opening].exit is :begin_loop
}
