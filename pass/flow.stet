// Cuts a shader into blocks of straight-line code, and finds the ways between them.
//
// Every `if` gets an else arm and every `loop` a next part, empty if need be. So a block that leads
// to a meeting of paths leads nowhere else, and copies for that meeting can go at its end.

import graph { Graph }
import ../processor/shader { Op, Shader }

// The control instruction that ends a block.
pub table Exit | op: Op? {
  begin_if     | :begin_if
  begin_else   | :begin_else
  end_if       | :end
  begin_loop   | :begin_loop
  begin_next   | :begin_next
  end_loop     | :end
  leave_loop   | :leave_loop
  skip_round   | :skip_round
  stop         | :stop
  finish       | none
}

// The instructions from `start` up to `end`, where its exit is. `in_loop` is the innermost loop
// that it's in, and `construct` is the `if` or `loop` that its exit belongs to, if it does.
pub data Block { start: u32, end: u32, exit: Exit, construct: u32?, in_loop: u32? }

// An `if` or a `loop`, as the blocks that its three instructions end. `middle` is `else` or `next`.
pub data Construct { opening: u32, middle: u32, closing: u32 }

// Blocks are numbered in the order of the text. The graphs have the ways that one pixel can go, and
// leave out the blocks that none can reach.
pub data Flow {
  blocks: List<Block>,
  constructs: List<Construct>,
  is_reached: List<Bool>,
  forward: Graph,
  backward: Graph,
}

pub fn Flow.of(shader: Shader) -> Flow {
  Cutter { blocks, constructs, .. } = take cut(shader)
  all_paths = Graph.filled_by(blocks.size, (edit paths, number) => {
    block = blocks[number]
    if block.exit is :begin_if | :end_if | :begin_loop | :begin_next { paths.add(number + 1) }
    if block.construct is some(construct)
        and jump_target(block.exit, constructs[construct]) is some(target) {
      paths.add(target)
    }
  })

  // allow(slow-guard): It checks a list of one block.
  is_reached = all_paths.reached([0])
  forward = all_paths.filter_edges((from, _) => is_reached[from])
  Flow { blocks, constructs, is_reached, backward: forward.reversed(), forward }
}

pub inline fn Flow.successors(self, block: Int) -> [u32] { @forward.successors(block) }

pub inline fn Flow.predecessors(self, block: Int) -> [u32] { @backward.successors(block) }

// Returns the `if` or `loop` that a block's exit belongs to.
pub fn Flow.construct_at(self, block: Int) -> Construct {
  @constructs[@blocks[block].construct else panic("that exit isn't part of an if or a loop")]
}

// Returns the exit that comes just before a block in the text.
pub fn Flow.exit_before(self, block: Int) -> Exit? {
  if block == 0 { none } else { @blocks[block - 1].exit }
}

fn jump_target(exit: Exit, construct: Construct) -> Int? {
  match exit {
    :begin_if | :skip_round => construct.middle + 1
    :begin_else | :leave_loop => construct.closing + 1
    :end_loop => construct.opening + 1
    :end_if | :begin_loop | :begin_next | :stop | :finish => none
  }
}

type Cutter {
  blocks: List<Block> = [],
  constructs: List<Construct> = [],
  open: List<u32> = [],
  in_loop: u32? = none,
  start: u32 = 0,
}

fn cut(shader: Shader) -> Cutter {
  var cutter = Cutter {}
  for position, instruction in shader.instructions {
    if instruction.op.kind is not :control { continue }
    at = u32(position)
    match instruction.op {
      :begin_if => cutter.begin(:begin_if, at)
      :begin_loop => cutter.begin(:begin_loop, at)
      :begin_else | :begin_next => cutter.divide(at)
      :end => cutter.close(at)
      :leave_loop => cutter.end_block(:leave_loop, at, cutter.in_loop)
      :skip_round => cutter.end_block(:skip_round, at, cutter.in_loop)
      :stop => cutter.end_block(:stop, at, none)
      else => panic("that isn't a control instruction")
    }

    cutter.start = at + 1
  }

  cutter.end_block(:finish, u32(shader.instructions.size), none)
  cutter
}

fn Cutter.end_block(edit self, exit: Exit, end: u32, construct: u32?) {
  @blocks.push(Block { start: @start, end, exit, construct, in_loop: @in_loop })
  @start = end
}

fn Cutter.begin(edit self, exit: Exit, at: u32) {
  (number, opening) = (u32(@constructs.size), u32(@blocks.size))
  @constructs.push(Construct { opening, middle: opening, closing: opening })
  @open.push(number)
  @end_block(exit, at, number)
  if exit is :begin_loop { @in_loop = number }
}

fn Cutter.divide(edit self, at: u32) {
  number = @open[@open.size - 1]
  is_loop = @in_loop == number
  @constructs[number].middle = u32(@blocks.size)
  @end_block(if is_loop { :begin_next } else { :begin_else }, at, number)
}

fn Cutter.close(edit self, at: u32) {
  number = @open[@open.size - 1]
  Construct { opening, middle, .. } = @constructs[number]
  if middle == opening { @divide(at) }

  @constructs[number].closing = u32(@blocks.size)
  @end_block(if @in_loop == number { :end_loop } else { :end_if }, at, number)
  @in_loop = @blocks[opening].in_loop
  _ = @open.pop()
}
