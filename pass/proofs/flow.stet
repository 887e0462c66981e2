// What's known of a Flow, and of the cutter while it works.

part of flow

// ## Blocks and constructs

pub spec fn Flow.text_size(self) -> Int { @blocks[@blocks.size - 1].end }

// Whether the last block finishes the text, the others are inside it, and every construct is whole.
pub spec fn are_well_cut(blocks: [Block], constructs: [Construct]) -> Bool {
  last = blocks.last() else return false
  blocks.size <= u32.max_value()
    and last.exit is :finish
    and last.start <= last.end
    and every block in 0..blocks.size - 1 {
      blocks[block].end < last.end and knows_its_construct(blocks, constructs, block)
    }
    and every number, construct in constructs {
      construct.opening < construct.middle < construct.closing < blocks.size - 1
        and knows_its_blocks(blocks, construct, number)
    }
}

pub spec fn knows_its_construct(blocks: [Block], constructs: [Construct], at: Int) -> Bool {
  block = blocks.get(at) else return false
  if block.start > block.end { return false }
  number = block.construct else return block.exit is :stop
  Construct { opening, middle, closing } = constructs.get(number) else return false
  is_in_loop = opening < at and blocks[opening].exit is :begin_loop
  match block.exit {
    :begin_if | :begin_loop => at == opening
    :begin_else | :begin_next => opening < at == middle
    :end_if | :end_loop => opening < at == closing
    :leave_loop => is_in_loop and (closing == opening or at < closing)
    :skip_round => is_in_loop and (middle == opening or at < middle)
    :stop | :finish => false
  }
}

// This also holds of a construct that's still open.
pub spec fn knows_its_blocks(blocks: [Block], construct: Construct, number: Int) -> Bool {
  Construct { opening, middle, closing } = construct
  if not (opening <= middle < blocks.size and closing < blocks.size) { return false }
  is_loop = blocks[opening].exit is :begin_loop
  ends(blocks[opening], number, if is_loop { :begin_loop } else { :begin_if })
    and (middle == opening
      or ends(blocks[middle], number, if is_loop { :begin_next } else { :begin_else }))
    and (closing == opening
      or (opening < middle < closing
        and ends(blocks[closing], number, if is_loop { :end_loop } else { :end_if })))
}

pub spec fn ends(block: Block, number: Int, exit: Exit) -> Bool {
  block.exit == exit and block.construct is some(own) and own == number
}

// ## The ways between blocks

// Whether a block leads to just the blocks that its exit says, and those after it are reached.
pub spec fn goes_on(
  blocks: [Block],
  constructs: [Construct],
  is_reached: [Bool],
  forward: Rows<u32>,
  at: Int,
) -> Bool {
  block = blocks.get(at) else return false
  ways = forward.spec_row(at)
  if is_reached.get(at) != true { return ways.is_empty() }
  target = jump_target(block, constructs)
  ways.size == Int(falls_through(block.exit)) + Int(target is not none)
    and if falls_through(block.exit) { ways[0] == at + 1 }
    and if target is some(to) { ways[ways.size - 1] == to }
    and every to in ways { to < is_reached.size and (to <= at or is_reached[to]) }
}

// Whether `backward` has the same ways into a block, in order, and one from an earlier block if
// it's reached.
pub spec fn mirrors(is_reached: [Bool], forward: Rows<u32>, backward: Rows<u32>, at: Int) -> Bool {
  ways_in = backward.spec_row(at)
  ways_in.is_sorted()
    and every from in ways_in {
      from < forward.count() and any to in forward.spec_row(from) { to == at }
    }
    and every to in forward.spec_row(at) {
      any from in backward.spec_row(to) { from == at }
    }
    and if at > 0 and is_reached.get(at) == true { ways_in.size > 0 and ways_in[0] < at }
}

// Whether the pairs are the ways so far, as (to, from), in the order of where they're from.
spec fn are_arrivals(pairs: [(u32, u32)], is_reached: [Bool], forward: Rows<u32>) -> Bool {
  is_in_order(pairs)
    and every pair in pairs {
      pair.0 < is_reached.size and pair.1 < forward.count() and forward.spec_row(pair.1).has(pair.0)
    }
    and every from in 0..forward.count() {
      every to in forward.spec_row(from) {
        any pair in pairs { pair.0 == to and pair.1 == from }
      }
    }
    and every to in 1..is_reached.size {
      if is_reached[to] {
        any pair in pairs { pair.0 == to and pair.1 < to }
      }
    }
}

spec fn is_in_order(pairs: [(u32, u32)]) -> Bool {
  every i in 0..pairs.size {
    every j in i..pairs.size { pairs[i].1 <= pairs[j].1 }
  }
}

proof fn stay_sorted(pairs: [(u32, u32)], row: Int) {
  require is_in_order(pairs)
  claim items_for(pairs, row).is_sorted()

  if pairs.size > 0 { stay_sorted(pairs[1..], row) }
}

// ## The cutter

spec fn Cutter.is_sound(self) -> Bool {
  @open.size == @ops.size
    and @blocks.size <= u32.max_value()
    and every at in 0..@blocks.size { knows_its_construct(@blocks, @constructs, at) }
    and every number, construct in @constructs {
      knows_its_blocks(@blocks, construct, number)
        and (construct.closing != construct.opening or any own in @open { own == number })
    }
    and every i in 0..@open.size {
      @is_open(i) and every j in 0..i { @open[j] < @open[i] }
    }
    and @names_loop(@in_loop, @open.size)
}

// Whether the construct at this depth is as `ops` says.
spec fn Cutter.is_open(self, depth: Int) -> Bool {
  number = @open.get(depth) else return false
  op = @ops.get(depth) else return false
  Construct { opening, middle, closing } = @constructs.get(number) else return false
  closing == opening
    and opening < @blocks.size
    and op is :begin_if | :begin_else | :begin_loop | :begin_next
    and (middle == opening) == (op is :begin_if | :begin_loop)
    and (@blocks[opening].exit is :begin_loop) == (op is :begin_loop | :begin_next)
    and @names_loop(@blocks[opening].in_loop, depth)
}

// Whether `in_loop` is the loop that a jump from this depth would be in.
spec fn Cutter.names_loop(self, in_loop: u32?, depth: Int) -> Bool {
  0 <= depth <= @ops.size <= @open.size
    and if loop_part_of(@ops[..depth]) is not none { in_loop == @open[loop_depth(@ops[..depth])] }
}

// Where the innermost loop is among the open parts.
spec fn loop_depth(ops: [Op]) -> Int {
  claim if loop_part_of(ops) is some(op) {
    0 <= result < ops.size and ops[result] == op and op is :begin_loop | :begin_next
  }

  last = ops.last() else return 0
  if last is :begin_loop | :begin_next { ops.size - 1 } else { loop_depth(ops[..ops.size - 1]) }
}

spec fn divider_of(ops: [Op]) -> Op {
  if ops.last() == Op.begin_if { :begin_else } else { :begin_next }
}

// Whether the cutter has gone past one control instruction since `before`.
spec fn Cutter.goes_past(self, before: Cutter, at: u32, op: Op) -> Bool {
  @is_sound()
    and @start == at
    and @ops == open_past(before.ops, op)
    and before.blocks.is_prefix_of(@blocks)
    and every i in before.blocks.size..@blocks.size { @blocks[i].end == at }
}
