// Chooses a register for each value.
//
// Each value is written once, before any read of it in the text. So it's enough to go through the
// text and give each new value a register that no live value has. That never takes more registers
// than the most values that are live at once, which is the least possible.

import bitset { BitSet }
import graph { Graph, UnionFind }
import ./analysis { Analysis }
import ./flow { Flow, Paths }
import ./liveness { Mentions }
import ./rows { Rows }
import ./ssa { Ssa, Value }

// Where a value is kept.
pub type Bank = literal | shared | private

pub fn banks_of(analysis: Analysis) -> List<Bank> {
  List.filled_by(analysis.ssa.origins.size, value => match analysis.ssa.origins[value] {
    :literal(_) => Bank.literal
    :result(_) | :merge(_, _) => if analysis.dependences.spread.varies(u32(value)) {
      Bank.private
    } else {
      Bank.shared
    }
  })
}

// The registers of one bank, of which it takes `count`.
pub type Allocation { numbers: List<u32>, pub readonly count: Size }

// Returns none if the value is in another bank, or no longer in the code.
pub fn Allocation.register_of(self, value: Int) -> u32? {
  if @numbers[value] == unset { none } else { @numbers[value] }
}

// A private register only has to last along one pixel's path, since other pixels' writes don't
// touch it. So the two arms of an `if` can use the same ones.
pub fn allocate_private(ssa: Ssa, flow: Flow, banks: [Bank]) -> Allocation {
  allocate(Problem { ssa, flow, paths: flow.paths, banks, bank: :private })
}

// A shared register has to outlast whatever the group runs while its readers are parked: the other
// arm of an `if`, or the rest of a loop's round. So its path is the whole text, and each loop's way
// back.
pub fn allocate_shared(ssa: Ssa, flow: Flow, banks: [Bank]) -> Allocation {
  paths = Paths.of(Graph.filled_by(flow.blocks.size, (edit successors, block) => {
    exit = flow.blocks[block].exit
    if exit is not :finish { successors.add(block + 1) }
    if exit is :end_loop and flow.is_reached[block] {
      successors.add(flow.construct_at(block).opening + 1)
    }
  }))

  allocate(Problem { ssa, flow, paths, banks, bank: :shared })
}

type Problem { ssa: read Ssa, flow: read Flow, paths: read Paths, banks: [Bank], bank: Bank }

inline fn Problem.covers(self, value: Value) -> Bool { @banks[value] == @bank }

const unset = u32.max_value()

fn allocate(problem: Problem) -> Allocation {
  value_count = problem.banks.size
  live = problem.mentions().live_at_starts(problem.paths.predecessors)
  var allocator = Allocator {
    families: problem.families(),
    favorites: List.filled(value_count, unset),
    numbers: List.filled(value_count, unset),
    last_reads: List.filled(value_count, unset),
  }

  for block in 0..problem.flow.blocks.size {
    if problem.ssa.steps.row(block).is_empty() and problem.ssa.merges.row(block).is_empty() {
      continue
    }

    allocator.find_last_reads(problem, live, block)
    allocator.start_block(problem, live, block)
    allocator.place_results(problem, block)
  }

  Allocation { numbers: take allocator.numbers, count: allocator.count }
}

fn Problem.mentions(self) -> Mentions {
  var mentions = Mentions.new(@banks.size)
  for block in 0..@flow.blocks.size {
    for merge in @ssa.merges.row(block) {
      if @covers(merge.result) { mentions.note_write(merge.result, block) }
    }

    for step in @ssa.steps.row(block) {
      for input in step.inputs() {
        if @covers(input) { mentions.note_read(input, block) }
      }

      if @covers(step.result) { mentions.note_write(step.result, block) }
    }

    @ssa.each_handover(@flow, block, (_, input) => if @covers(input) {
      mentions.note_read(input, block)
    })
  }

  mentions
}

// Groups each merge with its inputs. Each one that's in the merge's register saves a copy.
fn Problem.families(self) -> UnionFind {
  var families = UnionFind.new()
  for block in 0..@flow.blocks.size {
    @ssa.each_handover(@flow, block, (result, input) => {
      if @covers(result) and @covers(input) { _ = families.union(result, input) }
    })
  }

  families
}

// `favorites` has the register that each family would like. `last_reads` has the last step of the
// current block that needs each value, or `unset` if it's needed after the block.
type Allocator {
  families: UnionFind,
  favorites: List<u32>,
  numbers: List<u32>,
  last_reads: List<u32>,
  free: BitSet = BitSet.new(),
  count: Size = 0,
}

fn Allocator.find_last_reads(edit self, problem: Problem, live: Rows<u32>, block: Int) {
  for index, step in problem.ssa.steps.row(block) {
    @last_reads[step.result] = u32(index)
    for input in step.inputs() { @last_reads[input] = u32(index) }
  }

  problem.ssa.each_handover(problem.flow, block, (_, input) => @last_reads[input] = unset)
  for successor in problem.paths.successors.successors(block) {
    for value in live.row(successor) { @last_reads[value] = unset }
  }
}

fn Allocator.start_block(edit self, problem: Problem, live: Rows<u32>, block: Int) {
  @free.clear()
  _ = @free.add_range(0, @count)
  for value in live.row(block) { @free.remove(@numbers[value]) }

  // Merges that can stay in an input's register choose first.
  for merge in problem.ssa.merges.row(block) {
    if not problem.covers(merge.result) { continue }
    inputs = problem.ssa.inputs(merge, problem.flow, block)
    if inputs.first_where(input => @free.has(@numbers[input])) is some(input) {
      @favorites[@families.find(merge.result)] = @numbers[input]
      @place(merge.result)
    }
  }

  for merge in problem.ssa.merges.row(block) {
    if problem.covers(merge.result) and @numbers[merge.result] == unset { @place(merge.result) }
  }
}

// A step reads before it writes, so its result can take the register of an operand that's done
// with.
fn Allocator.place_results(edit self, problem: Problem, block: Int) {
  for index, step in problem.ssa.steps.row(block) {
    for input in step.inputs() {
      if problem.covers(input) and @last_reads[input] == index { @free.add(@numbers[input]) }
    }

    if problem.covers(step.result) {
      @place(step.result)
      if @last_reads[step.result] == index { @free.add(@numbers[step.result]) }
    }
  }
}

fn Allocator.place(edit self, value: Value) {
  edit favorite = @favorites[@families.find(value)]
  number = if @free.has(favorite) { favorite } else { u32(@free.first_from(0) else @count) }
  if favorite == unset { favorite = number }
  @free.remove(number)
  @count = max(@count, Int(number) + 1)
  @numbers[value] = number
}
