// Moves shared values to private registers, until the rest fit a budget.

must not panic

import ./allocate { allocate_shared }
import ./draft { Draft }
import ./flow { Flow }
import ./limits { PassBug, SharedBudget, TooLarge }
import ./ssa { Ssa, Step, Value }
import ./timeline { shared_releases, walk_timeline }

// The values keep their numbers, and those that are left to the pixels change banks.
pub fn displace(draft: Draft, flow: Flow, budget: SharedBudget) -> Draft fails PassBug | TooLarge {
  proved require draft.fits(flow)
  claim never panics
  claim terminates
  claim if succeeds { result.fits(flow) and result.banks.size >= draft.banks.size }

  leave_to_pixels(draft, flow, crowded_out(draft, flow, budget))
}

// ## Choosing the values

// Goes through the text, and flags a value whenever one too many are held.
//
// It's always the one whose register would be the least used if there were no budget. So if the
// shader is K registers over, the flagged values all come from the same K, and never need more than
// K private ones.
fn crowded_out(draft: Draft, flow: Flow, budget: SharedBudget) -> List<Bool>
    fails PassBug | TooLarge {
  proved require draft.fits(flow)
  claim if succeeds { result.size == draft.banks.size }

  Draft { ssa, banks, .. } = draft
  releases = shared_releases(ssa, flow, banks)
  var crowd = Crowd {
    priorities: priorities(draft, flow),
    budget,
    is_out: List.filled(banks.size, false),
  }

  walk_timeline(draft, flow, releases, event => match event {
    :merges_held(block) => crowd.admit_merges(draft, block)
    :made(value) => crowd.admit(value)
    :released(value) => crowd.release(value)
  })

  crowd.is_out
}

// How many values would use a value's register, and which register that is.
type Priority = (u32, u32)

fn priorities(draft: Draft, flow: Flow) -> List<Priority> fails PassBug | TooLarge {
  proved require draft.fits(flow)
  claim if succeeds { result.size == draft.banks.size }

  registers = allocate_shared(draft, flow)
  var uses = List.filled(registers.count, u32(0))
  for value in 0..draft.banks.size {
    invariant every count in uses { count <= value }

    if registers.number_of(value) is some(number) { uses[number] += 1 }
  }

  List.filled_by(draft.banks.size, value => {
    if registers.number_of(value) is some(number) { (uses[number], number) } else { (0, 0) }
  })
}

// `queue` has the values that are held, and some that were released since.
type Crowd {
  priorities: List<Priority>,
  budget: SharedBudget,
  is_out: List<Bool>,
  held: Set<Value> = Set(),
  queue: Heap<(Priority, Value)> = Heap(),
}
  claim @is_out.size == @priorities.size
    and every entry in @queue.items() { entry.1 < @is_out.size }

fn Crowd.admit(edit self, value: Value) {
  proved require value < @is_out.size
  claim @is_out.size == old @is_out.size

  @held.add(value)
  @queue.push((@priorities[value], value), (a, b) => a < b)
  while @held.size > @budget and @queue.pop((a, b) => a < b) is some((_, weakest)) {
    decreases @queue.size

    if @held.swap_remove(weakest) { @is_out[weakest] = true }
  }
}

fn Crowd.admit_merges(edit self, draft: Draft, block: u32) {
  proved require block < draft.ssa.merges.count() and @is_out.size == draft.banks.size
  proved require every merge in draft.ssa.merges.items { merge.result < draft.banks.size }
  claim @is_out.size == old @is_out.size

  for merge in draft.ssa.merges.row(block) {
    if draft.is_shared(merge.result) { @admit(merge.result) }
  }
}

fn Crowd.release(edit self, value: Value) { _ = @held.swap_remove(value) }

// ## Rewriting the shader

// The shared unit can't read a private register. So if a value that stays has an input that's out,
// the pixels work it out, and hand it back in a vote.
fn leave_to_pixels(draft: Draft, flow: Flow, is_out: [Bool]) -> Draft fails TooLarge {
  proved require draft.fits(flow) and is_out.size == draft.banks.size
  claim if succeeds { result.fits(flow) and result.banks.size >= draft.banks.size }

  ssa = draft.ssa
  var rewriter = Rewriter {
    draft: draft.without_steps(),
    stand_ins: List.filled_by(is_out.size, value => u32(value)),
  }

  for value, is_displaced in is_out {
    invariant rewriter.is_at(0, ssa, flow)

    if is_displaced { rewriter.draft.banks[value] = :private }
  }

  for block in 0..flow.blocks.size {
    invariant rewriter.is_at(block, ssa, flow)

    for merge in ssa.merges.row(block) {
      invariant rewriter.is_at(block, ssa, flow)

      if rewriter.draft.banks[merge.result] is :shared
          and ssa.inputs(merge).any(input => is_out[input]) {
        rewriter.hand_back(
          merge.result,
          ssa.position_of(merge.result, flow),
          proof_only(ssa),
          proof_only(flow),
        )
      }
    }

    for step in ssa.steps.row(block) {
      invariant rewriter.is_at(block, ssa, flow)

      rewriter.add(step)
      if rewriter.draft.banks[step.result] is :shared
          and step.op.kind is not :vote
          and step.inputs().any(input => is_out[input]) {
        rewriter.hand_back(step.result, step.at, proof_only(ssa), proof_only(flow))
      }
    }

    rewriter.draft.ssa.steps.end_row()
  }

  rewriter.draft.ssa.merge_inputs = ssa.merge_inputs.map(input => rewriter.stand_ins[input])
  rewriter.draft
}

// `stand_ins` has the value to read in place of each of the old ones.
type Rewriter { draft: Draft, stand_ins: List<Value> }

spec fn Rewriter.is_at(self, block: Int, ssa: Ssa, flow: Flow) -> Bool {
  @draft.grows_from(ssa, flow)
    and @draft.ssa.steps.count() == block
    and @stand_ins.size == ssa.origins.size
    and every value in @stand_ins { value < @draft.banks.size }
}

inline fn Rewriter.add(edit self, step: Step) {
  proved require every operand in step.operands { operand < @stand_ins.size }

  [a, b, c] = step.operands
  @draft.ssa.steps.push(Step { ..step, operands: [@stand_ins[a], @stand_ins[b], @stand_ins[c]] })
}

fn Rewriter.hand_back(edit self, value: Value, at: u32, ssa: ProofOnly<Ssa>, flow: ProofOnly<Flow>)
    fails TooLarge {
  proved require @is_at(@draft.ssa.steps.count(), ssa, flow)
    and value < @stand_ins.size
    and at < flow.text_size()
  claim if succeeds { @is_at(old @draft.ssa.steps.count(), ssa, flow) }

  @stand_ins[value] = @draft.add_step(:vote_first, value, at, :shared, ssa, flow)
  @draft.banks[value] = :private
}
