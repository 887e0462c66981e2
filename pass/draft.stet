// A shader while it's being rewritten, and the bank that each of its values is kept in.

must not panic

import ../processor/shader { Op }
import ./analysis { Analysis }
import ./flow { Flow }
import ./limits { TooLarge }
import ./merge_starts { merge_starts }
import ./rows { Rows, is_table }
import ./simplify { simplify }
import ./ssa { Ssa, Step, Value, zero }

// Where a value is kept.
pub type Bank = literal | shared | private

pub fn banks_of(analysis: Analysis) -> List<Bank> {
  claim result.size == analysis.ssa.origins.size

  // Just the values that vary are private.
  claim every value, bank in result { (bank is :private) == analysis.holds(u32(value)) }

  List.filled_by(analysis.ssa.origins.size, value => {
    if analysis.ssa.origins[value] is :literal(_) { return Bank.literal }
    if analysis.dependences.spread.varies(u32(value)) { Bank.private } else { Bank.shared }
  })
}

// Whether each value has a bank.
pub spec fn are_banks_for(banks: [Bank], ssa: Ssa, flow: Flow) -> Bool {
  ssa.fits(flow) and ssa.origins.size <= banks.size <= u32.max_value()
}

// A block's row in `merge_starts` has the blocks whose shared merges are held from its start.
pub data Draft { ssa: Ssa, banks: List<Bank>, merge_starts: Frozen<Rows<u32>> }

// Returns what's needed of a shader, in the order in which it was written.
pub fn Draft.of(analysis: Analysis) -> Draft fails TooLarge {
  claim if succeeds { result.fits(analysis.flow) }

  Draft {
    ssa: simplify(analysis.ssa, analysis.flow),
    banks: banks_of(analysis),
    merge_starts: Frozen.of(merge_starts(analysis)),
  }
}

pub spec fn Draft.fits(self, flow: Flow) -> Bool {
  @ssa.fits(flow)
    and @banks.size == @ssa.origins.size
    and is_table(@merge_starts, flow.blocks.size, flow.blocks.size)
}

// Whether it has the values and merges of `ssa`, and any values and steps that it adds are sound.
pub spec fn Draft.grows_from(self, ssa: Ssa, flow: Flow) -> Bool {
  ssa.fits(flow)
    and ssa.origins.is_prefix_of(@ssa.origins)
    and @banks.size == @ssa.origins.size
    and is_table(@merge_starts, flow.blocks.size, flow.blocks.size)
    and @ssa.has_sound_values(flow)
    and identical(@ssa.merges, ssa.merges)
    and @ssa.merge_inputs.size == ssa.merge_inputs.size
    and every step in @ssa.steps.items { @ssa.is_sound_step(step, flow) }
}

pub fn Draft.is_shared(self, value: Value) -> Bool {
  proved require value < @banks.size

  @banks[value] is :shared
}

// Returns a copy to which new steps can be added, from the first block on.
pub fn Draft.without_steps(self) -> Draft {
  Draft {
    ssa: Ssa { origins: @ssa.origins, merges: @ssa.merges, merge_inputs: @ssa.merge_inputs },
    banks: @banks,
    merge_starts: @merge_starts,
  }
}

// Adds a result of the instruction at this position.
pub inline fn Draft.add_value(edit self, at: u32, bank: Bank) -> Value fails TooLarge {
  value = @ssa.add_value(:result(at))
  @banks.push(bank)
  value
}

// Adds a step that has one operand, and returns its result.
pub fn Draft.add_step(
  edit self,
  op: Op,
  operand: Value,
  at: u32,
  bank: Bank,
  ssa: ProofOnly<Ssa>,
  flow: ProofOnly<Flow>,
) -> Value fails TooLarge {
  proved require @grows_from(ssa, flow) and op.has_result()
  proved require operand < @banks.size and at < flow.text_size()
  claim if succeeds {
    @grows_from(ssa, flow)
      and (old @ssa.origins).is_prefix_of(@ssa.origins)
      and result < @banks.size
      and @ssa.steps.count() == old @ssa.steps.count()
  }

  result = @add_value(at, bank)
  @ssa.steps.push(Step { op, at, result, operands: [operand, zero, zero] })
  result
}
