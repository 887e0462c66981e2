// Hands out the registers of one bank, and tries to save copies as it does.

must not panic

import bitset { BitSet }
import graph { UnionFind }
import ../processor/shader { Op }
import ./analysis { Analysis }
import ./flow { Flow }
import ./limits { PassBug, TooLarge, table_number }
import ./merge_starts { merge_starts }
import ./rows { Rows, is_table }
import ./simplify { simplify }
import ./ssa { Ssa, Step, Value, zero }

// Where a value is kept.
pub type Bank = literal | shared | private

pub fn banks_of(analysis: Analysis) -> List<Bank> {
  claim result.size == analysis.ssa.origins.size

  // Just the values that vary are private.
  claim every value, bank in result { (bank is :private) == analysis.holds(u32(value)) }

  List.filled_by(analysis.ssa.origins.size, value => {
    if analysis.ssa.origins[value] is :literal(_) { return Bank.literal }
    if analysis.dependences.spread.varies(u32(value)) { Bank.private } else { Bank.shared }
  })
}

// A shader that's being rewritten, and the bank of each of its values. A block's row in
// `merge_starts` has the blocks whose shared merges are held from its start.
pub data Draft { ssa: Ssa, banks: List<Bank>, merge_starts: Frozen<Rows<u32>> }

// Returns what's needed of a shader, in the order in which it was written.
pub fn Draft.of(analysis: Analysis) -> Draft fails TooLarge {
  claim if succeeds { result.fits(analysis.flow) }

  Draft {
    ssa: simplify(analysis.ssa, analysis.flow),
    banks: banks_of(analysis),
    merge_starts: Frozen.of(merge_starts(analysis)),
  }
}

pub spec fn Draft.fits(self, flow: Flow) -> Bool {
  @ssa.fits(flow)
    and @banks.size == @ssa.origins.size
    and is_table(@merge_starts, flow.blocks.size, flow.blocks.size)
}

// Whether it has the values and merges of `ssa`, and any values and steps that it adds are sound.
pub spec fn Draft.grows_from(self, ssa: Ssa, flow: Flow) -> Bool {
  ssa.fits(flow)
    and ssa.origins.is_prefix_of(@ssa.origins)
    and @banks.size == @ssa.origins.size
    and is_table(@merge_starts, flow.blocks.size, flow.blocks.size)
    and @ssa.has_sound_values(flow)
    and identical(@ssa.merges, ssa.merges)
    and @ssa.merge_inputs.size == ssa.merge_inputs.size
    and every step in @ssa.steps.items { @ssa.is_sound_step(step, flow) }
}

// Returns a copy to which new steps can be added, from the first block on.
pub fn Draft.without_steps(self) -> Draft {
  Draft {
    ssa: Ssa { origins: @ssa.origins, merges: @ssa.merges, merge_inputs: @ssa.merge_inputs },
    banks: @banks,
    merge_starts: @merge_starts,
  }
}

// Adds a result of the instruction at this position.
pub inline fn Draft.add_value(edit self, at: u32, bank: Bank) -> Value fails TooLarge {
  value = @ssa.add_value(:result(at))
  @banks.push(bank)
  value
}

// Adds a step that has one operand, and returns its result.
pub fn Draft.add_step(
  edit self,
  op: Op,
  operand: Value,
  at: u32,
  bank: Bank,
  ssa: ProofOnly<Ssa>,
  flow: ProofOnly<Flow>,
) -> Value fails TooLarge {
  proved require @grows_from(ssa, flow) and op.has_result()
  proved require operand < @banks.size and at < flow.text_size()
  claim if succeeds {
    @grows_from(ssa, flow)
      and (old @ssa.origins).is_prefix_of(@ssa.origins)
      and result < @banks.size
      and @ssa.steps.count() == old @ssa.steps.count()
  }

  result = @add_value(at, bank)
  @ssa.steps.push(Step { op, at, result, operands: [operand, zero, zero] })
  result
}

const unset = u32.max_value()

// A family is a merge and its inputs, and `favorites` has the register that each would like. Every
// input that's in its merge's register saves a copy.
pub type Registers {
  pub readonly count: u32 = 0,
  numbers: List<u32>,
  free: BitSet = BitSet.new(),
  families: UnionFind,
  favorites: List<u32>,
}
  claim @favorites.size == @numbers.size
  claim every number in @numbers { number == unset or number < @count }

pub spec fn Registers.value_count(self) -> Int { @numbers.size }

// Whether only values of this bank have been given registers.
pub spec fn Registers.serves(self, banks: [Bank], bank: Bank) -> Bool {
  @numbers.size == banks.size
    and every value, number in @numbers { number == unset or banks[value] == bank }
}

// Whether each value has a bank.
pub spec fn are_banks_for(banks: [Bank], ssa: Ssa, flow: Flow) -> Bool {
  ssa.fits(flow) and ssa.origins.size <= banks.size <= u32.max_value()
}

pub fn Registers.new(ssa: Ssa, flow: Flow, banks: [Bank], bank: Bank) -> Registers {
  proved require are_banks_for(banks, ssa, flow)
  claim result.serves(banks, bank)

  var families = UnionFind.new()
  for block in 0..flow.blocks.size {
    handover = ssa.handover(flow, block)
    for merge in handover.merges {
      (made, input) = (merge.result, handover.input(merge))
      if banks[made] == bank and banks[input] == bank { _ = families.union(made, input) }
    }
  }

  Registers {
    numbers: List.filled(banks.size, unset),
    families,
    favorites: List.filled(banks.size, unset),
  }
}

// Returns none if the value hasn't been given one of these registers.
pub fn Registers.number_of(self, value: Int) -> u32? {
  proved require 0 <= value < @value_count()

  if @numbers[value] == unset { none } else { @numbers[value] }
}

// Gives a value a free register. It only adds one to the bank if none is free.
pub fn Registers.place(edit self, value: Value) fails TooLarge {
  proved require value < @value_count()
  claim @numbers.size == old @numbers.size
  claim every other in 0..@numbers.size {
    other == value or @numbers[other] == (old @numbers)[other]
  }

  claim if succeeds {
    number = @numbers[value]
    not @free.has(number)
      and @count == max(old @count, number + 1)
      and ((old @free).has(number)
        or (number == old @count and every other: u32 { not (old @free).has(other) }))
  }

  edit favorite = @favorites[@families.find(value)]
  number =
    table_number(if @free.has(favorite) { favorite } else { @free.first_from(0) else @count })
  if favorite == unset { favorite = number }
  @free.remove(number)
  @count = max(@count, number + 1)
  @numbers[value] = number
}

// Places a block's merges that are in this bank. Those that can stay in an input's register go
// first.
pub inline fn Registers.place_merges(edit self, ssa: Ssa, block: Int, banks: [Bank], bank: Bank)
    fails TooLarge {
  proved require 0 <= block < ssa.merges.count()
    and ssa.origins.size <= banks.size
    and @serves(banks, bank)
  proved require every merge in ssa.merges.items { ssa.is_sound_merge(merge) }
  proved require every input in ssa.merge_inputs { input < ssa.origins.size }
  claim @serves(banks, bank)

  for merge in ssa.merges.row(block) {
    if banks[merge.result] != bank { continue }
    if ssa.inputs(merge).first_where(input => @free.has(@numbers[input])) is some(input) {
      @favorites[@families.find(merge.result)] = @numbers[input]
      @place(merge.result)
    }
  }

  for merge in ssa.merges.row(block) {
    if banks[merge.result] == bank and @numbers[merge.result] == unset { @place(merge.result) }
  }
}

pub fn Registers.release(edit self, value: Value) fails PassBug {
  proved require value < @value_count()

  @free.add(@number_of(value) else fail PassBug { what: "a value is read before it's made" })
}

// Frees every register apart from those that these values are in.
pub fn Registers.keep_only(edit self, values: [Value]) {
  proved require every value in values { value < @value_count() }

  _ = @free.add_range(0, @count)
  for value in values { @free.remove(@numbers[value]) }
}
