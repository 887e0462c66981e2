// Hands out the registers of one bank, and tries to save copies as it does.

must not panic

import bitset { BitSet }
import graph { UnionFind }
import ./draft { Bank, are_banks_for }
import ./flow { Flow }
import ./limits { PassBug, TooLarge, table_number }
import ./ssa { Ssa, Value }

const unset = u32.max_value()

// A family is a merge and its inputs, and `favorites` has the register that each would like. Every
// input that's in its merge's register saves a copy.
pub type Registers {
  pub readonly count: u32 = 0,
  numbers: List<u32>,
  free: BitSet = BitSet.new(),
  families: UnionFind,
  favorites: List<u32>,
}
  claim @favorites.size == @numbers.size
  claim every number in @numbers { number == unset or number < @count }

pub spec fn Registers.value_count(self) -> Int { @numbers.size }

// Whether only values of this bank have been given registers.
pub spec fn Registers.serves(self, banks: [Bank], bank: Bank) -> Bool {
  @numbers.size == banks.size
    and every value, number in @numbers { number == unset or banks[value] == bank }
}

pub fn Registers.new(ssa: Ssa, flow: Flow, banks: [Bank], bank: Bank) -> Registers {
  proved require are_banks_for(banks, ssa, flow)
  claim result.serves(banks, bank)

  var families = UnionFind.new()
  for block in 0..flow.blocks.size {
    handover = ssa.handover(flow, block)
    for merge in handover.merges {
      (made, input) = (merge.result, handover.input(merge))
      if banks[made] == bank and banks[input] == bank { _ = families.union(made, input) }
    }
  }

  Registers {
    numbers: List.filled(banks.size, unset),
    families,
    favorites: List.filled(banks.size, unset),
  }
}

// Returns none if the value hasn't been given one of these registers.
pub fn Registers.number_of(self, value: Int) -> u32? {
  proved require 0 <= value < @value_count()

  if @numbers[value] == unset { none } else { @numbers[value] }
}

// Gives a value a free register. It only adds one to the bank if none is free.
pub fn Registers.place(edit self, value: Value) fails TooLarge {
  proved require value < @value_count()
  claim @numbers.size == old @numbers.size
  claim every other in 0..@numbers.size {
    other == value or @numbers[other] == (old @numbers)[other]
  }

  claim if succeeds {
    number = @numbers[value]
    not @free.has(number)
      and @count == max(old @count, number + 1)
      and ((old @free).has(number)
        or (number == old @count and every other: u32 { not (old @free).has(other) }))
  }

  edit favorite = @favorites[@families.find(value)]
  number =
    table_number(if @free.has(favorite) { favorite } else { @free.first_from(0) else @count })
  if favorite == unset { favorite = number }
  @free.remove(number)
  @count = max(@count, number + 1)
  @numbers[value] = number
}

// Places a block's merges that are in this bank. Those that can stay in an input's register go
// first.
pub inline fn Registers.place_merges(edit self, ssa: Ssa, block: Int, banks: [Bank], bank: Bank)
    fails TooLarge {
  proved require 0 <= block < ssa.merges.count()
    and ssa.origins.size <= banks.size
    and @serves(banks, bank)
  proved require every merge in ssa.merges.items { ssa.is_sound_merge(merge) }
  proved require every input in ssa.merge_inputs { input < ssa.origins.size }
  claim @serves(banks, bank)

  for merge in ssa.merges.row(block) {
    if banks[merge.result] != bank { continue }
    if ssa.inputs(merge).first_where(input => @free.has(@numbers[input])) is some(input) {
      @favorites[@families.find(merge.result)] = @numbers[input]
      @place(merge.result)
    }
  }

  for merge in ssa.merges.row(block) {
    if banks[merge.result] == bank and @numbers[merge.result] == unset { @place(merge.result) }
  }
}

pub fn Registers.release(edit self, value: Value) fails PassBug {
  proved require value < @value_count()

  @free.add(@number_of(value) else fail PassBug { what: "a value is read before it's made" })
}

// Frees every register apart from those that these values are in.
pub fn Registers.keep_only(edit self, values: [Value]) {
  proved require every value in values { value < @value_count() }

  _ = @free.add_range(0, @count)
  for value in values { @free.remove(@numbers[value]) }
}
