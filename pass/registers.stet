// Hands out the registers of one bank, and tries to save copies as it does.

import bitset { BitSet }
import graph { UnionFind }
import ./analysis { Analysis }
import ./flow { Flow }
import ./ssa { Ssa, Value }

// Where a value is kept.
pub type Bank = literal | shared | private

pub fn banks_of(analysis: Analysis) -> List<Bank> {
  List.filled_by(analysis.ssa.origins.size, value => {
    if analysis.ssa.origins[value] is :literal(_) { return Bank.literal }
    if analysis.dependences.spread.varies(u32(value)) { Bank.private } else { Bank.shared }
  })
}

const unset = u32.max_value()

// A family is a merge and its inputs, and `favorites` has the register that each would like. Every
// input that's in its merge's register saves a copy.
pub type Registers {
  pub readonly count: Size = 0,
  numbers: List<u32>,
  free: BitSet = BitSet.new(),
  families: UnionFind,
  favorites: List<u32>,
}

pub fn Registers.new(ssa: Ssa, flow: Flow, banks: [Bank], bank: Bank) -> Registers {
  var families = UnionFind.new()
  for block in 0..flow.blocks.size {
    ssa.each_handover(flow, block, (result, input) => {
      if banks[result] == bank and banks[input] == bank { _ = families.union(result, input) }
    })
  }

  Registers {
    numbers: List.filled(banks.size, unset),
    families,
    favorites: List.filled(banks.size, unset),
  }
}

// Returns none if the value hasn't been given one of these registers.
pub fn Registers.number_of(self, value: Int) -> u32? {
  if @numbers[value] == unset { none } else { @numbers[value] }
}

// Gives a value a free register. It only adds one to the bank if none is free.
pub fn Registers.place(edit self, value: Value) {
  edit favorite = @favorites[@families.find(value)]
  number = if @free.has(favorite) { favorite } else { u32(@free.first_from(0) else @count) }
  if favorite == unset { favorite = number }
  @free.remove(number)
  @count = max(@count, Int(number) + 1)
  @numbers[value] = number
}

// Places a block's merges that are in this bank. Those that can stay in an input's register go
// first.
pub fn Registers.place_merges(edit self, ssa: Ssa, block: Int, is_in_bank: fn(Value) -> Bool) {
  for merge in ssa.merges.row(block) {
    if not is_in_bank(merge.result) { continue }
    if ssa.inputs(merge).first_where(input => @free.has(@numbers[input])) is some(input) {
      @favorites[@families.find(merge.result)] = @numbers[input]
      @place(merge.result)
    }
  }

  for merge in ssa.merges.row(block) {
    if is_in_bank(merge.result) and @numbers[merge.result] == unset { @place(merge.result) }
  }
}

pub fn Registers.release(edit self, value: Value) { @free.add(@numbers[value]) }

// Frees every register apart from those that these values are in.
pub fn Registers.keep_only(edit self, values: [Value]) {
  _ = @free.add_range(0, @count)
  for value in values { @free.remove(@numbers[value]) }
}
