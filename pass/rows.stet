// Many short lists, kept end to end in two allocations.

must not panic

import ./limits { TooLarge, table_number }

pub type Rows<T: Plain> { pub readonly items: List<T> = [], starts: List<u32> = [0] }
  where starts.size > 0
  claim @starts.is_sorted() and @starts[@starts.size - 1] <= @items.size

pub fn Rows.new() -> Rows<T> {
  claim result.count() == 0 and result.items.is_empty() and result.open_row().is_empty()

  Rows {}
}

pub inline fn Rows.count(self) -> Size { @starts.size - 1 }

// These two are for claims. A row that isn't there is empty.
pub spec fn Rows.spec_row(self, number: Int) -> [T] {
  if 0 <= number < @count() { @items[@starts[number]..@starts[number + 1]] } else { [] }
}

pub spec fn Rows.open_row(self) -> [T] { @items[@starts[@count()]..] }

// Adds an item to the row that's being built.
pub inline fn Rows.push(edit self, item: T) {
  claim @count() == (old self).count() and identical(@items, old @items + [item])
  claim identical(@open_row(), (old self).open_row() + [item])
  claim every number in 0..@count() { identical(@spec_row(number), (old self).spec_row(number)) }

  @items.push(item)
}

// Makes a row of the items that were pushed since the last one.
pub fn Rows.end_row(edit self) fails TooLarge {
  claim identical(@items, old @items)
  claim if succeeds {
    @count() == (old self).count() + 1
      and @open_row().is_empty()
      and identical(@spec_row((old self).count()), (old self).open_row())
      and every number in 0..(old self).count() {
        identical(@spec_row(number), (old self).spec_row(number))
      }
  }

  @starts.push(table_number(@items.size))
}

// Returns how many items come before a row. `number` may be the number of rows.
pub inline fn Rows.start(self, number: Int) -> Int {
  proved require 0 <= number <= @count()

  @starts[number]
}

pub inline fn Rows.row(self, number: Int) -> [T] {
  proved require 0 <= number < @count()
  claim identical(result, @spec_row(number))

  @items[@starts[number]..@starts[number + 1]]
}

// Whether there are this many rows, and all that's in them is below the limit.
pub spec fn is_table(rows: Rows<u32>, count: Int, limit: Int) -> Bool {
  rows.count() == count and every row in 0..count {
    every item in rows.spec_row(row) { item < limit }
  }
}

// The items of the pairs that name this row, in their order.
pub spec fn items_for(pairs: [(u32, u32)], row: Int) -> [u32] {
  claim result.size == pairs.count(pair => pair.0 == row)
  claim every item in result {
    any pair in pairs { pair.0 == row and pair.1 == item }
  }

  claim every pair in pairs {
    if pair.0 == row { result.has(pair.1) }
  }

  (first_row, item) = pairs.first() else return []
  if first_row == row { [item] + items_for(pairs[1..], row) } else { items_for(pairs[1..], row) }
}

// How many of the pairs name a row before this one.
spec fn count_before(pairs: [(u32, u32)], row: Int) -> Int { pairs.count(pair => pair.0 < row) }

spec fn count_in(pairs: [(u32, u32)], row: Int) -> Int { pairs.count(pair => pair.0 == row) }

// Puts each pair's item in the row that it names. A row's items keep their order.
pub fn grouped(row_count: Size, pairs: [(u32, u32)]) -> Rows<u32> fails TooLarge {
  proved require every pair in pairs { pair.0 < row_count }
  claim if succeeds {
    result.count() == row_count
      and result.items.size == pairs.size
      and every row in 0..row_count { result.spec_row(row) == items_for(pairs, row) }
  }

  _ = table_number(pairs.size)
  var starts = List.filled(table_number(row_count) + 1, u32(0))
  for at, (row, _) in pairs {
    invariant every other in 0..=row_count { starts[other] == count_in(pairs[..at], other) }

    starts[row] += 1
  }

  for row in 0..row_count {
    invariant every other in 0..=row { starts[other] == count_before(pairs, other + 1) }
    invariant every other in row + 1..=row_count { starts[other] == count_in(pairs, other) }

    proof counts_add_up(pairs, row + 1)
    starts[row + 1] += starts[row]
  }

  // Each row is filled from its end, which leaves `starts` pointing at its start.
  var items = List.filled(pairs.size, u32(0))
  for at, (row, item) in reverse pairs {
    invariant every other in 0..=row_count {
      starts[other] == count_before(pairs, other) + count_in(pairs[..at], other)
    }

    invariant every other in 0..row_count {
      starts[other] <= count_before(pairs, other + 1)
        and items[starts[other]..count_before(pairs, other + 1)] == items_for(pairs[at..], other)
    }

    starts[row] -= 1
    items[starts[row]] = item
  }

  Rows { items, starts }
}

proof fn counts_add_up(pairs: [(u32, u32)], row: Int) {
  about count_before(pairs, row)
  claim count_before(pairs, row + 1) == count_before(pairs, row) + count_in(pairs, row)
}

proof fn rows_keep_apart(pairs: [(u32, u32)], row: Int, later: Int) {
  about count_before(pairs, row), count_before(pairs, later)
  claim if row <= later { count_before(pairs, row) <= count_before(pairs, later) }
}
