// Many short lists, kept end to end in two allocations.

pub type Rows<T: Plain> { pub items: List<T> = [], starts: List<u32> = [0] }

pub fn Rows.new() -> Rows<T> { Rows {} }

// Puts each pair's item in the row that it names. A row's items keep their order.
pub fn grouped(row_count: Size, pairs: [(u32, u32)]) -> Rows<u32> {
  var starts = List.filled(row_count + 1, u32(0))
  for (row, _) in pairs { starts[row] += 1 }
  for row in 0..row_count { starts[row + 1] += starts[row] }

  // Each row is filled from its end, which leaves `starts` pointing at its start.
  var items = List.filled(pairs.size, u32(0))
  for (row, item) in reverse pairs {
    starts[row] -= 1
    items[starts[row]] = item
  }

  Rows { items, starts }
}

// Makes a row of the items that were pushed since the last one.
pub fn Rows.end_row(edit self) { @starts.push(u32(@items.size)) }

// Returns how many items come before a row. `number` may be the number of rows.
pub inline fn Rows.start(self, number: Int) -> Int { @starts[number] }

pub inline fn Rows.row(self, number: Int) -> [T] {
  claim identical(result, @spec_row(number))

  @items[@starts[number]..@starts[number + 1]]
}

// A row, for claims. One that isn't there is empty.
pub spec fn Rows.spec_row(self, number: Int) -> [T] {
  if 0 <= number < @starts.size - 1 and @starts[number] <= @starts[number + 1] <= @items.size {
    @items[@starts[number]..@starts[number + 1]]
  } else {
    []
  }
}
