type Row = u32 where it < 5

test "grouping agrees with a filter" (pairs: List<(Row, u32)>) {
  rows = grouped(5, pairs.map(((row, item)) => (u32(row), item)))
  for number in 0..5 {
    expect rows.row(number) == pairs.filter(pair => pair.0 == number).map(pair => pair.1)
  }
}

test "rows can be built one at a time" {
  var rows = Rows<u8>.new()
  rows.end_row()
  rows.push(1)
  rows.push(2)
  rows.end_row()
  expect rows.row(0).is_empty() and rows.row(1) == [1, 2]
}
