type Variable = u32 where it < 3
type BlockNumber = Int where 0 <= it < 5
data Mention { block: BlockNumber, variable: Variable, is_write: Bool }

// Follows every path forward from a block, until it meets the variable.
fn is_live(variable: u32, start: Int, edges: [(Int, Int)], mentions: [Mention]) -> Bool {
  var pending: List<Int> = [start], seen = Set<Int>()
  while pending.pop() is some(block) {
    if not seen.add(block) { continue }
    match mentions.first_where(m => m.block == block and m.variable == variable) {
      some(first) => if not first.is_write { return true }
      none => pending.extend(edges.filter(edge => edge.0 == block).map(edge => edge.1))
    }
  }

  false
}

test "liveness agrees with following every path" (
  links: List<(BlockNumber, BlockNumber)>,
  mentions: List<Mention>,
) {
  edges = links.map(((from, to)) => (Int(from), Int(to)))
  predecessors = grouped(5, links.map(((from, to)) => (u32(to), u32(from))))
  var noted = Mentions.new(3, 5)
  for Mention { block, variable, is_write } in mentions.sorted_by(m => m.block) {
    if is_write { noted.note_write(variable, block) } else { noted.note_read(variable, block) }
  }

  live = noted.live_at_starts(predecessors, 5 * 3)
  for block in 0..5 {
    expect live.row(block)
      == [u32(0), 1, 2].filter(variable => is_live(variable, block, edges, mentions))
  }

  // The limit is exact.
  expect noted.live_at_starts(predecessors, live.items.size) succeeds
  if live.items.size > 0 {
    expect noted.live_at_starts(predecessors, live.items.size - 1) fails TooManyLiveValues { .. }
  }
}
