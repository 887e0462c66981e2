type Node = u32 where it < 8

test "each chain is as short as can be" (pairs: List<(Node, Node)>) {
  links = pairs.map(((cause, effect)) => Link { cause, effect })
  spread = Spread.of(8, links, 0, _ => false)

  // After n passes, `found` has the nodes that are within n links of the root.
  var found: List<u32> = [0]
  for length in 1..=8 {
    for node in 0..8 {
      expect found.has(u32(node)) == (1 <= spread.chain(u32(node)).size <= length)
    }

    found += links.filter(link => found.has(link.cause)).map(link => link.effect)
    found = Set.of(found).keys()
  }
}
