// Spreads variation through a graph of dependences, and remembers how it got to each node.

must not panic

// If `cause` varies, so does `effect`.
pub data Link { cause: u32, effect: u32 }

// How variation first got to a node: by which link, and after how many links in all.
data Arrival { link: u32, distance: u32 }

pub type Spread { pub readonly links: List<Link>, pub readonly root: u32, arrivals: List<Arrival?> }
  claim @root < @arrivals.size and @arrivals[@root] is not none
  claim every node in 0..@arrivals.size { node == @root or is_explained(node, @links, @arrivals) }

// Whether a node that varies has a link from another that varies, and is nearer to the root.
spec fn is_explained(node: Int, links: [Link], arrivals: [Arrival?]) -> Bool {
  arrival = arrivals[node] else return true
  if arrival.link >= links.size { return false }
  link = links[arrival.link]
  link.effect == node
    and link.cause < arrivals.size
    and arrivals[link.cause] is some(earlier)
    and earlier.distance < arrival.distance
}

pub spec fn Spread.node_count(self) -> Int { @arrivals.size }

pub fn Spread.varies(self, node: u32) -> Bool {
  proved require node < @node_count()

  @arrivals[node] is not none
}

// The same, for claims. A node that isn't there doesn't vary.
pub spec fn Spread.has(self, node: u32) -> Bool {
  node < @arrivals.size and @arrivals[node] is not none
}

pub spec fn Spread.implies(self, cause: u32, effect: u32) -> Bool {
  not @has(cause) or @has(effect)
}

spec fn are_within(links: [Link], node_count: Int) -> Bool {
  links.size <= u32.max_value()
    and every link in links { link.cause < node_count and link.effect < node_count }
}

spec fn unreached(arrivals: [Arrival?]) -> Int { arrivals.count(arrival => arrival is none) }

// Searches breadth first from `root`, the one node that varies without a cause. A hidden node adds
// nothing to the length of a chain.
pub fn Spread.of(
  node_count: u32,
  take links: List<Link>,
  root: u32,
  is_hidden: pure fn(u32) -> Bool,
) -> Spread {
  proved require root < node_count and are_within(links, node_count)
  claim never panics
  claim terminates
  claim result.links == old links and result.root == root and result.node_count() == node_count

  // Nothing that depends on something varying is left as shared.
  claim result.has(root) and every link in result.links { result.implies(link.cause, link.effect) }

  // Nothing varies without a cause.
  claim every node: u32 {
    if result.has(node) {
      node == root or any link in result.links { link.effect == node }
    }
  }

  chains = LinkChains.of(node_count, links)
  var arrivals = List<Arrival?>.filled(node_count, none)
  arrivals[root] = Arrival { link: 0, distance: 0 }
  var queue = Deque.of([root])
  while queue.pop_front() is some(cause) {
    invariant every node in queue { node < node_count and arrivals[node] is not none }
    invariant every arrival in arrivals {
      if arrival is some(found) { found.distance + unreached(arrivals) < node_count }
    }

    // A link that's yet to be followed has its cause in the queue.
    invariant every link in links {
      arrivals[link.cause] is none or arrivals[link.effect] is not none or queue.has(link.cause)
    }

    decreases unreached(arrivals) + queue.size

    reached = arrivals[cause] else panic("only a node that varies is queued")
    spec work = unreached(arrivals) + queue.size
    var left = chains.last[cause]
    while left > 0 {
      invariant arrivals[cause] == reached and unreached(arrivals) + queue.size == work
      invariant left <= links.size and (left == 0 or links[left - 1].cause == cause)

      // The links from this node that are already behind `left` have been followed.
      invariant every k in left..links.size {
        if links[k].cause == cause { arrivals[links[k].effect] is not none }
      }

      invariant every link in links {
        arrivals[link.cause] is none
          or arrivals[link.effect] is not none
          or link.cause == cause
          or queue.has(link.cause)
      }

      decreases left

      effect = links[left - 1].effect
      if arrivals[effect] is none {
        arrivals[effect] = Arrival { link: left - 1, distance: reached.distance + 1 }
        if is_hidden(effect) { queue.push_front(effect) } else { queue.push_back(effect) }
      }

      left = chains.previous[left - 1]
    }
  }

  Spread { links, root, arrivals }
}

// Returns a chain from a node back to the root, or nothing if the node doesn't vary. No other has
// fewer nodes that aren't hidden.
pub fn Spread.chain(self, node: u32) -> List<u32> {
  proved require node < @node_count()
  claim terminates
  claim result.is_empty() == not @varies(node)
  claim if @varies(node) { result[0] == node and result[result.size - 1] == @root }
  claim every i in 1..result.size { @links.has(Link { cause: result[i], effect: result[i - 1] }) }

  if not @varies(node) { return [] }
  var chain: List<u32> = [node], last = node
  while last != @root {
    invariant chain.size > 0 and chain[0] == node and chain[chain.size - 1] == last
    decreases Int(@arrivals[last]?.distance else 0)

    arrival = @arrivals[last] else panic("a cause varies")
    last = @links[arrival.link].cause
    chain.push(last)
  }

  chain
}

// Threads the links that have the same cause into a chain, from the last to the first. Links are
// counted from 1 here, and 0 ends a chain.
type LinkChains { last: List<u32>, previous: List<u32> }

// Whether `number` is the last of the first `count` links that has this cause.
spec fn is_last_from(number: Int, cause: Int, links: [Link], count: Int) -> Bool {
  0 <= number <= count <= links.size
    and (number == 0 or links[number - 1].cause == cause)
    and every k in number..count { links[k].cause != cause }
}

fn LinkChains.of(node_count: Size, links: [Link]) -> LinkChains {
  proved require are_within(links, node_count)
  claim result.last.size == node_count and result.previous.size == links.size
  claim every node in 0..node_count { is_last_from(result.last[node], node, links, links.size) }
  claim every k in 0..links.size { is_last_from(result.previous[k], links[k].cause, links, k) }

  var last = List.filled(node_count, u32(0)), previous = List<u32>()
  for count, link in links {
    previous.push(last[link.cause])
    last[link.cause] = u32(count + 1)
  }

  LinkChains { last, previous }
}
