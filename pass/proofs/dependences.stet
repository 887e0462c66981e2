// What's known of the graph's nodes and links, apart from the rules.

part of dependences

// Whether every number in the graph stands for something in this shader.
pub spec fn Dependences.fits(self, flow: Flow, ssa: Ssa) -> Bool {
  @spread.root == ssa.origins.size
    and @spread.node_count() == ssa.origins.size + @facts.size
    and every fact in @facts { is_in_text(fact, flow) }
    and every link in @spread.links { is_sound_link(link, ssa, @facts.size) }
    and every wait in @waits {
      wait.is_split < @spread.node_count() and wait.is_split != @spread.root
    }
}

pub spec fn is_in_text(fact: Fact, flow: Flow) -> Bool {
  match fact {
    :splits(at) | :some_continue(at) | :some_break(at) | :some_stop(at) => at < flow.text_size()
    :pixels_differ | :any_of => true
  }
}

// No link leads to a literal, and the root leads only to results that are each pixel's own.
pub spec fn is_sound_link(link: Link, ssa: Ssa, fact_count: Int) -> Bool {
  root = ssa.origins.size
  link.cause < root + fact_count
    and link.effect < root + fact_count
    and ssa.origins.get(link.effect) is not some(:literal(_))
    and if link.cause == root {
      any step in ssa.steps.items {
        step.result == link.effect and step.op.kind is :per_pixel | :atomic_edit
      }
    }
}

// Whether the node has been made, and isn't the root.
spec fn Walk.has(self, node: Node) -> Bool { node < @ssa.origins.size or @is_fact(node) }

spec fn Walk.is_fact(self, node: Node) -> Bool { 0 < node - @ssa.origins.size < @facts.size }

spec fn Walk.has_all(self, absent: Absences) -> Bool {
  @has(absent.in_other_arm)
    and @has(absent.skipping)
    and @has(absent.left_loop)
    and @has(absent.outside_loop)
    and @has(absent.stopped)
}

spec fn Walk.has_landings(self, landings: Landings) -> Bool {
  @has(landings.apart_at_next)
    and @has(landings.left_at_next)
    and @has(landings.stopped_at_next)
    and @has(landings.apart_after_loop)
    and @has(landings.stopped_after_loop)
}

spec fn are_in_text(jumps: Jumps, flow: Flow) -> Bool {
  is_before_end(jumps.skip_round, flow)
    and is_before_end(jumps.leave_loop, flow)
    and is_before_end(jumps.stop, flow)
}

spec fn is_before_end(jump: u32?, flow: Flow) -> Bool {
  if jump is some(at) { at < flow.text_size() } else { true }
}

spec fn Walk.knows(self, blocks: [BlockFacts]) -> Bool {
  every block, facts in blocks { @knows_block(facts, block) }
}

spec fn Walk.knows_block(self, facts: BlockFacts, block: Int) -> Bool {
  @knows_all(facts)
    and if @flow.blocks.get(block - 1) is some(before) and before.exit is :begin_loop {
      @starts_loop(facts)
    }
}

spec fn Walk.knows_all(self, facts: BlockFacts) -> Bool {
  @has_all(facts.absent)
    and @has_landings(facts.landings)
    and are_in_text(facts.jumps, @flow)
    and @has(facts.arrive_apart)
    and @has(facts.splits)
}

// The start of a loop has four facts of its own, which can take more links.
spec fn Walk.starts_loop(self, facts: BlockFacts) -> Bool {
  @is_fact(facts.absent.left_loop)
    and @is_fact(facts.absent.stopped)
    and @is_fact(facts.landings.apart_after_loop)
    and @is_fact(facts.landings.stopped_after_loop)
}

spec fn Walk.extends(self, before: Walk) -> Bool {
  identical(@flow, before.flow) and identical(@ssa, before.ssa) and @facts.size >= before.facts.size
}
