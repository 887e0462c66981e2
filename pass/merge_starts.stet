// Finds where each shared merge has to be given its register.
//
// That's usually where its paths meet. The copies into it come earlier, but the pixels all take the
// same path to a shared merge, so none is left behind to run anything in between.
//
// Pixels that will never get there are the exception. If a jump is in the first arm of an `if` that
// splits the group, the else arm runs after the jump's copies and before the merge. So the register
// is held from the start of that arm.

must not panic

import ./analysis { Analysis }
import ./flow { Construct }
import ./limits { TooLarge }
import ./rows { Rows, grouped, is_table }

// Returns a row for each block, with the blocks whose shared merges are held from its start.
pub fn merge_starts(analysis: Analysis) -> Rows<u32> fails TooLarge {
  claim if succeeds {
    is_table(result, analysis.flow.blocks.size, analysis.flow.blocks.size)
  }

  flow = analysis.flow
  var pairs = List.filled_by(flow.blocks.size, block => (u32(block), u32(block)))
  for branch in flow.constructs {
    invariant pairs.size == flow.blocks.size
    invariant every pair in pairs { pair.0 < pairs.size and pair.1 < pairs.size }

    around = loop_split_by(branch, analysis) else continue
    for meeting in [around.middle + 1, around.closing + 1] {
      if jumps_from_first_arm(branch, flow.predecessors(meeting)) {
        pairs[meeting].0 = min(pairs[meeting].0, branch.middle + 1)
      }
    }
  }

  grouped(flow.blocks.size, pairs)
}

// Returns the innermost loop around a construct, if that's an `if` with a varying condition.
fn loop_split_by(branch: Construct, analysis: Analysis) -> Construct? {
  proved require branch.opening < analysis.flow.blocks.size
  claim if result is some(around) { analysis.flow.constructs.has(around) }

  opening = analysis.flow.blocks[branch.opening]
  if opening.exit is not :begin_if or analysis.sharing(:operand(opening.end, 0)) != :varying {
    return none
  }

  analysis.flow.constructs.get(try opening.in_loop)
}

fn jumps_from_first_arm(branch: Construct, ways_in: [u32]) -> Bool {
  ways_in.get(ways_in.partition_point(way => way <= branch.opening)) is some(way)
    and way < branch.middle
}
