// Finds the merges that only pass on a source, such as a setting, so that it can be made again too.
//
// A register that a loop writes always gets a merge after it. If that's shared, and every path
// brings the same setting, then its readers can read the setting itself. The same goes for a value
// that's calculated from sources, and for other look-ups: the pixels all get to a shared merge at
// once, so no later round has changed an index. Writes to memory are left to `roles`.

must not panic

import ./draft { Draft }
import ./flow { Flow }
import ./limits { TooLarge }
import ./roles { Scope, is_shared_look_up }
import ./simplify { simplify }
import ./ssa { Step }

// The values keep their numbers.
pub fn without_carrying_merges(draft: Draft, flow: Flow, scope: Scope) -> Draft fails TooLarge {
  proved require draft.fits(flow)
  claim if succeeds { result.fits(flow) }

  Draft { ssa, banks, .. } = draft
  var is_from_sources = banks.map(bank => bank is :literal)
  var originals = List.filled_by(banks.size, value => u32(value))
  var direct = draft.without_steps()
  for block in 0..flow.blocks.size {
    invariant direct.grows_from(ssa, flow) and direct.ssa.steps.count() == block
    invariant every original in originals { original < banks.size }

    for merge in ssa.merges.row(block) {
      invariant every original in originals { original < banks.size }

      first = originals[ssa.inputs(merge)[0]]
      if banks[merge.result] is :shared
          and is_from_sources[first]
          and ssa.inputs(merge).all(input => originals[input] == first) {
        originals[merge.result] = first
      }
    }

    for step in ssa.steps.row(block) {
      invariant direct.grows_from(ssa, flow) and direct.ssa.steps.count() == block

      [a, b, c] = step.operands
      changed = Step { ..step, operands: [originals[a], originals[b], originals[c]] }
      direct.ssa.steps.push(changed)
      if scope is :look_ups and is_shared_look_up(step, banks) {
        is_from_sources[step.result] = true
      } else if step.op.kind is :calculation {
        is_from_sources[step.result] = changed.inputs().all(input => is_from_sources[input])
      }
    }

    direct.ssa.steps.end_row()
  }

  // Simplifying is most of the work, and there's often nothing for it to drop.
  if ssa.merges.items.all(merge => originals[merge.result] == merge.result) { return draft }

  direct.ssa.merge_inputs = ssa.merge_inputs.map(input => originals[input])
  Draft { ssa: simplify(direct.ssa, flow), banks: direct.banks, merge_starts: direct.merge_starts }
}
