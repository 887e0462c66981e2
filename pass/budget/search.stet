// Fits a shader into fewer shared registers than it would usually take.
//
// Several results are tried, and a `Contest` keeps the best that's within the budget's limits.
// `best_of_both_orders` calls `best_of_one_order` for the usual order of the pixels' steps, and
// then, through `best_of_written_order`, for the order as written. Each order tries these in turn,
// and the first four are `best_without_look_ups`:
//
// 1. Making settings again, by each plan, and displacing what still doesn't fit.
// 2. If there's no result yet, displacing values from the shader as it was written.
// 3. Renaming the extra registers.
// 4. If there's still no result, the original.
// 5. Making the other look-ups again too, by each plan.
//
// If 1 displaces nothing, the search ends there. 1, 2 and 5 are skipped if there's no memory for
// them. 3 and 4 are there so that one result always passes: renaming keeps every limit, unless it
// takes more private registers than the original, and in that case the original does.

must not panic

import ../allocate { allocate_shared }
import ../analysis { Analysis }
import ../carried { without_carrying_merges }
import ../flow { Flow }
import ../limits { PassBug, TooLarge, TooManyLiveValues }
import ../registers { Draft }
import ../remake { reaches_to_try, remake }
import ../roles { is_shared_look_up, roles_for_look_ups, roles_for_settings }
import ../usual { Usual, lower_as_usual }
import ./contest { Contest, is_no_worse, takes_no_more }
import ./fitted { Fitted, attempt, unchanged }
import ./renaming { with_extras_renamed }
import ./result_limits { Limits, limits_for }

// Putting a calculation off keeps its shared operands for longer, which a budget may not have room
// for. So the order as written gets a turn too, unless it couldn't win with no budget at all.
pub fn best_of_both_orders(analysis: Analysis, take usual: Usual, limits: Limits) -> Fitted
    fails PassBug | TooLarge | TooManyLiveValues {
  proved require usual.fits(analysis.flow)
  claim if succeeds { limits.allow(result) }
  claim if succeeds {
    is_no_worse(result, best_without_look_ups(analysis, old usual, limits))
      and takes_no_more(result, best_of_one_order(analysis, old usual, limits))
      and if (old usual).is_delayed()
          and result.shader.registers().private > limits.private_as_written {
            takes_no_more(result, best_of_written_order(analysis, limits))
          }
  }

  is_delayed = usual.is_delayed()
  var contest = Contest.new(limits, best_of_one_order(analysis, usual, limits))
  is_unbeatable = contest.is_settled()
    or (contest.best is some(best) and best.shader.registers().private < limits.private_as_written)
  if is_delayed and not is_unbeatable { contest.enter(best_of_written_order(analysis, limits)) }
  contest.winner()
}

// Returns what the pass would make of a shader if it never put anything off, within these limits.
fn best_of_written_order(analysis: Analysis, limits: Limits) -> Fitted?
    fails PassBug | TooLarge | TooManyLiveValues {
  claim if succeeds and result is some(fitted) { limits.allow(fitted) }

  written = lower_as_usual(analysis, may_delay: false)
  if written.shader is some(shader) and shader.registers().shared <= limits.shared {
    fitted = Fitted { shader }
    return if limits.allow(fitted) { fitted } else { none }
  }

  own = limits_for(analysis, written, limits.shared)
  combined = Limits { ..limits, size: min(limits.size, own.size), max_steps: own.max_steps }
  best_of_one_order(analysis, written, combined)
}

// Returns the best result for one order of the pixels' steps. It takes `usual` so that its memory
// is free for the other order.
fn best_of_one_order(analysis: Analysis, take usual: Usual, limits: Limits) -> Fitted?
    fails PassBug | TooLarge {
  proved require usual.fits(analysis.flow)
  claim if succeeds and result is some(fitted) { limits.allow(fitted) }

  // Look-ups are only read again if that does better than leaving them where they are.
  claim if succeeds and best_without_look_ups(analysis, old usual, limits) is some(first) {
    result is some(fitted) and is_no_worse(fitted, first)
  }

  var contest = Contest.new(limits, best_without_look_ups(analysis, usual, limits))
  if not contest.is_settled()
      and limits.have_memory_for(usual)
      and has_table(usual.draft, proof_only(analysis.flow)) {
    try_look_ups(edit contest, usual.draft, analysis)
  }

  contest.into_best()
}

// Returns the best result that only makes settings again, and what's calculated from them.
fn best_without_look_ups(analysis: Analysis, usual: Usual, limits: Limits) -> Fitted?
    fails PassBug | TooLarge {
  proved require usual.fits(analysis.flow)
  claim if succeeds and result is some(fitted) { limits.allow(fitted) }

  var contest = Contest.new(limits)
  if limits.have_memory_for(usual) {
    try_settings(edit contest, usual.draft, analysis)
    if contest.is_settled() { return contest.into_best() }

    // Moving work can take more private registers than the original had, but its own order can't.
    if contest.best is none {
      contest.enter(attempt(Draft.of(analysis), analysis, limits.shared))
    }
  }

  contest.enter(with_extras_renamed(usual, analysis.flow, limits.shared))
  if contest.best is none { contest.enter(unchanged(analysis)) }
  contest.into_best()
}

// Counting shared registers is much quicker than an attempt. So a plan is passed over if an earlier
// one took no more of them, and wasn't too long.
fn try_look_ups(edit contest: Contest, usual: Draft, analysis: Analysis) fails PassBug | TooLarge {
  proved require usual.fits(analysis.flow)
  claim contest.limits == old contest.limits
  claim if old contest.best is some(earlier) {
    contest.best is some(best) and takes_no_more(best, earlier)
  }

  flow = analysis.flow
  draft = without_carrying_merges(usual, flow, with_look_ups: true)
  roles = roles_for_look_ups(draft, flow)
  var fewest = Int.max_value()
  for reach in reaches_to_try(draft, flow, roles, contest.limits.for_repeats()) {
    remade =
      remake(draft, flow, roles, reach, contest.limits.size, contest.limits.max_steps) else continue
    count = allocate_shared(remade, flow).count
    if count >= fewest { continue }
    fitted = attempt(remade, analysis, contest.limits.shared) else continue
    if fitted.shader.instructions.size <= contest.limits.size { fewest = count }
    contest.enter(fitted)
    if fewest <= contest.limits.shared { return }
  }
}

// Whether there's a shared look-up other than a setting at a literal index.
fn has_table(draft: Draft, flow: ProofOnly<Flow>) -> Bool {
  proved require draft.fits(flow)

  draft.ssa.steps.items.any(step => {
    is_shared_look_up(step, draft.banks)
      and (step.op is :load or draft.banks[step.operands[0]] is not :literal)
  })
}

fn try_settings(edit contest: Contest, usual: Draft, analysis: Analysis) fails PassBug | TooLarge {
  proved require usual.fits(analysis.flow)
  claim contest.limits == old contest.limits

  flow = analysis.flow
  draft = without_carrying_merges(usual, flow)
  roles = roles_for_settings(draft, proof_only(flow))
  for reach in reaches_to_try(draft, flow, roles, contest.limits.for_repeats()) {
    remade =
      remake(draft, flow, roles, reach, contest.limits.size, contest.limits.max_steps) else continue
    contest.enter(attempt(remade, analysis, contest.limits.shared))
    if contest.is_settled() { return }
  }
}
