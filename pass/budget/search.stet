// Fits a shader into fewer shared registers than it would usually take.
//
// Several results are tried, and a `Contest` keeps the best that's within the budget's limits.
// `best_of_both_orders` calls `best_of_one_order` for the usual order of the pixels' steps, and
// then, through `best_of_written_order`, for the order as written. Each order tries these in turn,
// and the first four are `best_without_look_ups`:
//
// 1. Making settings again, by each plan, and displacing what still doesn't fit.
// 2. If there's no result yet, displacing values from the shader as it was written.
// 3. Renaming the extra registers.
// 4. If there's still no result, the original.
// 5. Making the other look-ups again too, by each plan.
//
// If 1 displaces nothing, the search ends there. 1, 2 and 5 are skipped if there's no memory for
// them. 3 and 4 are there so that one result always passes: renaming keeps every limit, unless it
// takes more private registers than the original, and in that case the original does.

must not panic

import ../allocate { allocate_shared }
import ../analysis { Analysis }
import ../carried { without_carrying_merges }
import ../draft { Draft }
import ../flow { Flow }
import ../limits { PassBug, TooLarge, TooManyLiveValues }
import ../remake { reaches_to_try, remake }
import ../roles { Scope, is_shared_look_up, roles_for }
import ../usual { Usual, lower_as_usual }
import ./contest { Contest, is_no_worse, takes_no_more }
import ./fitted { Fitted, attempt, unchanged }
import ./renaming { with_extras_renamed }
import ./result_limits { Limits, limits_for }

// Putting a calculation off keeps its shared operands for longer, which a budget may not have room
// for. So the order as written gets a turn too, unless it couldn't win with no budget at all.
pub fn best_of_both_orders(analysis: Analysis, take usual: Usual, limits: Limits) -> Fitted
    fails PassBug | TooLarge | TooManyLiveValues {
  proved require usual.fits(analysis.flow)
  claim if succeeds { limits.allow(result) }
  claim if succeeds {
    is_no_worse(result, best_without_look_ups(analysis, old usual, limits))
      and takes_no_more(result, best_of_one_order(analysis, old usual, limits))
      and if (old usual).is_delayed()
          and result.shader.registers().private > limits.private_as_written {
            takes_no_more(result, best_of_written_order(analysis, limits))
          }
  }

  is_delayed = usual.is_delayed()
  var contest = Contest.new(limits, best_of_one_order(analysis, usual, limits))
  is_unbeatable = contest.is_settled()
    or (contest.best is some(best) and best.shader.registers().private < limits.private_as_written)
  if is_delayed and not is_unbeatable { contest.enter(best_of_written_order(analysis, limits)) }
  contest.winner()
}

// Returns what the pass would make of a shader if it never put anything off, within these limits.
fn best_of_written_order(analysis: Analysis, limits: Limits) -> Fitted?
    fails PassBug | TooLarge | TooManyLiveValues {
  claim if succeeds and result is some(fitted) { limits.allow(fitted) }

  written = lower_as_usual(analysis, may_delay: false)
  if written.shader is some(shader) and shader.registers().shared <= limits.shared {
    fitted = Fitted { shader }
    return if limits.allow(fitted) { fitted } else { none }
  }

  own = limits_for(analysis, written, limits.shared)
  combined = Limits { ..limits, size: min(limits.size, own.size), max_steps: own.max_steps }
  best_of_one_order(analysis, written, combined)
}

// Returns the best result for one order of the pixels' steps. It takes `usual` so that its memory
// is free for the other order.
fn best_of_one_order(analysis: Analysis, take usual: Usual, limits: Limits) -> Fitted?
    fails PassBug | TooLarge {
  proved require usual.fits(analysis.flow)
  claim if succeeds and result is some(fitted) { limits.allow(fitted) }

  // Look-ups are only read again if that does better than leaving them where they are.
  claim if succeeds and best_without_look_ups(analysis, old usual, limits) is some(first) {
    result is some(fitted) and is_no_worse(fitted, first)
  }

  var contest = Contest.new(limits, best_without_look_ups(analysis, usual, limits))
  if not contest.is_settled()
      and limits.have_memory_for(usual)
      and has_table(usual.draft, proof_only(analysis.flow)) {
    try_plans(edit contest, :look_ups, usual.draft, analysis)
  }

  contest.into_best()
}

// Returns the best result that only makes settings again, and what's calculated from them.
fn best_without_look_ups(analysis: Analysis, usual: Usual, limits: Limits) -> Fitted?
    fails PassBug | TooLarge {
  proved require usual.fits(analysis.flow)
  claim if succeeds and result is some(fitted) { limits.allow(fitted) }

  var contest = Contest.new(limits)
  if limits.have_memory_for(usual) {
    try_plans(edit contest, :settings, usual.draft, analysis)
    if contest.is_settled() { return contest.into_best() }

    // Moving work can take more private registers than the original had, but its own order can't.
    if contest.best is none {
      contest.enter(attempt(Draft.of(analysis), analysis, limits.shared))
    }
  }

  contest.enter(with_extras_renamed(usual, analysis.flow, limits.shared))
  if contest.best is none { contest.enter(unchanged(analysis)) }
  contest.into_best()
}

// Whether there's a shared look-up other than a setting at a literal index.
fn has_table(draft: Draft, flow: ProofOnly<Flow>) -> Bool {
  proved require draft.fits(flow)

  draft.ssa.steps.items.any(step => {
    is_shared_look_up(step, draft.banks)
      and (step.op is :load or draft.banks[step.operands[0]] is not :literal)
  })
}

// ## Trying the plans for making values again

// Enters a result for each plan that's worth an attempt, from the one that moves the least work.
fn try_plans(edit contest: Contest, scope: Scope, usual: Draft, analysis: Analysis)
    fails PassBug | TooLarge {
  proved require usual.fits(analysis.flow)
  claim contest.limits == old contest.limits
  claim if old contest.best is some(earlier) {
    contest.best is some(best) and takes_no_more(best, earlier)
  }

  flow = analysis.flow
  limits = contest.limits
  draft = without_carrying_merges(usual, flow, scope)
  roles = roles_for(scope, draft, flow)
  var fewest_shared: u32? = none
  for reach in reaches_to_try(draft, flow, roles, limits.for_repeats()) {
    remade = remake(draft, flow, roles, reach, limits.size, limits.max_steps) else continue
    shared = count_to_compare(scope, remade, flow)
    if shared is some(count) and fewest_shared is some(fewest) and count >= fewest { continue }
    fitted = attempt(remade, analysis, limits.shared) else continue
    if fitted.shader.instructions.size <= limits.size { fewest_shared = shared }
    contest.enter(fitted)
    if has_tried_enough(scope, contest, fewest_shared) { return }
  }
}

// Counting shared registers is much quicker than an attempt. So a plan for look-ups is passed over
// if an earlier one took no more of them, and wasn't too long. No plan for settings is.
fn count_to_compare(scope: Scope, remade: Draft, flow: Flow) -> u32? fails PassBug | TooLarge {
  proved require remade.fits(flow)

  match scope {
    :settings => none
    :look_ups => allocate_shared(remade, flow).count
  }
}

// Plans for settings are tried until the best result displaces nothing. Those for look-ups are
// tried until one fits the budget and isn't too long, whether or not its result wins.
fn has_tried_enough(scope: Scope, contest: Contest, fewest_shared: u32?) -> Bool {
  match scope {
    :settings => contest.is_settled()
    :look_ups => fewest_shared is some(fewest) and fewest <= contest.limits.shared
  }
}
