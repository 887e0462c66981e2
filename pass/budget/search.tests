import fnv
import ../../processor/bytecode { encode }
import ../../tests/helpers { drawing_of, no_budget, with_visible_waits }
import ../../tests/plain_processor { observe }
import ../../tests/random_shaders { Trial, random_trial }
import ../../tests/random_sums { random_sum }
import ../analysis { analyze }
import ../limits { SharedBudget }
import ../lower { lower }

// Reading look-ups again is proved to do no worse than these results, so they mustn't get worse
// unnoticed. A change that's meant to improve them has to take new digests.
test "the results that only make settings again are pinned, byte for byte" {
  (has_tables, digest) = each((false, 1718526237), (true, 1372786232))
  var code = List<u8>()
  for seed in 0..500 {
    analysis = analyze(random_trial(seed, has_tables).shader)
    usual = lower_as_usual(analysis)
    for budget in 0..min(usual.shared.count, 5) {
      fitted = best_without_look_ups(analysis, usual, limits_for(analysis, usual, budget))
      code.extend(encode((fitted else panic("one result always passes")).shader))
    }
  }

  expect fnv.hash_32(code) == digest
}

// The private registers that the pass would need if it never put anything off.
fn private_without_delay(analysis: Analysis, budget: SharedBudget) -> Int {
  written = lower_as_usual(analysis, may_delay: false)
  if written.shared.count <= budget { return written.private_count }
  limits = limits_for(analysis, written, budget)
  fitted = best_of_one_order(analysis, written, limits)
  (fitted else panic("one result always passes")).shader.registers().private
}

test "putting work off never costs a private register, and either order draws the same" {
  for seed in 0..1000 {
    plain = random_trial(seed, has_tables: seed % 4 == 0)
    trial = Trial { ..plain, shader: if seed % 2 == 0 { plain.shader } else { random_sum(seed) } }
    (analysis, seen) = (analyze(trial.shader), observe(trial))
    for budget in [0, 1, 2, 4, 8, no_budget] {
      fitted = lower(analysis, budget)
      excess = max(fitted.registers().private - private_without_delay(analysis, budget), 0)
      expect (seed, budget, excess) == (seed, budget, 0)
      expect (seed, drawing_of(fitted, trial)) == (seed, seen.drawing)
    }
  }
}

test "with little memory for steps, or none, there's still a result that draws the same" {
  var cut_count = 0
  for seed in 0..600 {
    trial = random_trial(seed, has_tables: true)
    analysis = analyze(with_visible_waits(trial.shader))
    (usual, seen) = (lower_as_usual(analysis), observe(Trial { ..trial, shader: analysis.shader }))
    budget = seed % 4
    if usual.shared.count <= budget { continue }
    limits = limits_for(analysis, usual, budget)
    max_steps = usual.draft.ssa.steps.items.size * (seed % 7) / 4
    fitted = best_of_both_orders(analysis, usual, Limits { ..limits, max_steps })
    if fitted.shader != lower(analysis, budget) { cut_count += 1 }
    expect (seed, drawing_of(fitted.shader, trial)) == (seed, seen.drawing)
  }

  expect cut_count >= 100
}
