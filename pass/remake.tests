import ../tests/helpers { drawing_of, no_budget, with_visible_waits }
import ../tests/plain_processor { observe }
import ../tests/random_shaders { Trial, random_trial }
import ./analysis { analyze }
import ./budget/fitted { attempt }
import ./carried { without_carrying_merges }
import ./roles { Scope, roles_for }
import ./usual { lower_as_usual }

test "every plan for making values again draws the same, and costs no private register" {
  scope = each(Scope.all)
  var full_count = 0, carried_count = 0
  for seed in 0..2000 {
    trial = random_trial(seed, has_tables: scope is :look_ups)
    analysis = analyze(with_visible_waits(trial.shader))
    (usual, seen) = (lower_as_usual(analysis), observe(Trial { ..trial, shader: analysis.shader }))
    draft = without_carrying_merges(usual.draft, analysis.flow, scope)
    if draft.ssa.merges.items.size < usual.draft.ssa.merges.items.size { carried_count += 1 }
    roles = roles_for(scope, draft, analysis.flow)
    choices = reaches_to_try(draft, analysis.flow, roles, seed % 40)
    if choices.size >= 4 { full_count += 1 }
    for reach in choices {
      remade =
        remake(draft, analysis.flow, roles, reach, 100_000, 100_000) else panic("that's plenty")
      fitted = attempt(remade, analysis, no_budget) else panic("it's a small shader")
      expect (seed, fitted.shader.registers().private) == (seed, usual.private_count)
      expect (seed, drawing_of(fitted.shader, trial)) == (seed, seen.drawing)
    }
  }

  expect full_count >= 10 and carried_count >= 10
}
