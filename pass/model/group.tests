import ../../tests/helpers { Drawing }
import ../../tests/plain_processor { observe }
import ../../tests/random_shaders { random_trial }
import ../../tests/shader_text { shader_from }
import ../analysis { analyze }

// The proof is about the model, so this is what ties it to the shader's own instructions.
test "the model draws, differs and hangs just as the plain processor does" {
  for seed in 0..600 {
    trial = random_trial(seed)
    (analysis, seen) = (analyze(trial.shader), observe(trial))
    ran = run(analysis, trial.pixels, trial.uniforms, 1_000_000)
    drawing = Drawing { outputs: ran.world.outputs, memory: ran.world.memory }
    expect (seed, drawing) == (seed, seen.drawing)
    expect (seed, ran.split_waits.map(at => Int(at))) == (seed, seen.split_waits)

    differing = Set.of(ran.differing)
    for step in analysis.ssa.steps.items {
      if step.op.has_result() {
        expect (seed, differing.has(step.result)) == (seed, seen.differing_results.has(step.at))
      }

      for i, input in step.inputs() {
        if seen.differing_operands.has((step.at, i)) { expect differing.has(input) }
      }
    }
  }
}

test "pixels that leave a loop at different times meet apart, even with the same value" {
  analysis = analyze(
    shader_from(
      "r0 = input 0; loop; r1 = move 5; r0 = sub r0, 1; if r0; else; break; end; end; output r1"
    )
  )
  expect run(analysis, [[2], [2]], [], 100).met_apart.is_empty()

  ran = run(analysis, [[1], [2]], [], 100)
  expect ran.met_apart.map(value => analysis.ssa.origins[value]) == [:merge(7, 1)]
  expect ran.world.outputs == [[5], [5]]
}

test "a run that never ends is cut off, with what it has seen so far" {
  ran = run(analyze(shader_from("r0 = pixel; loop; if r0; wait; end; end")), [[], []], [], 5)
  expect ran.runs.size == 5 and ran.split_waits == [3]
}
