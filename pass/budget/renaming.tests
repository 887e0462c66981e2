import ../../tests/helpers { drawing_of, with_visible_waits }
import ../../tests/plain_processor { observe }
import ../../tests/random_shaders { Trial, random_trial }
import ../../tests/shader_text { shader_from }
import ../analysis { analyze }
import ../usual { lower_as_usual }

// This result seldom wins, so it's tried here by itself.
test "renaming the extra registers keeps what a shader draws, in at most P + K + 1" {
  for seed in 0..1000 {
    trial = random_trial(seed)
    analysis = analyze(with_visible_waits(trial.shader))
    (usual, seen) = (lower_as_usual(analysis), observe(Trial { ..trial, shader: analysis.shader }))
    for budget in 0..min(usual.shared.count, 5) {
      fitted = with_extras_renamed(usual, analysis.flow, budget) else panic("they can be named")
      RegisterCounts { private, shared } = fitted.shader.registers()
      expect shared <= budget and private <= usual.private_count + usual.shared.count - budget + 1
      expect (seed, drawing_of(fitted.shader, trial)) == (seed, seen.drawing)
    }
  }
}

test "renaming displaces what's in the extra registers, and what the pixels work out from that" {
  analysis =
    analyze(shader_from("r0 = load 0; r1 = load 1; r2 = add r0, r1; r2 = mul r2, 3; output r2"))
  fitted =
    with_extras_renamed(lower_as_usual(analysis), analysis.flow, 1) else panic("they can be named")
  expect fitted.displaced.list() == [1, 2]
}
