import ../tests/helpers { one_line }
import ../tests/random_shaders { random_trial }
import ../tests/shader_text { shader_from }
import ./analysis { analyze }
import ./lower { fit }

// The result at a budget, and then the displaced positions.
fn fitted(code: Str, budget: SharedBudget) -> Text {
  result = fit(analyze(shader_from(code)), budget)
  "{one_line(result.shader)} {result.displaced.list()}"
}

test "a value is only displaced from where it's crowded" {
  expect fitted("r0 = load 0; r1 = load 1; store r0, r1; r0 = load 2; output r0", 1)
    == "s0 = load 0; r0 = load 1; store s0, r0; s0 = load 2; output s0 [1]"
}

// The store keeps the load from being read again.
const held = "r0 = load 0; store 0, 1;"

test "one value that's held throughout makes way for many that come and go" {
  passing = "r1 = load 1; output r1;".repeat(3)
  expect fitted("{held} {passing} output r0", 1)
    == "{held} {"s0 = load 1; output s0; ".repeat(3)}output r0 [0]"
}

test "the pixels hand back what they work out from a displaced value" {
  expect fitted("r0 = load 0; r1 = load 1; r2 = add r0, r1; r3 = mul r2, 3; output r3", 1)
    == "s0 = load 0; r0 = load 1; r0 = add s0, r0; s0 = first r0; s0 = mul s0, 3; output s0 [1, 2]"
}

test "the pixels hand back a merge that has a displaced input" {
  passing = "r1 = load 1; output r1;".repeat(3)
  expect fitted("{held} {passing} if 1; r0 = move 7; end; output r0", 1)
    == "{held} {"s0 = load 1; output s0; ".repeat(3)}"
      + "if 1; r0 = move 7; end; s0 = first r0; output s0 [0, 10]"
}

test "what's displaced makes the rest fit, and comes from as many registers as were over" {
  for seed in 0..1000 {
    analysis = analyze(random_trial(seed).shader)
    flow = analysis.flow
    draft = Draft.of(analysis)
    usual = allocate_shared(draft, flow)
    for budget in 0..=min(usual.count, 6) {
      var emptied = Set<u32?>()
      for value, is_out in crowded_out(draft, flow, budget) {
        if is_out { emptied.add(usual.number_of(value)) }
      }

      expect (seed, emptied.size) == (seed, usual.count - budget)
      fitted = displace(draft, flow, budget)
      expect (seed, allocate_shared(fitted, flow).count <= budget) == (seed, true)
    }
  }
}
