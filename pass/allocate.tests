import ../tests/shader_text { shader_from }
import ./analysis { analyze }

// How many private and shared registers a shader takes.
fn counts(code: Str) -> (Int, Int) {
  analysis = analyze(shader_from(code))
  draft = Draft.of(analysis)
  (
    allocate_private(draft.ssa, analysis.flow, draft.banks, analysis.max_live).count,
    allocate_shared(draft, analysis.flow).count,
  )
}

test "a result takes the register of an operand that's done with" {
  expect counts("r0 = pixel; r1 = uniform 0; r2 = add r0, r1; r3 = mul r2, 3; output r3") == (1, 1)
  expect counts("r0 = pixel; r1 = add r0, 1; output r1; output r0") == (2, 0)
}

test "a result that nobody reads frees its register at once" {
  expect counts("r0 = atomic_add 0, 1; r1 = atomic_add 0, 1") == (1, 0)
}

test "the arms of an if can use one private register, but not one shared register" {
  arms = "r0 = MAKE; if r9; r1 = MAKE; output r1; else; output r0; end"
  expect counts(arms.replace("MAKE", "pixel")) == (1, 0)
  expect counts(arms.replace("MAKE", "uniform 0")) == (0, 2)
}

test "a value from before a loop keeps its register to the loop's end" {
  expect counts(
    "r0 = pixel; r1 = uniform 0; loop; store r0, r1; r2 = pixel; r3 = uniform 1; store r2, r3; end"
  ) == (2, 2)
}
