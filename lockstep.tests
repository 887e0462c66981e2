import random
import ./tests/helpers { drawing_of }
import ./tests/random_shaders { random_trial }
import ./tests/shader_text { shader_from }

const tint = """
  r0 = uniform 0
  r1 = uniform 1
  r2 = fmul r0, r1
  r3 = input 0
  r4 = fmul r3, r2
  output r4
  """

test "bytecode goes in, and bytecode comes out" {
  optimized = decode(optimize(encode(assemble(tint))))
  expect listing(optimized).lines() == [
    "s0 = uniform 0",
    "s1 = uniform 1",
    "s0 = fmul s0, s1",
    "r0 = input 0",
    "r0 = fmul r0, s0",
    "output r0",
  ]

  (half, two, three) = (F32(0.5).bits(), F32(2).bits(), F32(3).bits())
  expect run(optimized, [[two], [three]], [half, two]).outputs == [[two], [three]]
}

test "optimize refuses a flagged wait, and lower accepts it" {
  shader = assemble("r0 = pixel\nif r0\nwait\nwait\nend")
  expect lower(analyze(shader)) == shader
  _ = optimize(encode(shader)) catch problem {
    expect "{problem}".lines() == [
      "only part of the group may reach the waits at [2, 3]. For the first:",
      "   1  if r0                    splits the group",
      "   0  r0 = pixel               gives each pixel its own result",
    ]
    return
  }

  expect false
}

test "optimize says why it refuses other input" {
  expect optimize("GIF89a") fails Damaged.not_a_shader
  expect optimize(optimize(encode(assemble(tint)))) fails AlreadyShared {}
}

test "optimize refuses a shader that keeps more live than its caller allows" {
  // r0 is live in both arms, and after them.
  code = encode(assemble("r0 = pixel\nif 1\nend\noutput r0"))
  expect optimize(code, 3) == optimize(code)
  expect optimize(code, 2) fails TooManyLiveValues { max_live: 2 }
}

test "a limit that's enough to analyze a shader is enough to lower it" {
  for seed in 0..300 {
    shader = random_trial(seed).shader
    var low = 0, high = 1 << 20
    while low < high {
      middle = (low + high) / 2
      fits = {
        _ = analyze(shader, middle)
        true
      } catch TooManyLiveValues(_) {
        false
      }

      if fits { high = middle } else { low = middle + 1 }
    }

    expect lower(analyze(shader, low)) succeeds
    for budget in 0..3 { expect lower(analyze(shader, low), budget) succeeds }
  }
}

test "any shader survives being written as bytecode and as text" (seed: Int) {
  original = random_trial(seed).shader
  for shader in [lower(analyze(original)), original] {
    expect decode(encode(shader)) == shader and assemble(listing(shader)) == shader
  }
}

test "damaged bytecode is refused, or else optimized faithfully" {
  var accepted = 0
  for seed in 0..4000 {
    trial = random_trial(seed)
    var code = encode(trial.shader), rng = random.new(seed)
    at = rng.below(code.size)
    code[at] = u8(rng.below(Op.all.size))
    optimized = optimize(code) catch problem {
      expect (seed, problem is PassBug(_)) == (seed, false)
      continue
    }

    accepted += 1

    before = drawing_of(decode(code), trial, 200) catch stuck {
      expect stuck is :too_many_repeats(_)
      expect drawing_of(decode(optimized), trial, 200) fails Stuck.too_many_repeats(_)
      continue
    }

    expect drawing_of(decode(optimized), trial, 200) == before
  }

  expect accepted > 500
}

fn counting_to(limit: Int) -> Shader {
  shader_from("loop; r0 = add r0, 1; r1 = eq r0, {limit}; if r1; break; end; end; output r0")
}

test "a run may repeat its loops a million times by default, and no more" {
  expect run(counting_to(1_000_001), [[]], []).outputs == [[1_000_001]]
  expect run(counting_to(1_000_002), [[]], []) fails Stuck.too_many_repeats(6)
}

test "neither a number that's out of range nor a missing input faults, before or after the pass" {
  shader = shader_from(
    "r0 = to_int -3000000000.0; output r0; r1 = rem r0, -1; output r1; r2 = input 1; output r2"
  )
  expect run(shader, [[9]], []).outputs == [[0x8000_0000, 0, 0]]
  expect run(decode(optimize(encode(shader))), [[9]], []).outputs == [[0x8000_0000, 0, 0]]
}

test "each failure can be shown to a shader's author" {
  expect "{AlreadyShared {}}" == "the shader already uses shared registers"
  expect "{Damaged.not_a_shader}" == "the bytecode doesn't begin with LKS1"
  expect "{TooManySharedRegisters { needed: 70_000 }}"
    == "the shader needs 70000 shared registers, and bytecode can only name 65536"
  expect "{TooManyLiveValues { max_live: 9 }}"
    == "the values that are live across the shader's branches go past max_live, which is 9"
  expect "{PassBug { what: "it fell over" }}" == "there's a bug in the pass: it fell over"
  expect "{Stuck.split_wait(3)}" == "only part of the group reached the wait at instruction 3"
  expect "{Stuck.too_many_repeats(3)}"
    == "the loop that ends at instruction 3 went past max_repeats"
}
