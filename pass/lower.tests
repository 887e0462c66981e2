import fnv
import ../processor/bytecode { encode }
import ../processor/machine
import ../processor/shader { Instruction, Operand, RegisterCounts }
import ../tests/helpers { drawing_of, one_line, with_visible_waits }
import ../tests/plain_processor { observe }
import ../tests/random_shaders { Trial, random_trial }
import ../tests/shader_text { numbered, shader_from }
import ../tests/unruly_shaders { unruly_shader }
import ./analysis { analyze }

fn lowered(code: Str) -> Text { one_line(lower(analyze(shader_from(code)))) }

test "shared values move to the shared unit" {
  expect lowered("r0 = uniform 0; r1 = mul r0, r0; r2 = pixel; r3 = add r1, r2; output r3")
    == "s0 = uniform 0; s0 = mul s0, s0; r0 = pixel; r0 = add s0, r0; output r0"
}

test "a shared counter is copied to a private register as each pixel leaves its loop" {
  expect lowered(
    "r0 = atomic_add 0, 1; loop; r1 = add r1, 1; r2 = lt r0, r1; if r2; break; end; end; output r1"
  )
    == "r0 = atomic_add 0, 1; s0 = move 0; loop; s0 = add s0, 1; r1 = lt r0, s0; "
      + "if r1; r0 = move s0; break; end; end; output r0"
}

test "two values that trade places on each round need no third register" {
  swapping =
    "r0 = pixel; r1 = input 0; loop; store r0, r1; r2 = move r0; r0 = move r1; r1 = move r2; end"
  expect lower(analyze(shader_from(swapping))).registers().private == 2
}

test "code that can't be reached is left out" {
  expect lowered("stop; if r0; loop; break; end; else; wait; end") == "stop"
  expect lowered("") == ""
}

test "a shader that needs more shared registers than bytecode can name still does the same" {
  // Each arm needs its own 40,000 values, and the second's have to outlast the first. The
  // stores keep them from being read again.
  makes = numbered(40_000, n => "r{n} = load 0", first: 1)
  uses = numbered(40_000, n => "output r{n}", first: 1)
  shader = shader_from(
    "store 0, 5; r0 = pixel; {makes} store 0, 6; if r0; {makes} store 0, 7; {uses} else; {uses} end"
  )
  fitted = lower(analyze(shader))
  expect fitted.registers().shared == 65_536 and fitted.registers().private <= 1 + 80_000 - 65_536
  expect machine.run(fitted, [[], []], [], 0).outputs
    == [List.filled(40_000, u32(5)), List.filled(40_000, u32(6))]
}

test "a lowered shader does just what the original did, before and after a split wait" {
  var stuck_count = 0
  for seed in 0..4000 {
    trial = random_trial(seed)
    (analysis, seen) = (analyze(trial.shader), observe(trial))
    shader = lower(analysis)
    drawing = drawing_of(shader, trial) catch stuck {
      :split_wait(at) = stuck else panic("a random shader always ends")
      stuck_count += 1

      // It hangs at the same wait, counting those that a path leads to.
      rank = shader.instructions[..at].count(instruction => instruction.op is :wait)
      expect (seed, seen.split_waits.first()) == (seed, some(analysis.dependences.waits[rank].at))

      whole = observe(Trial { ..trial, shader: with_visible_waits(trial.shader) })
      expect (seed, drawing_of(with_visible_waits(shader), trial)) == (seed, whole.drawing)
      continue
    }

    expect seen.split_waits.is_empty()
    expect (seed, drawing) == (seed, seen.drawing)
  }

  expect stuck_count > 100
}

fn private_count(code: Str) -> Int { lower(analyze(shader_from(code))).registers().private }

test "an input is read again if that saves a register, and not otherwise" {
  expect lowered("r0 = input 0; r1 = input 1; output r0; output r1; output r0")
    == "r0 = input 0; output r0; r0 = input 1; output r0; r0 = input 0; output r0"
  expect lowered("r0 = input 0; output r0; output r0") == "r0 = input 0; output r0; output r0"
}

test "samples that are all taken first and then summed are taken one at a time" {
  samples = numbered(8, n => "r2 = mul r0, {n}; r2 = add r2, r1; r{n + 10} = uniform r2")
  sum = numbered(8, n => "r3 = add r3, r{n + 10}")
  expect private_count("r0 = atomic_add 0, 1; r1 = atomic_add 1, 1; {samples} {sum} output r3") == 4
}

// Each level keeps a shared value for its else arm. Listing those for each block would take 24 GB.
test "deeply nested branches are lowered without running out of memory" {
  code = "r1 = pixel; {"if r1; r0 = add r0, 1;".repeat(60_000)} {"end;".repeat(60_000)} output r0"
  expect lower(analyze(shader_from(code))).registers().private == 1
}

test "a shader may use every register that bytecode can name" {
  (make, bank) = each(
    ("load 0", RegisterCounts { shared: 65_536 }),
    ("atomic_add 0, 1", RegisterCounts { private: 65_536 }),
  )
  makes = numbered(65_536, n => "r{n} = {make}")
  uses = numbered(65_536, n => "output r{n}")
  expect lower(analyze(shader_from(makes + uses))).registers() == bank
}

fn raised(operand: Operand) -> Operand {
  if operand is :private(number) { :private(number + 65_000) } else { operand }
}

test "a shader is lowered the same way when its registers have high numbers" {
  for seed in 0..100 {
    shader = random_trial(seed).shader
    high = shader.instructions.map(instruction => {
      [a, b, c] = instruction.operands
      Instruction {
        ..instruction,
        target: raised(instruction.target),
        operands: [raised(a), raised(b), raised(c)],
      }
    })

    expect lower(analyze(Shader.of(high))) == lower(analyze(shader))
  }
}

test "the first order is kept if putting work off would keep too much live" {
  // The sum r2 would wait until after the branches, and so keep both r0 and r1 live across them.
  start = "r0 = atomic_add 0, 1; r1 = atomic_add 0, 1; r2 = add r0, r1; store r0, r1;"
  shader = shader_from("{start} {"if 1; end;".repeat(10)} output r2")
  expect lower(analyze(shader)).registers().private == 2
  expect lower(analyze(shader, 30)).registers().private == 3
}

// These digests catch any change to the usual result. One that's meant has to take new ones.
test "the usual results of random shaders are pinned, byte for byte" {
  var random_code = List<u8>(), unruly_code = List<u8>()
  for seed in 0..1000 {
    random_code.extend(encode(lower(analyze(random_trial(seed).shader))))
    unruly_code.extend(encode(lower(analyze(unruly_shader(seed)))))
  }

  expect fnv.hash_32(random_code) == 887014363
  expect fnv.hash_32(unruly_code) == 3143588311
}
