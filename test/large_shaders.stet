// Times the pass on shaders of several shapes and sizes, and checks that each still does the same.

import lockstep

// A small loop, with a branch that splits the group and some work for each unit.
const section = """
  r1 = uniform 1
  r2 = input 0
  r3 = move 0
  loop
    r3 = add r3, 1
    r4 = mul r3, r1
    r5 = and r2, r3
    if r5
      r0 = add r0, r4
    else
      r6 = xor r2, r4
      r0 = sub r0, r6
    end
    r7 = lt r2, r3
    if r7
      break
    end
  end
  r0 = add r0, r3
  output r0

  """

fn numbered(count: Size, line: fn(Int) -> Text) -> Text { List.filled_by(count, line).join("") }

fn nested(depth: Size, opening: Str, closing: Str) -> Text {
  "r1 = input 0\n{opening.repeat(depth)}{closing.repeat(depth)}output r0\n"
}

// Keeps `width` varying values live across `body`.
fn wide(width: Size, body: Str) -> Text {
  numbered(width, n => "r{n + 10} = atomic_add 0, 1\n")
    + body
    + numbered(width, n => "output r{n + 10}\n")
}

fn main() {
  measure("a usual shader", section.repeat(50), rounds: 1000)
  measure("a long one", section.repeat(50_000))
  measure("200 live values", wide(200, section.repeat(5000)))
  measure("every register", wide(65_526, section))
  measure("nested ifs", nested(60_000, "if r1\nr0 = add r0, 1\n", "end\n"))
  measure("nested loops", nested(100_000, "loop\nr0 = add r0, r1\n", "if 1\nbreak\nend\nend\n"))
  measure(
    "many breaks",
    "r1 = input 0\nloop\n{"r0 = add r0, 1\nif r1\nbreak\nend\n".repeat(100_000)}break\nend\noutput r0",
  )

  // Without a limit, this megabyte would need hundreds of gigabytes.
  expect_refusal("too much live", wide(65_526, "if 1\nend\n".repeat(60_000)))
}

fn expect_refusal(name: Str, text: Str) {
  code = lockstep.encode(lockstep.assemble(text))
  start = Clock.monotonic()
  _ = lockstep.optimize(code) catch lockstep.TooManyLiveValues(_) {
    Console.print("{name.pad_end(16)} refused after {Clock.monotonic() - start}")
    return
  }

  panic("the pass accepted {name}")
}

fn measure(name: Str, text: Str, rounds: Int = 1) {
  original = lockstep.assemble(text)
  code = lockstep.encode(original)
  var optimized = List<u8>()
  start = Clock.monotonic()
  for _ in 0..rounds { optimized = lockstep.optimize(code) }
  micros = (Clock.monotonic() - start).micros() / rounds

  lowered = lockstep.decode(optimized)
  pixels: lockstep.Pixels = [[0], [1], [2]]
  if lockstep.run(lowered, pixels, [3, 5]).outputs
      != lockstep.run(original, pixels, [3, 5]).outputs {
    panic("the pass changed what {name} does")
  }

  size = original.instructions.size.with_commas().pad_start(9)
  registers = "{original.registers().private} -> {lowered.registers().private} private registers"
  Console.print(
    "{name.pad_end(16)} {size} instructions {micros.with_commas().pad_start(9)} us   {registers}"
  )
}
