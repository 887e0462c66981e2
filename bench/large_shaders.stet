// Times the pass on shaders of several shapes and sizes, and checks that each still does the same.
// test/large_shaders.sh builds and runs it.

import lockstep { RegisterCounts, Shader }
import ../tests/shader_text { numbered, shader_from }

// A small loop, with a branch that splits the group and some work for each unit.
const section = """
  r1 = uniform 1
  r2 = input 0
  r3 = move 0
  loop
    r3 = add r3, 1
    r4 = mul r3, r1
    r5 = and r2, r3
    if r5
      r0 = add r0, r4
    else
      r6 = xor r2, r4
      r0 = sub r0, r6
    end
    r7 = lt r2, r3
    if r7
      break
    end
  end
  r0 = add r0, r3
  output r0

  """

fn nested(depth: Size, opening: Str, closing: Str) -> Text {
  "r1 = input 0\n{opening.repeat(depth)}{closing.repeat(depth)}output r0\n"
}

// Keeps `width` varying values live across `body`.
fn wide(width: Size, body: Str) -> Text {
  numbered(width, n => "r{n + 10} = atomic_add 0, 1")
    + body
    + numbered(width, n => "output r{n + 10}")
}

fn main() {
  measure("a usual shader", section.repeat(50), rounds: 1000)
  measure("a long one", section.repeat(50_000))
  measure("200 live values", wide(200, section.repeat(5000)))
  measure("every register", wide(65_526, section))
  measure("nested ifs", nested(60_000, "if r1\nr0 = add r0, 1\n", "end\n"))
  measure("nested loops", nested(100_000, "loop\nr0 = add r0, r1\n", "if 1\nbreak\nend\nend\n"))
  measure(
    "many breaks",
    "r1 = input 0\nloop\n{"r0 = add r0, 1\nif r1\nbreak\nend\n".repeat(100_000)}break\nend\noutput r0",
  )

  // Without a limit, this megabyte would need hundreds of gigabytes.
  expect_refusal("too much live", wide(65_526, "if 1\nend\n".repeat(60_000)))

  squeeze("many settings", held(50_000, n => "uniform {n % 2}"))
  squeeze("many loads", held(50_000, n => "load {n}"))
  squeeze("stale loads", held(50_000, n => "load {n}", body: "store 0, r0\n"))
  squeeze("a long table", "r1 = pixel\nr1 = any r1\n" + held(33_000, table_entry))
  squeeze("a linked list", held(50_000, n => "load r{n + 999}"))
  squeeze("a long chain", held(50_000, link))
  squeeze("Fibonacci", held(50_000, n => if n < 2 {
    link(n)
  } else {
    "add r{n + 998}, r{n + 999}"
  }))

  squeeze("200 live values", held(50, link, body: wide(200, section.repeat(4800))))
  squeeze(
    "200 and a table",
    "r1 = pixel\nr1 = any r1\n" + held(50, table_entry, body: wide(200, section.repeat(4800))),
  )
  squeeze("nested ifs", nested(30_000, "if r1\nr0 = add r0, 1\n", "end\n"))

  // Each of these values is copied out at each break, so the usual result is far longer.
  values = numbered(1000, n => "r{n + 1000} = {link(n)}")
  breaks = "if r1\nbreak\nend\n".repeat(1000)
  outputs = numbered(1000, n => "output r{n + 1000}")
  squeeze("values at breaks", "r1 = input 0\nloop\n{values}{breaks}break\nend\n{outputs}")
}

// Makes `count` shared values, holds them across `body`, and then adds them up from the last.
fn held(count: Size, source: fn(Int) -> Text, body: Str = "") -> Text {
  numbered(count, n => "r{n + 1000} = {source(n)}")
    + "r0 = input 0\n{body}"
    + numbered(count, n => "r0 = add r0, r{count + 999 - n}")
    + "output r0\n"
}

fn link(n: Int) -> Text {
  if n == 0 { "uniform 0" } else { "mul r{n + 999}, 3" }
}

fn table_entry(n: Int) -> Text { "add r1, {n}\nr{n + 1000} = uniform r{n + 1000}" }

// Times the pass at several budgets that the shader doesn't usually fit.
fn squeeze(name: Str, text: Str) {
  original = shader_from(text)
  code = lockstep.encode(original)
  usual = lockstep.decode(lockstep.optimize(code))
  RegisterCounts { private, shared } = usual.registers()
  longest = max(original.instructions.size, usual.instructions.size)
  for budget in [0, min(16, shared / 2), shared - 1] {
    start = Clock.monotonic()
    optimized = lockstep.optimize(code, shared_budget: budget)
    micros = (Clock.monotonic() - start).micros()

    fitted = lockstep.decode(optimized)
    if fitted.registers().shared > budget
        or fitted.registers().private > private + shared - budget + 1
        or fitted.instructions.size > 4 * longest {
      panic("{name} is past a limit at a budget of {budget}")
    }

    report(name, original, fitted, micros, " at a budget of {budget}")
  }
}

fn expect_refusal(name: Str, text: Str) {
  code = lockstep.encode(shader_from(text))
  start = Clock.monotonic()
  _ = lockstep.optimize(code) catch lockstep.TooManyLiveValues(_) {
    Console.print("{name.pad_end(16)} refused after {Clock.monotonic() - start}")
    return
  }

  panic("the pass accepted {name}")
}

fn measure(name: Str, text: Str, rounds: Int = 1) {
  original = shader_from(text)
  code = lockstep.encode(original)
  var optimized = List<u8>()
  start = Clock.monotonic()
  for _ in 0..rounds { optimized = lockstep.optimize(code) }
  micros = (Clock.monotonic() - start).micros() / rounds

  report(name, original, lockstep.decode(optimized), micros)
}

fn report(name: Str, original: Shader, lowered: Shader, micros: Int, remark: Str = "") {
  pixels: lockstep.Pixels = [[0], [1], [2]]
  if lockstep.run(lowered, pixels, [3, 5]).outputs
      != lockstep.run(original, pixels, [3, 5]).outputs {
    panic("the pass changed what {name} does")
  }

  size = original.instructions.size.with_commas().pad_start(9)
  registers =
    "{original.registers().private} -> {lowered.registers().private} private registers{remark}"
  Console.print(
    "{name.pad_end(16)} {size} instructions {micros.with_commas().pad_start(9)} us   {registers}"
  )
}
