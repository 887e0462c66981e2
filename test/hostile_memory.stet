// Checks that hostile bytecode gets a result in the memory that README.md says to allow.

import lockstep { LiveLimit, SharedBudget }
import unix

fn numbered(count: Size, line: fn(Int) -> Text) -> Text {
  List.filled_by(count, n => "{line(n)};").join("")
}

// The values that a shader keeps live are in the registers from r10 on.
fn values(count: Size, source: fn(Int) -> Text, first: Int = 0) -> Text {
  numbered(count, n => "r{first + n + 10} = {source(n)}")
}

fn outputs(count: Size) -> Text { numbered(count, n => "output r{n + 10}") }

fn rotation(count: Size) -> Text {
  "r2 = move r10; {values(count - 1, n => "move r{n + 11}")} r{count + 9} = move r2;"
}

// Ends a loop with many ways out, at each of which its values are copied.
fn breaks(count: Size) -> Text {
  "{"if r1; break; else;".repeat(count)} break; {"end;".repeat(count + 1)}"
}

// Each break takes out 400 values that cost 42 steps to make again. The rotation makes the usual
// result long, and so lets a budget's result be longer still.
fn costly_breaks(count: Size) -> Text {
  "r1 = input 0; r3 = uniform 1; {"r3 = mul r3, 3;".repeat(40)} {values(1600, _ => "atomic_add 0, 1")} "
    + "loop; {values(400, n => "add r3, {n}", first: 1600)} if r1; break; end; {rotation(1600)} "
    + "{breaks(count)} {outputs(2000)}"
}

// These shapes each have a limit of about 2^19, and spend it in a different way.
table Shape | description: Str {
  nested    | "a merge at each block"
  copied    | "copies at each break"
  rotated   | "swaps at each break"
  half_each | "merges and copies"
}

fn shaped(shape: Shape, source: Str) -> Text {
  made = values(1000, n => source.replace("N", "{n}").replace("R", "r{n + 10}"))
  match shape {
    :nested => nested(made, 512)
    :copied => copied(made, 256)
    :rotated => made + copied(rotation(1000), 256)
    :half_each => nested(made, 256) + copied(made, 128)
  }
}

fn nested(body: Str, depth: Size) -> Text {
  "{"loop;".repeat(depth)} {body} {"break; end;".repeat(depth)} {outputs(1000)}"
}

fn copied(body: Str, count: Size) -> Text {
  "loop; if r1; break; end; {body} {breaks(count)} {outputs(1000)}"
}

// A start that has the pass try all that it can: both orders, and every plan for a table.
fn provocation() -> Text {
  entries = values(8, n => "add r4, {n}; r{n + 10} = uniform r{n + 10}; r{n + 18} = add r3, {n}")
  "{values(1100, n => "input {n}")} {outputs(1100)} r1 = input 0; r4 = first r1; r3 = uniform 3; "
    + "{"r3 = mul r3, 3;".repeat(30)} {entries} store 0, 1; {outputs(16).repeat(2)}"
}

// The peak is that of the whole process, so the shaders come in rising order of their allowance.
fn main() {
  // With a limit of 0, the memory has to be in proportion to the bytecode.
  costly = "{values(500, n => "add r3, {n}")} {outputs(500).repeat(10)}"
  for filler in ["wait;".repeat(300_000), "loop; break; end;".repeat(100_000)] {
    check("one-byte instructions", "{provocation()} {costly} {filler}", 0, [0, 4])
  }

  for shape in Shape.all {
    for source in ["load N", "add r3, N", "add r4, N; R = uniform R", "input N"] {
      check("{shape.description}, of {source}", provocation() + shaped(shape, source), 1 << 19, [4])
    }
  }

  check("costly breaks", costly_breaks(250), 1 << 20, [0, 4])
}

// README.md allows 3 GB for the default limit, and 250 bytes for each byte of bytecode.
fn allowance(max_live: LiveLimit, code: [u8]) -> Int {
  3_000_000_000 * max_live / lockstep.default_max_live + 250 * code.size
}

fn check(name: Str, text: Str, max_live: LiveLimit, budgets: [SharedBudget]) {
  code = lockstep.encode(lockstep.assemble(text.replace(";", "\n")))
  for budget in budgets {
    start = Clock.monotonic()
    _ = lockstep.optimize(code, max_live, budget)
    :ok(_, _, peak) = Process.resource_usage() else panic("the peak of memory can't be read")
    (allowed, time) = (allowance(max_live, code), Clock.monotonic() - start)
    Console.print(
      "{name}, at a budget of {budget}: {peak / 1_000_000} of {allowed / 1_000_000} MB, {time.ms()} ms"
    )
    if peak > allowed { panic("that's too much memory") }
  }
}
