// Checks that hostile bytecode gets a result in the memory that README.md says to allow.

import lockstep { LiveLimit, SharedBudget }
import unix

fn numbered(count: Size, line: fn(Int) -> Text) -> Text {
  List.filled_by(count, n => "{line(n)};").join("")
}

// The values that a shader keeps live are in the registers from r10 on.
fn values(count: Size, source: fn(Int) -> Text, first: Int = 0) -> Text {
  numbered(count, n => "r{first + n + 10} = {source(n)}")
}

fn outputs(count: Size) -> Text { numbered(count, n => "output r{n + 10}") }

fn rotation(count: Size) -> Text {
  "r2 = move r10; {values(count - 1, n => "move r{n + 11}")} r{count + 9} = move r2;"
}

// Ends a loop with many ways out, at each of which its values are copied.
fn breaks(count: Size) -> Text {
  "{"if r1; break; else;".repeat(count)} break; {"end;".repeat(count + 1)}"
}

// Each break takes out 400 values that cost 42 steps to make again. The rotation makes the usual
// result long, and so lets a budget's result be longer still.
fn costly_breaks(count: Size) -> Text {
  "r1 = input 0; r3 = uniform 1; {"r3 = mul r3, 3;".repeat(40)} {values(1600, _ => "atomic_add 0, 1")} "
    + "loop; {values(400, n => "add r3, {n}", first: 1600)} if r1; break; end; {rotation(1600)} "
    + "{breaks(count)} {outputs(2000)}"
}

fn main() { check("costly breaks", costly_breaks(250), 1 << 20, [0, 4]) }

// README.md allows 3 GB for the default limit, and 250 bytes for each byte of bytecode.
fn allowance(max_live: LiveLimit, code: [u8]) -> Int {
  3_000_000_000 * max_live / lockstep.default_max_live + 250 * code.size
}

fn check(name: Str, text: Str, max_live: LiveLimit, budgets: [SharedBudget]) {
  code = lockstep.encode(lockstep.assemble(text.replace(";", "\n")))
  for budget in budgets {
    start = Clock.monotonic()
    _ = lockstep.optimize(code, max_live, budget)
    :ok(_, _, peak) = Process.resource_usage() else panic("the peak of memory can't be read")
    usage = "{peak / 1_000_000} of {allowance(max_live, code) / 1_000_000} MB"
    if peak > allowance(max_live, code) { panic("{name} took {usage} at a budget of {budget}") }
    Console.print(
      "{name.pad_end(20)} budget {budget}: {usage}, {(Clock.monotonic() - start).ms()} ms"
    )
  }
}
