// Checks that hostile bytecode gets a result in the memory that README.md says to allow.
// test/hostile_memory.sh builds and runs it.

import exec
import io
import lockstep { LiveLimit, SharedBudget }
import unix
import ../tests/shader_text { numbered, shader_from }

// The values that a shader keeps live are in the registers from r10 on.
fn values(count: Size, source: fn(Int) -> Text, first: Int = 0) -> Text {
  numbered(count, n => "r{first + n + 10} = {source(n)}")
}

fn outputs(count: Size) -> Text { numbered(count, n => "output r{n + 10}") }

fn rotation(count: Size) -> Text {
  "r2 = move r10; {values(count - 1, n => "move r{n + 11}")} r{count + 9} = move r2;"
}

// Ends a loop with many ways out, at each of which its values are copied.
fn breaks(count: Size) -> Text {
  "{"if r1; break; else;".repeat(count)} break; {"end;".repeat(count + 1)}"
}

// Each break takes out 400 values that cost 42 steps to make again. The rotation makes the usual
// result long, and so lets a budget's result be longer still.
fn costly_breaks(count: Size) -> Text {
  "r1 = input 0; r3 = uniform 1; {"r3 = mul r3, 3;".repeat(40)} "
    + values(1600, _ => "atomic_add 0, 1")
    + "loop; {values(400, n => "add r3, {n}", first: 1600)} if r1; break; end; {rotation(1600)} "
    + "{breaks(count)} {outputs(2000)}"
}

// These shapes each need a limit of about 2^19, and spend it in different ways.
table Shape | description: Str {
  nested    | "a merge at each block"
  copied    | "copies at each break"
  rotated   | "swaps at each break"
  half_each | "merges and copies"
}

fn shaped(shape: Shape, source: Str) -> Text {
  made = values(1000, n => source.replace("N", "{n}").replace("R", "r{n + 10}"))
  match shape {
    :nested => nested(made, 512)
    :copied => copied(made, 256)
    :rotated => made + copied(rotation(1000), 256)
    :half_each => nested(made, 256) + copied(made, 128)
  }
}

fn nested(body: Str, depth: Size) -> Text {
  "{"loop;".repeat(depth)} {body} {"break; end;".repeat(depth)} {outputs(1000)}"
}

fn copied(body: Str, count: Size) -> Text {
  "loop; if r1; break; end; {body} {breaks(count)} {outputs(1000)}"
}

// Adds a start that has the pass try all that it can: every plan for a table, and both orders,
// since the one that's written takes just one more private register.
fn provoking(body: Str) -> Text {
  count = lockstep.lower(lockstep.analyze(shader_from(body))).registers().private + 1
  entries = values(8, n => "add r4, {n}; r{n + 10} = uniform r{n + 10}; r{n + 18} = add r3, {n}")
  "{values(count, n => "input {n}")} {outputs(count)} r1 = input 0; r4 = first r1; r3 = uniform 3; "
    + "{"r3 = mul r3, 3;".repeat(30)} {entries} store 0, 1; {outputs(16).repeat(2)} {body}"
}

type Hostile = shaped(Shape, source: Text) | filled(filler: Text, count: Size) | costly_breaks

data Case { shader: Hostile, max_live: LiveLimit, budget: SharedBudget = 4 }

fn cases() -> List<Case> {
  var all: List<Case> = [
    Case { shader: :costly_breaks, max_live: 1 << 20, budget: 0 },

    // With a limit of 0, the memory has to be in proportion to the bytecode.
    Case { shader: :filled("wait;", 300_000), max_live: 0 },
    Case { shader: :filled("loop; break; end;", 100_000), max_live: 0 },
    Case { shader: :filled("wait; output r10;", 100_000), max_live: 0 },
  ]

  // At the first limit the pass has to cut some of these short, and the second lets it go further.
  for max_live in [520_000, 650_000] {
    for shape in Shape.all {
      for source in ["load N", "add r3, N", "add r4, N; R = uniform R", "input N"] {
        all.push(Case { shader: :shaped(shape, source), max_live })
      }
    }
  }

  all
}

fn Hostile.name(self) -> Text {
  match self {
    :costly_breaks => "costly breaks"
    :shaped(shape, source) => "{shape.description}, of {source}"
    :filled(filler, _) => filler
  }
}

fn Hostile.source(self) -> Text {
  match self {
    :costly_breaks => costly_breaks(250)
    :shaped(shape, source) => provoking(shaped(shape, source))
    :filled(filler, count) => provoking("r10 = add r3, 1; {filler.repeat(count)}")
  }
}

// README.md allows 3 GB for the default limit, and 250 bytes for each byte of bytecode.
fn allowance(max_live: LiveLimit, code: [u8]) -> Int {
  3_000_000_000 * max_live / lockstep.default_max_live + 250 * code.size
}

// A peak of memory is that of a whole process. So one copy of this program writes each case's
// bytecode, and another optimizes it.
fn main() {
  if Env.args() is [job, word] and word.to_int() is some(number) {
    trial = cases()[number]
    if job == "write" {
      io.write_stdout(lockstep.encode(shader_from(trial.shader.source())))
    } else {
      _ = lockstep.optimize(io.read_stdin(), trial.max_live, trial.budget)
      :ok(_, _, peak) = Process.resource_usage() else panic("the peak of memory can't be read")
      Console.print("{peak}")
    }

    return
  }

  for number, trial in cases() {
    code = run_copy("write", number, [])
    peak = run_copy("optimize", number, code).trim().to_int() else panic("that isn't a number")
    allowed = allowance(trial.max_live, code)
    Console.print("{peak / 1_000_000} of {allowed / 1_000_000} MB for {trial.shader.name()}")
    if peak > allowed { panic("that's too much memory") }
  }
}

fn run_copy(job: Str, number: Int, input: [u8]) -> List<u8> {
  :ok(path) = Process.program_path() else panic("this program can't be found")
  exec.run(exec.any_program(path, [job, "{number}"]), input: input).output_if_ok()
    else panic("the pass failed")
}
