# lockstep
A shader pass for an invented graphics processor, which runs up to 64 pixels in step and has one cheap shared unit. It reads bytecode, finds the values that all the active pixels agree on, and moves them to shared registers, so that each pixel needs fewer private ones. It says why each other value varies, and flags group-wide waits that only part of the group may reach. An assembler and a simulator come with it.

Add it to a project with `stet add DIR gpu/lockstep`, where DIR is this folder.

```stet
import gpu/lockstep

const source = """
  r0 = input 0      // each pixel's own limit
  loop
    r1 = add r1, 1
    r2 = lt r0, r1
    if r2
      break
    end
  end
  output r1
  """

fn main() {
  shader = lockstep.assemble(source)

  // Bytecode in, bytecode out.
  optimized = lockstep.decode(lockstep.optimize(lockstep.encode(shader)))
  Console.print("{optimized.registers().private} private register")
  Console.print("{lockstep.run(optimized, [[2], [5]], []).outputs}")

  // The counter is shared inside the loop, and varying after it.
  analysis = lockstep.analyze(shader)
  Console.print("{analysis.sharing(:result(2)) == :shared}")
  Console.print(analysis.explain(analysis.causes(:operand(8, 0))))
}
```
```text
1 private register
[[3], [6]]
true
   7  end                      r1 is carried out of a loop that pixels leave at different times
   5  break                    is taken by only some pixels
   4  if r2                    splits the group
   3  r2 = lt r0, r1           has a varying operand
   0  r0 = input 0             gives each pixel its own result
```

For a longer tour, build the demo with `stet build demo/main.stet -o tmp/demo` and run `tmp/demo`. It marks up demo/mandelbrot.lks, takes it from 13 private registers to 7, and draws its picture.

| Call | What it does |
|-|-|
| `optimize(bytecode)` | Runs the whole pass. It fails if the bytecode is damaged or a wait is flagged. |
| `analyze(shader)` | Returns an `Analysis` of a shader that has no shared registers yet. |
| `analysis.sharing(place)`, `.causes(place)` | Say whether a `:result(at)` or an `:operand(at, index)` is shared, and if not, why. Both numbers count from 0. |
| `analysis.split_waits()`, `.wait_causes(at)` | List the flagged waits, and say why one is flagged. |
| `analysis.explain(causes)` | Returns a chain of causes as text. |
| `lower(analysis)` | Returns the optimized shader, even if a wait is flagged. |
| `decode`, `encode`, `assemble`, `listing`, `Shader.of` | Convert between a `Shader` and bytecode, text or a list of instructions. |
| `run(shader, pixels, uniforms)` | Simulates one group, given a list of inputs for each pixel. |

## The processor
Every value is 32 bits. An operand is a private register (`r0` to `r65535`), a shared one (`s0` to `s65535`) or a literal (`7`, `-7`, `0.5`, `0xff`). An instruction whose result goes to a shared register runs once, on the shared unit, and can read a private register only in a vote. The bytecode's layout is at the top of processor/bytecode.stet.

| Instructions | What they do | The result is |
|-|-|-|
| `pixel`, `input i` | Give the pixel's number in its group, and its input number i | varying |
| `uniform i` | Reads the read-only buffer that the whole group has | shared if i is |
| `move a`, `select c, a, b` | Give a, and a or b by whether c is nonzero | shared if the operands are |
| `add sub mul div rem and or xor shl shr eq lt` | Integer arithmetic on two operands | the same |
| `fadd fsub fmul fdiv flt`, `fsqrt to_float to_int` | Float arithmetic on two operands, and on one | the same |
| `first a`, `any a`, `all a` | Vote among the active pixels | shared |
| `load i`, `store i, a` | Read and write the group's memory | shared if i is |
| `atomic_add i, a` | Adds to memory a pixel at a time, and gives the old word | varying |
| `output a` | Adds a to the pixel's outputs | |
| `wait` | Waits for the whole group, and hangs if some of it is elsewhere | |
| `if c` … `else` … `end` | Runs each arm for its own pixels, which meet at `end`. `else` is optional | |
| `loop` … `next` … `end` | Repeats until every pixel has left. `next` is optional | |
| `break`, `continue` | Leave the innermost loop, and skip to its `next` part or else its `end` | |
| `stop` | Ends the shader for the active pixels | |

Step a loop's counter in its `next` part, and it stays shared even if only some pixels `continue`.

## How it works
The files are in pass/. `flow` cuts the shader into blocks, and `ssa` gives each value a number. `dependences` links each value to what would make it vary, and `spread` follows those links from the pixels' own values. Then `simplify` drops what nothing needs, `delay` tries an order that holds values for less time, `allocate` chooses registers, and `lower` writes the result.

A shader of 1,000 instructions takes about 0.3 ms, and one of a million about 0.4 s. Time and memory grow with the number of branches times the values that are live across them: 200 values across 100,000 instructions with many branches take about 0.8 s. test/large_shaders.stet prints these times.

## What's proved, and what's only tested
Proved:
- No bytes can make `decode` panic or loop forever, short of running out of memory.
- Given the links between values, the search marks everything that's linked from something varying. Everything that it marks has a chain of links back to the root that stands for the pixels' own values, and following that chain ends.

That the links are the right ones is only tested, so the pass as a whole isn't proved sound. These are tested on thousands of random shaders:
- Pixels never disagree on a value that's marked shared, and every wait that part of a group reaches is flagged. A separate plain processor is the judge.
- The marks and flags are exactly those of a separate plain analysis, including for values that are carried out of loops.
- An optimized shader gives the same outputs and memory as the original.
- It has no more private registers than the original, and just as many as a pixel needs at its busiest instruction. Another order of instructions might need fewer.

The wording of the chains, the simulator, and the round trips through bytecode and text are tested too. It's checked on every call that an optimized shader is well formed, and gives the shared unit nothing private outside a vote.
