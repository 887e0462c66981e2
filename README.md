# lockstep
lockstep optimizes shaders for an invented graphics processor, which runs a group of up to 64 pixels in step. Each pixel has its own *private* registers. The group also has one cheap unit with *shared* registers, which works out a value once for all of its pixels.

The pass finds the values that all the active pixels agree on, and moves them to the shared unit, so that each pixel needs fewer private registers. It can tell you why any other value is *varying*. It also flags each `wait` that only part of the group may reach, since that would hang the processor. An assembler and a simulator come with it.

## Optimizing a shader
Add the package to your project with `stet add DIR gpu/lockstep`, where DIR is this folder. Then pass your bytecode to `optimize`. To try this example, save it as main.stet and run `stet run main.stet`.

```stet
import gpu/lockstep

// Each pixel counts until it's past its own limit.
const source = """
  r0 = input 0
  loop
    r1 = add r1, 1
    r2 = lt r0, r1
    if r2
      break
    end
  end
  output r1
  """

fn main() {
  original = lockstep.assemble(source)
  bytecode = lockstep.optimize(lockstep.encode(original))

  optimized = lockstep.decode(bytecode)
  Console.print(lockstep.listing(optimized))
  Console.print("private registers before: {original.registers().private}")
  Console.print("private registers after: {optimized.registers().private}")

  // This runs two pixels, whose limits are 2 and 5.
  Console.print("outputs: {lockstep.run(optimized, [[2], [5]], []).outputs}")
}
```
```text
s0 = move 0
loop
  s0 = add s0, 1
  r0 = input 0
  r0 = lt r0, s0
  if r0
    r0 = move s0
    break
  end
end
output r0

private registers before: 3
private registers after: 1
outputs: [[3], [6]]
```

The counter is now in the shared register `s0`, and each pixel copies it as it leaves the loop.

`optimize` fails if the bytecode is damaged or already uses shared registers, if a wait is flagged, or if the shader is too large for it. Each failure can be printed as a message for the shader's author. If you don't trust the bytecode, read [Time and memory](#time-and-memory) first.

For a longer tour, run `stet build demo/main.stet -o tmp/demo` in this folder, and then `tmp/demo`. It takes a shader that draws the Mandelbrot set from 13 private registers to 7.

## Asking why a value varies
`analyze` marks each value as shared or varying, and gives each varying one a chain of causes. Add these lines to the end of `main` to ask about the counter. Instructions and their operands are counted from 0.

```stet
  analysis = lockstep.analyze(original)
  Console.print("shared inside the loop: {analysis.sharing(:result(2)) == :shared}")
  Console.print(analysis.explain(analysis.causes(:operand(8, 0))))
```
```text
shared inside the loop: true
   7  end                      r1 is carried out of a loop that pixels leave at different times
   5  break                    is taken by only some pixels
   4  if r2                    splits the group
   3  r2 = lt r0, r1           has a varying operand
   0  r0 = input 0             gives each pixel its own result
```

## The calls
| Call | What it does |
|-|-|
| `optimize(bytecode)` | Runs the whole pass, and returns bytecode. |
| `analyze(shader)` | Returns an `Analysis` of a shader that has no shared registers yet. |
| `analysis.sharing(place)`, `.causes(place)` | Say whether a `:result(at)` or an `:operand(at, index)` is shared, and if not, why. |
| `analysis.split_waits()`, `.wait_causes(at)` | List the flagged waits, and say why one is flagged. |
| `analysis.explain(causes)` | Returns a chain of causes as text. |
| `lower(analysis)` | Returns the optimized shader, even if a wait is flagged. |
| `optimize(bytecode, shared_budget: n)`, `lower(analysis, n)` | Do the same within a [budget](#a-budget-of-shared-registers) of n shared registers. |
| `displaced(analysis, n)` | Lists the positions of the shared values that this budget leaves to the pixels. |
| `decode`, `encode`, `assemble`, `listing`, `Shader.of` | Convert between a `Shader` and bytecode, text or a list of instructions. |
| `run(shader, pixels, uniforms)` | Simulates one group, given a list of inputs for each pixel. |

## The processor
Every value is 32 bits. An operand is a private register (`r0` to `r65535`), a shared one (`s0` to `s65535`) or a literal (`7`, `-7`, `0.5`, `0xff`). An instruction whose result goes to a shared register runs once, on the shared unit, and can read a private register only in a vote. The bytecode's layout is at the top of processor/bytecode.stet.

| Instructions | What they do | The result is |
|-|-|-|
| `pixel`, `input i` | Give the pixel's number in its group, and its input number i | varying |
| `uniform i` | Reads the read-only buffer that the whole group has | shared if i is |
| `move a`, `select c, a, b` | Give a, and a or b by whether c is nonzero | shared if the operands are |
| `add sub mul div rem and or xor shl shr eq lt` | Integer arithmetic on two operands | the same |
| `fadd fsub fmul fdiv flt`, `fsqrt to_float to_int` | Float arithmetic on two operands, and on one | the same |
| `first a`, `any a`, `all a` | Vote among the active pixels | shared |
| `load i`, `store i, a` | Read and write the group's memory | shared if i is |
| `atomic_add i, a` | Adds to memory a pixel at a time, and gives the old word | varying |
| `output a` | Adds a to the pixel's outputs | |
| `wait` | Waits for the whole group, and hangs if some of it is elsewhere | |
| `if c` … `else` … `end` | Runs each arm for its own pixels, which meet at `end`. `else` is optional | |
| `loop` … `next` … `end` | Repeats until every pixel has left. `next` is optional | |
| `break`, `continue` | Leave the innermost loop, and skip to its `next` part or else its `end` | |
| `stop` | Ends the shader for the active pixels | |

Where paths meet and bring different values in a register, the value that comes out is called a *merge*.

If you step a loop's counter in its `next` part, it stays shared even when only some pixels `continue`. You can put the loop's body in either arm of its exit test. If every path leaves one arm by a `break` or a `stop`, the other arm is marked as well as if it came after the `end`.

## What's proved, and what's only tested
The marks and the flags are proved safe on a model of the processor. **It's only tested that an optimized shader draws what the original drew.** The numbers below are those of the rules in NOTES.md, and budgets have [a list of their own](#whats-proved-of-budgets).

### Proved
- **Shared values, loops and waits (1, 2 and 4).** Active pixels never disagree on a value that's marked shared. A merge is marked varying if pixels come to it by different paths or at different times. A wait that only part of the group reaches is flagged, and `optimize` refuses every shader that has a flag.

  This holds for any group and any inputs, on the model in pass/model. The model runs the blocks and values that the pass makes from a shader, and the proof leaves out a run in which it finds that those can't be right. It's only tested that they mean what the instructions do, and that each register that's carried out of a loop gets a merge.
- **Chains (5).** A value has a chain of causes just if it's marked varying, and the chain ends at a `pixel`, an `input` or an `atomic_add` in the shader.
- **No crashes (7).** No input can make `optimize`, `analyze`, `lower` or `displaced` panic or loop forever, short of running out of memory. No text can make `assemble` panic.
- **Damaged bytecode (7).** A byte that's blamed really isn't an opcode or an operand tag, and bytecode that's called cut short ends within one instruction of the offset. `Shader.of` accepts just the instructions that nest properly and pass its check of their operands. That check, and the exact place of the damage, are only tested.
- **Four parts of the rewriting (3 and 6).** Each is proved alone, and how they're put together is only tested.
  - Dropping unneeded work keeps every output, store, atomic, wait and branch, in order. That it keeps their operands is only tested.
  - Each read that's recorded keeps its value live all the way back to its writes. Recording the reads is only tested.
  - The copies where paths meet give each register its source's value and change no other, given that their targets differ.
  - If there are enough shared registers, only varying values get private ones. A value gets a free register, or a new one if none is free. Freeing them at the right time, and writing them into the shader, are only tested.
- **The simulator** always ends, and its indexes are in range. That its checks of its own state never panic is only tested.

### Checked on every call
The pass fails with `PassBug` if its result is malformed, gives the shared unit something private outside a vote, or has more private registers than the original (6). It does the same if it miscounts a value's reads, or frees a value that has no register. That no shader causes this is only tested.

### Only tested
These are tested on thousands of random shaders, with groups of up to 64 pixels, up to 245 registers and numbers from the whole range:
- An optimized shader gives the same outputs and memory as the original, with no budget and with tight ones (3). If it hangs, that's at the same wait.
- The pass accepts the shaders that it should. `optimize` returns the shader that the proofs are about, as bytecode, for the budget that you gave.
- The model does just what a separate plain processor does, and that processor finds no wrong mark or missing flag.
- The marks are exactly those of a separate plain analysis. Moving code into the arm opposite one that always leaves makes nothing varying.
- A wait is flagged only if some path takes one pixel there without another.
- The causes along a chain are true, a chain is as short as it can be, and it never blames a jump that the pixels take together (5). The same goes for the chains of flagged waits.
- If nothing is displaced, the result has just as many private registers as a pixel needs at its busiest instruction, and the pixels work out nothing that's shared (6). Another order of instructions might need fewer.

Tests also cover dead code, endless loops, the wording of the chains, what the simulator computes, and the round trips through bytecode and text. The figures for time and memory are measurements.

## Finer points
You can skip the rest of this page unless your chip has few shared registers, your shaders are huge or untrusted, or you want to change the package.

### A budget of shared registers
A real chip has only so many shared registers. Tell the pass how many, from 0 to the default of 65,536, and the result names no others. No shader is refused for lack of them. Marks, chains of causes and flagged waits don't depend on the budget.

```stet
import gpu/lockstep

const blend = """
  r1 = uniform 0
  r2 = uniform 1
  r0 = input 0
  r0 = mul r0, r1
  r0 = add r0, r2
  output r0
  """

fn main() {
  analysis = lockstep.analyze(lockstep.assemble(blend))

  // With 1 shared register, each setting is read just before it's used.
  Console.print(lockstep.listing(lockstep.lower(analysis, 1)))

  // With none, the pixels have to read the settings themselves.
  Console.print("displaced: {lockstep.displaced(analysis, 0)}")
}
```
```text
r0 = input 0
s0 = uniform 0
r0 = mul r0, s0
s0 = uniform 1
r0 = add r0, s0
output r0

displaced: [0, 1]
```

The *usual result* is the one that the pass gives when it has all the shared registers that it wants. If that fits the budget, you get just that. Otherwise the pass makes some values again wherever they're read, which costs no private register. Those are settings (uniforms), [table entries](#tables), and values that are calculated from those and from literals. Votes stay where they were. Shared values that still don't fit are *displaced* to private registers, by a rule of thumb.

- If the usual result has P private registers and is K shared ones over the budget, the result has at most P + K + 1. It never has more than the original.
- The result is at most four times as long as the usual result or the original, whichever is longer. So a value that would cost too much to make again is held, and may be displaced.
- The usual result may put calculations off, which keeps their shared operands for longer. So the pass also tries the order that you wrote, and gives you whichever takes fewer private registers. That can be more than P even if nothing is displaced.
- `displaced` gives positions in the original, in rising order. A merge is at the `loop`, `next` or `end` where its paths meet. The shared unit can't read a private register, so what's calculated directly from a displaced value is listed too.
- Once a budget displaces nothing, no larger one takes more private registers. Short of that, **a larger budget can do worse**. A table of 9 entries, whose index is stepped and which is used 5 times, takes 4, 9, 3 and 1 private registers at budgets of 0 to 3. So if anything is displaced, a smaller budget may be worth a try.

### Tables
A *look-up* is a `uniform` or a `load`, and you needn't move one down to its use by hand. If making settings again isn't enough, a look-up at a shared index is read wherever it's needed, even inside a branch or a loop. The index may be a literal, or come from a vote, another look-up or a merge, such as a loop's counter. Arithmetic on the index goes with the look-up, and the vote or merge that it starts from is held. A look-up at a varying index is the pixels' own work, at any budget.

These three kinds of table take no private register for their entries, at any size up to 64 entries:
- A loop over rows needs a budget of 3. Its base and stride may be settings, and it may use each entry up to 8 times.
- A loop that steps an index through its table needs 3 too, if it uses the entries once and in order.
- A linked list needs 1, if it's used once and in order.

In general, a rule of thumb picks the entries that are read again. The pass only keeps that result if it has fewer private registers, or has as many and displaces less. These values are held, and may be displaced:
- A load is held if the group may run a `store` or an `atomic_add` before it's used, even at a plainly different address. That includes one in the other arm of an `if`, or later in a loop that the load is outside of. A `wait` doesn't count. If the load is an index, the settings that it leads to can still be read again.
- A setting or an entry is held if it's merged with another value.
- An entry is held if it's scaled by a counter or a vote, or combined with one in any other way, unless that makes an index.
- Entries are held if reading them at every use would make the result too long. That happens if each takes many steps and has many uses, or if each index comes from the one before and they aren't used once each and in order. A stepped table of 24 entries that's used twice takes 5 private registers at a budget of 4, and 1 from a budget of 7.

### What's proved of budgets
Each result that's tried is checked against the budget (8), the original's private registers (6), P + K + 1 and the limit on length. One that displaces nothing also has to take no more private registers than the order as written does with no budget. It's proved that `lower` returns only a result that passes. It fails with `PassBug` if none does, and that one always does is only tested.

These are proved too:
- If the usual result fits the budget, it's the result, and nothing is displaced.
- Displaced positions are in rising order, and none comes twice.
- Reading look-ups again never costs a private register, compared with making only settings again at the same budget (9). If making settings again in the usual order displaces nothing, you get that result.
- If the usual result puts work off and doesn't fit, you get no more private registers than the best result for that order (10). Nor do you get more than the order as written takes with no budget, or else than its best result within the usual one's limits.

The rest is only tested. That includes which values are made again or displaced, their exact positions, and that an entry is the same when it's read again. It also includes that making values again costs no private register and can save some, that putting work off never costs one, and what's said above of larger budgets and of the three kinds of table.

### Time and memory
A shader of 1,000 instructions takes about 0.3 ms, and one of a million about 0.6 s. Time and memory grow with the number of branches times the values that are live across them, so 200 values across 100,000 instructions with many branches take about 1.3 s.

A shader that's over its budget takes longer, since several results are tried. It takes 0.25 s or less for 100,000 instructions that hold 50,000 shared values, and up to 4 s for those 200 values. The worst that's known is about 15 times as long as with no budget.

Calling `wait_causes` for every flagged wait can take quadratic time, such as 11 s for 26,000 waits.

To bound the work, `optimize` and `analyze` take a second argument, `max_live`, and fail with `TooManyLiveValues` past it. Its default is 2^24, which 50 KB of hostile bytecode can reach, so pass less if you can't spare this much:

| The shader | Memory for each unit of `max_live` | Memory at the default | Time for hostile bytecode at the default |
|-|-|-|-|
| Fits its budget | about 140 bytes | 2.3 GB | 2 to 9 s |
| May be over its budget | about 180 bytes | 3 GB | up to a minute |

Also allow about 250 bytes for each byte of bytecode, and limit its size if you don't trust it. These figures are for an optimized build. A development build can take half as much again.

To keep to that memory, the pass skips any way of fitting a budget that it expects to go past it. So a shader that's near its `max_live`, or whose result is millions of instructions long, may take more private registers than it would with a higher limit. It still keeps every limit of a budget.

## Finding your way in the code
lockstep.stet has the public calls, and processor/ has the instruction set, the bytecode, the assembler and the simulator. The pass is in pass/, and works in three stages:

1. `analysis` marks the values. `flow` cuts the shader into blocks, and `ssa` gives each value a number. `dependences` links each value to what would make it vary, with `exits` to say which pixels may be missing where, and `spread` follows those links. `rules` states what has to be marked.
2. `usual` makes the usual result, working on a `draft`. `simplify` drops what nothing needs, and `delay` tries an order that holds values for less time. `allocate` chooses registers, with `timeline` to say when each shared value is held, and `write` writes the instructions.
3. If that's over the budget, `lower` calls budget/search.stet, which begins with a list of what it tries. `remake` moves settings and other look-ups to their readers, and `displace` moves what still doesn't fit to the pixels.

The proofs/ folders beside the code have the terms that its claims use. A module's tests are beside it, and tests/ has the wider ones, with their helpers, generators and plain models. test/large_shaders.sh prints the times for large shaders, and test/hostile_memory.sh checks the memory of hostile ones. To check a change, run `stet prove --thorough` and then `stet test --thorough --scripts`.
