# lockstep
A shader pass for an invented graphics processor, which runs up to 64 pixels in step and has one cheap shared unit. It reads bytecode, finds the values that all the active pixels agree on, and moves them to shared registers, so that each pixel needs fewer private ones. It says why each other value varies, and flags group-wide waits that only part of the group may reach. An assembler and a simulator come with it.

Add it to a project with `stet add DIR gpu/lockstep`, where DIR is this folder.

```stet
import gpu/lockstep

const source = """
  r0 = input 0      // each pixel's own limit
  loop
    r1 = add r1, 1
    r2 = lt r0, r1
    if r2
      break
    end
  end
  output r1
  """

fn main() {
  shader = lockstep.assemble(source)

  // Bytecode in, bytecode out.
  optimized = lockstep.decode(lockstep.optimize(lockstep.encode(shader)))
  Console.print("{optimized.registers().private} private register")
  Console.print("{lockstep.run(optimized, [[2], [5]], []).outputs}")

  // The counter is shared inside the loop, and varying after it.
  analysis = lockstep.analyze(shader)
  Console.print("{analysis.sharing(:result(2)) == :shared}")
  Console.print(analysis.explain(analysis.causes(:operand(8, 0))))
}
```
```text
1 private register
[[3], [6]]
true
   7  end                      r1 is carried out of a loop that pixels leave at different times
   5  break                    is taken by only some pixels
   4  if r2                    splits the group
   3  r2 = lt r0, r1           has a varying operand
   0  r0 = input 0             gives each pixel its own result
```

For a longer tour, build the demo with `stet build demo/main.stet -o tmp/demo` and run `tmp/demo`. It marks up demo/mandelbrot.lks, takes it from 13 private registers to 7, draws its picture, and fits it into each smaller budget of shared registers.

| Call | What it does |
|-|-|
| `optimize(bytecode)` | Runs the whole pass. It fails if the bytecode is damaged, a wait is flagged or the shader is too much for it. |
| `analyze(shader)` | Returns an `Analysis` of a shader that has no shared registers yet. |
| `analysis.sharing(place)`, `.causes(place)` | Say whether a `:result(at)` or an `:operand(at, index)` is shared, and if not, why. Both numbers count from 0. |
| `analysis.split_waits()`, `.wait_causes(at)` | List the flagged waits, and say why one is flagged. Asking that of every wait can take quadratic time, such as 11 s for 26,000. |
| `analysis.explain(causes)` | Returns a chain of causes as text. |
| `lower(analysis)` | Returns the optimized shader, even if a wait is flagged. |
| `optimize(bytecode, shared_budget: n)`, `lower(analysis, n)` | Do the same in the first n shared registers. |
| `displaced(analysis, n)` | Lists the positions of the shared values that this budget leaves to the pixels. |
| `decode`, `encode`, `assemble`, `listing`, `Shader.of` | Convert between a `Shader` and bytecode, text or a list of instructions. |
| `run(shader, pixels, uniforms)` | Simulates one group, given a list of inputs for each pixel. |

## A budget of shared registers
A real chip has only so many shared registers. Tell the pass how many, from 0 to the default of 65,536, and the result names no others. No shader is refused for lack of them.

```stet
import gpu/lockstep

const blend = """
  r1 = uniform 0
  r2 = uniform 1
  r0 = input 0
  r0 = mul r0, r1
  r0 = add r0, r2
  r0 = mul r0, r1
  output r0
  """

fn main() {
  shader = lockstep.assemble(blend)

  // It usually takes 2 shared registers. With 1, it reads a setting again.
  code = lockstep.optimize(lockstep.encode(shader), shared_budget: 1)
  Console.print(lockstep.listing(lockstep.decode(code)))

  // With none, the pixels have to read the settings themselves.
  analysis = lockstep.analyze(shader)
  Console.print("{lockstep.lower(analysis, 0).registers().private} private registers")
  Console.print("displaced: {lockstep.displaced(analysis, 0)}")
}
```
```text
r0 = input 0
s0 = uniform 0
r0 = mul r0, s0
s0 = uniform 1
r0 = add r0, s0
s0 = uniform 0
r0 = mul r0, s0
output r0

2 private registers
displaced: [0, 1]
```

If the usual result fits, you get just that. Otherwise the pass makes settings (uniforms) and [table entries](#tables), and values that are calculated from those and literals, where they're read, which costs no private register. Votes stay where they were. Shared values that still don't fit are *displaced* to private registers.
- If the usual result has P private registers and is K shared ones over, the result has at most P + K + 1, and never more than the original.
- The usual result may put calculations off, which keeps their shared operands for longer. So the order that you wrote is tried too, and you get whichever takes fewer private registers. That can be more than P even if nothing is displaced.
- It's at most four times as long as the usual result or the original, whichever is longer. So a value that would cost too much to make again is held, and may be displaced.
- `displaced` gives positions in the original, in rising order. A merged value is at the `loop`, `next` or `end` where its paths meet. The shared unit can't read a private register, so what's calculated directly from a displaced value is listed too.
- Marks, chains of causes and flagged waits don't depend on the budget.

### Tables
You needn't move look-ups down by hand. If making settings again isn't enough, a `uniform` or a `load` at a shared index is read where it's needed, and again for later uses, also inside branches and loops. The index may be a literal, or come from a loop's counter, a vote or another look-up. Arithmetic on the index goes with the look-up, and the counter or vote that it starts from is held.

```stet
import gpu/lockstep

const material = """
  r0 = input 0
  r1 = first r0     // where the group's row of the table starts
  r2 = add r1, 1
  r3 = uniform r2
  r2 = add r1, 2
  r4 = uniform r2
  r2 = add r1, 3
  r5 = uniform r2
  r0 = mul r0, r3
  r0 = add r0, r4
  r0 = xor r0, r5
  output r0
  """

fn main() {
  analysis = lockstep.analyze(lockstep.assemble(material))
  Console.print(lockstep.listing(lockstep.lower(analysis, 2)))
}
```
```text
r0 = input 0
s0 = first r0
s1 = add s0, 1
s1 = uniform s1
r0 = mul r0, s1
s1 = add s0, 2
s1 = uniform s1
r0 = add r0, s1
s0 = add s0, 3
s0 = uniform s0
r0 = xor r0, s0
output r0
```

Which entries are read again is a rule of thumb, and they only are if the result then has fewer private registers, or as many and displaces less. These are held, and may be displaced:
- A load that's used after a `store` or an `atomic_add` that the group may run in between, at any address, even a plainly different one. That includes one in the other arm of an `if`, or later in a loop that the load is outside of. A `wait` doesn't count. If the load is an index, the settings that it leads to can still be read again.
- A setting or an entry that's merged with another value.
- An entry that's scaled by a counter or a vote, or combined with one in any other way, unless that makes an index.
- Entries that would make the result too long if they were read again at every use. That happens if each takes many steps and has many uses, or if each index comes from the one before and they aren't used once each and in order. A table of 24 entries whose index is stepped, and that's used twice, takes 5 private registers at a budget of 4, and 1 from a budget of 7.

These three take no private register for their entries, at any size up to 64 entries:
- A loop over rows, whose base and stride may be settings, and that uses each entry up to 8 times. It needs a budget of 3.
- A loop that steps an index through its table, and uses the entries once and in order. It needs 3 too.
- A linked list that's used once and in order. It needs 1.

Once a budget displaces nothing, no larger one takes more private registers. But short of that, **a larger budget can still do worse**. With 9 stepped entries that are each used 5 times, budgets of 0 to 3 take 4, 9, 3 and 1 private registers. So if `displaced` isn't empty, a smaller budget may be worth a try.

A look-up at a varying index is the pixels' own work, at any budget.

## The processor
Every value is 32 bits. An operand is a private register (`r0` to `r65535`), a shared one (`s0` to `s65535`) or a literal (`7`, `-7`, `0.5`, `0xff`). An instruction whose result goes to a shared register runs once, on the shared unit, and can read a private register only in a vote. The bytecode's layout is at the top of processor/bytecode.stet.

| Instructions | What they do | The result is |
|-|-|-|
| `pixel`, `input i` | Give the pixel's number in its group, and its input number i | varying |
| `uniform i` | Reads the read-only buffer that the whole group has | shared if i is |
| `move a`, `select c, a, b` | Give a, and a or b by whether c is nonzero | shared if the operands are |
| `add sub mul div rem and or xor shl shr eq lt` | Integer arithmetic on two operands | the same |
| `fadd fsub fmul fdiv flt`, `fsqrt to_float to_int` | Float arithmetic on two operands, and on one | the same |
| `first a`, `any a`, `all a` | Vote among the active pixels | shared |
| `load i`, `store i, a` | Read and write the group's memory | shared if i is |
| `atomic_add i, a` | Adds to memory a pixel at a time, and gives the old word | varying |
| `output a` | Adds a to the pixel's outputs | |
| `wait` | Waits for the whole group, and hangs if some of it is elsewhere | |
| `if c` … `else` … `end` | Runs each arm for its own pixels, which meet at `end`. `else` is optional | |
| `loop` … `next` … `end` | Repeats until every pixel has left. `next` is optional | |
| `break`, `continue` | Leave the innermost loop, and skip to its `next` part or else its `end` | |
| `stop` | Ends the shader for the active pixels | |

Step a loop's counter in its `next` part, and it stays shared even if only some pixels `continue`. The body may be either arm of the exit test: opposite an arm that every path leaves by a `break` or a `stop`, code is marked as well as if it came after the `end`. Nor does a chain of causes blame that `if` for a `continue` there, or for a `break` if every path through the other arm stops.

## How it works
The files are in pass/. `flow` cuts the shader into blocks, and `ssa` gives each value a number. `dependences` links each value to what would make it vary, with `exits` to say which pixels may be missing where, and `spread` follows those links from the pixels' own values. Then `simplify` drops what nothing needs, `delay` tries an order that holds values for less time, `allocate` chooses registers with `merge_starts`, and `lower` writes the result. If that's over the budget, `carried` and `remake` move settings and other look-ups to their readers, as far as `roles` allows, `displace` moves what still doesn't fit to the pixels, and `budget` picks the best of several such results, for both orders and as far as `memory` allows. `rules` states what has to be marked, and the proofs/ folders beside the code have what each stage knows of its tables.

A shader of 1,000 instructions takes about 0.3 ms, and one of a million about 0.6 s. Time and memory grow with the number of branches times the values that are live across them: 200 values across 100,000 instructions with many branches take about 1.3 s. A shader that's over its budget takes longer, since several results are tried. That's 0.25 s or less for 100,000 instructions that hold 50,000 shared values, and up to 4 s for those 200 values. test/large_shaders.sh prints these times. The worst that's known is about 15 times as long as with no budget, for a shader that has every plan tried in both orders.

So `optimize` and `analyze` take a second argument, `max_live`, and fail with `TooManyLiveValues` past it. Allow about 140 bytes of memory for each unit of `max_live`. At the default of 2^24 that's 2.3 GB, which 50 KB of hostile bytecode can reach, so pass less if you can't spare it. If a shader may be over its budget too, allow 3 GB, or about 180 bytes for each unit. Hostile bytecode at the default limit takes 2 to 9 s, and up to a minute if it's over its budget. The rest of the memory is up to about 250 bytes for each byte of bytecode, so bound that too if it isn't trusted. These figures are for an optimized build. A development build can take half as much again.

To keep to those figures, the pass skips any way of fitting a budget that it expects to go past them. So a shader that's near its `max_live`, or whose result is millions of instructions long, may take more private registers than it would with a higher limit. It still keeps every limit of a budget.

## What's proved, and what's only tested
The numbers are those of the rules in NOTES.md. The proofs say what's true of an answer or a refusal. That `decode`, `analyze`, `lower` and `optimize` accept the shaders that they should is only tested.

What's proved of an optimized shader is proved before it's encoded. That `optimize` returns just that shader as bytecode, for the budget that you gave, is only tested.

### Proved
- **Shared values, loops and waits (1, 2 and 4).** pass/model is a model processor that runs a shader's blocks and values, for a group of any size and with any inputs. In every run of it:
  - Active pixels never disagree on a value that's marked shared, when they make it or read it.
  - A merge is marked varying if pixels come to it by different paths or at different times, as when they leave a loop unevenly.
  - A wait that only part of the group reaches is flagged. `optimize` refuses every shader that has a flag.

  The proof starts after `flow` and `ssa`. That their blocks and values mean what the instructions do is only tested, and that includes giving a merge to each register that's carried out of a loop. The model panics where it finds that they can't be right, and the proof leaves out such a run.
- **Chains (5).** A value has a chain of causes just if it's marked varying, and the chain ends at a `pixel`, an `input` or an `atomic_add` in the shader. The causes along the way are only tested, as are the chains of flagged waits and that a chain is the shortest.
- **Budgets (8).** The *usual result* is the one that the pass gives when it has all the shared registers that it wants. If that fits the budget, it's the result, and nothing is displaced. Displaced positions are in rising order, and none comes twice. That they're the right ones, and that none is missing, is only tested.
- **Look-ups (9).** Reading look-ups again never costs a private register, compared with making only settings again at the same budget. If making settings again in the usual order displaces nothing, you get that result. It's only tested that an entry is the same when it's read again, that this ever saves a register, and that the settings-only result is the one that earlier versions gave.
- **Putting work off (10).** Say that the usual result puts work off, and doesn't fit. Then you get no more private registers than the best result for that order. Nor do you get more than the order as written takes with no budget, or else than its best result within the usual one's limits. That this comes to never costing a register is only tested, as is the case where the usual result fits.
- **No crashes (7).** No bytes can make `optimize` panic or loop forever at any budget, short of running out of memory. Nor can any shader do that to `analyze`, `lower` or `displaced`, and no text can make `assemble` panic. No limit on time or memory is proved: the figures above are measurements, and test/hostile_memory.sh checks those for memory on some hostile shapes.
- **The place of damage (7).** A byte that's blamed really isn't an opcode or an operand tag, and bytecode that's called cut short ends within one instruction of the offset. That the exact place is right is only tested. `Shader.of` accepts just the instructions that nest properly and each pass its check of their operands. That check is only tested.
- **Parts of the rewriting (3 and 6).** It isn't proved that an optimized shader draws what the original drew. These steps are each proved alone, and how they're put together is only tested.
  - Dropping unneeded work keeps every output, store, atomic, wait and branch, in order. That it keeps their operands is only tested.
  - Liveness follows each read that it has recorded all the way back to its writes. Recording them is only tested.
  - The copies where paths meet give each register its source's value and change no other, given that their targets differ.
  - In the usual result, only varying values get private registers. A value gets a register that's free, and a new one only if none is. Freeing a register at the right time, and writing the choices into the shader, are only tested.
- **The simulator** always ends, and its indexes are in range. That its checks of its own state never panic is only tested.

### Checked on every call
`lower` fails with `PassBug` if its shader is malformed, gives the shared unit something private outside a vote, or has more private registers than the original (6). It does the same if its count of a value's reads is off, or it frees a value that has no register. That no shader causes these is only tested.

Each result that's tried for a budget is checked against these limits, and it's proved that `lower` returns only one that keeps them:
- It names no shared register outside the budget (8), and has no more private registers than the original (6).
- If the usual result has P private registers and is K shared ones over, it has at most P + K + 1, and if nothing is displaced, no more than the order as written takes with no budget.
- It's at most four times as long as the usual result or the original, whichever is longer.

`lower` fails with `PassBug` if no result keeps them. That one always does is only tested.

### Only tested
These are tested on thousands of random shaders, with groups of up to 64 pixels, up to 245 registers and numbers from the whole range:
- The model draws, differs and hangs just as a separate plain processor does, which runs the instructions themselves. That processor also judges the marks and flags that the public calls give.
- The marks are exactly those of a separate plain analysis. It follows where values come from, so a value can be varying though the pixels always agree on it.
- Moving code from after an `if` to the arm opposite one that always leaves makes nothing varying. Such shaders draw the same too, which rests on where `merge_starts` holds a shared register from.
- No chain, of a value or a wait, blames an `if` for a `continue` if its other arm always breaks or stops, or for a `break` if that arm always stops (5). If all the sources of variation but the one that a chain ends at are made settings, the value still varies or the wait is still flagged, by a chain that's just as long.
- A wait is flagged only if a search of every path finds one that takes a pixel there without another.
- An optimized shader gives the same outputs and memory as the original (3), with no budget and with tight ones. If it hangs, that's at the same wait, and the two also agree when they're run past it. Some of the shaders are full of look-ups and writes to the same few words, since it isn't proved that an entry is the same when it's read again.
- If nothing is displaced, it has just as many private registers as a pixel needs at its busiest instruction, and the pixels work out nothing that's shared (6). Another order of instructions might need fewer.
- Once a budget displaces nothing, no larger one takes more private registers.
- Making values again costs no private register. What's displaced is marked shared or is where paths meet, and the pixels carry out just the kinds of operation that vary or are listed, apart from copies.

Which values are made again or displaced, and their exact positions, are tested on examples, and on the three tables above at every size and several budgets. Shaders with dead code and endless loops are tested too, as are the wording of the chains, what the simulator computes, and the round trips through bytecode and text.
