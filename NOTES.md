# Notes

## Rules that must always hold
1. A value is marked shared only if all the active pixels agree on it, whatever the inputs are.
2. A value that's carried out of a loop that pixels leave at different times is varying, even if it's the same on every round, such as a constant that's set inside the loop.
3. At every budget of shared registers, the optimized shader draws exactly what the original drew.
4. A wait that only part of the group can reach is always flagged.
5. Every varying value has a chain of causes, which ends at something that really is each pixel's own. Nothing is called varying without one. No chain, of a value or a flagged wait, blames a jump that the pixels take together. For either arm of an `if`:
   - If every path through the other arm leaves it by a `break` or a `stop`, that `if` is never the reason why only some pixels take a `continue`.
   - If every path through the other arm ends in a `stop`, that `if` is never the reason why only some pixels take a `break`.
6. At every budget, no pixel holds more private registers than it did before the pass. If nothing is displaced, it holds no more than it has varying values to keep at once. That may be more than with no budget, but only if the pass finds no result that takes fewer.
7. Damaged bytecode is refused with the place and the reason, and never crashes the renderer.
8. The optimized shader never names a shared register outside the budget, and no shader is refused for lack of them.
9. Reading look-ups again never costs a private register. At every budget, a shader takes no more than it would if only settings were made again.
10. At every budget, putting a calculation off or reading an input again never costs a private register, compared with leaving those where they were written.

## Other rules
These are the rules that neither SPEC.md nor README.md gives.

### Marks, chains and waits
- The analysis follows where values come from, and not what they equal. So `sub r0, r0` is varying if r0 is, and so is a register that both arms of a split branch set to the same number.
- If every path through one arm of an `if` leaves that arm by a `break` or a `stop`, merged values are marked as well as if the other arm came after the `end`, even one that no instruction reads directly.
- A wait is flagged just if some path takes one pixel there without another, where any `if` can go either way and a varying one can go both. So one under a varying condition is flagged even if the pixels happen to agree. A pixel that has stopped counts as missing, and so does one in the other arm of an `if`, even an arm that always leaves.
- A varying value or a flagged wait can have several chains of causes. Of those that rule 5 allows, the one that's given has the fewest causes.
- Code that no path reaches has no marks or flags, and is left out of the optimized shader.

### The optimized shader
- "As few private registers as possible" means the exact minimum for an order of instructions that's picked by a rule of thumb. The pass makes pixels read an input again, or puts a calculation off, only if the shader then needs fewer private registers with no budget, and stays within `max_live`.
- Loads stay where they are, unless they're shared and the shader is over its budget. So those that are all made first and then summed each hold a register.
- The optimized shader may be much longer than the original. A value that's shared inside an uneven loop is copied out at every `break`, so 2,000 such values and 2,700 breaks turn 42 KB into 38 MB.

### Budgets
- A shared merge competes for the shared registers even if it only leads to varying values. So at a tight budget, it may cost private registers.
- If the usual order and the order as written take as many private registers, the result that displaces less is kept. Both orders have the usual result's limits.
- If bytecode can't name the usual result's shared registers, the limit on length is four times the original.
- If the pass finds no other result within the limits of a budget and rule 6, it returns the original as it is, with any dead code, and every shared value is displaced.
- A `move` or an unneeded value that the pass drops isn't listed as displaced.
- The search for a result may always take 1 MB of memory, however small `max_live` and the bytecode are.

### Refusals
- `max_live` limits a shader's live values, added up over the starts of its blocks. An `if` or a `loop` makes three blocks, and a jump makes one.
- The pass fails with `TooLarge` if one of its tables would need more than 32 bits to number its parts.
- Bytecode that's cut short is refused with the offset of the count or the instruction that isn't all there.

### The processor and its tools
- Control flow is structured, with no `goto`, because that settles where a split group comes together again.
- Registers and the group's memory start as 0, and a read past the end of the inputs or the uniforms gives 0.
- No calculation faults. Integers wrap. `div`, `rem` and `lt` are signed, `x / 0` is 0 and `x % 0` is x. `shr` shifts in zeros, and a shift's count is taken modulo 32. There's one NaN, and `to_int` rounds toward 0, saturates, and turns NaN into 0.
- When several pixels store to one address at once, the one with the highest number wins. `first` gives the value of the active pixel with the lowest.
- A listing is indented for the first 32 levels of nesting, and no further.
- The simulator gives up after a million repeats of loops, unless its caller passes another `max_repeats`.
