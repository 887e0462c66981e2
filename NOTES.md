# Notes

## Open questions about the spec
- **May a merged value that's shared cost a private register at a tight budget?** One that only leads to varying values still competes for the shared registers, so something else may be displaced. The shader can then take more private registers than if the merge were left to the pixels. Here it may, since merged values count as marks, and what's displaced is a rule of thumb.

## Rules that must always hold
1. A value is marked shared only if all the active pixels agree on it, whatever the inputs are.
2. A value that's carried out of a loop that pixels leave at different times is varying.
3. At every budget of shared registers, the optimized shader draws exactly what the original drew.
4. A wait that only part of the group can reach is always flagged.
5. Every varying value has a chain of causes, which ends at something that really is each pixel's own. Nothing is called varying without one. No chain, of a value or a flagged wait, blames a jump that the pixels take together. For either arm of an `if`:
   - If every path through the other arm leaves it by a `break` or a `stop`, that `if` is never the reason why only some pixels take a `continue`.
   - If every path through the other arm ends in a `stop`, that `if` is never the reason why only some pixels take a `break`.
6. At every budget, no pixel holds more private registers than it did before the pass. If nothing is displaced, it holds no more than it has varying values to keep at once. That may be more than with no budget, but only if the pass finds no result that takes fewer.
7. Damaged bytecode is refused with the place and the reason, and never crashes the renderer.
8. The optimized shader never names a shared register outside the budget, and no shader is refused for lack of them.
9. Reading look-ups again never costs a private register. At every budget, a shader takes no more than it would if only settings were made again.
10. At every budget, putting a calculation off or reading an input again never costs a private register, compared with leaving those where they were written.

## Other rules
The owner has settled these six readings of the spec:
- The bytecode and the processor are invented here. Control flow is structured (`if`, `loop`, `break` and so on, with no `goto`), because that settles where a split group comes together again.
- A value that's carried out of an uneven loop is varying even if it's the same on every round, such as a constant that's set inside the loop.
- A pixel that has stopped still counts at a wait, so a wait after a `stop` that only some pixels take is flagged.
- "As few private registers as possible" means the exact minimum for an order of instructions that's picked by a rule of thumb. Loads stay where they are, unless they're shared and the shader is over its budget. So those that are all made first and then summed each hold a register.
- The pass refuses a shader past `max_live`, whose default stays at 2^24.
- The optimized shader may be much longer than the original. A value that's shared inside an uneven loop is copied out at every `break`, so 2,000 such values and 2,700 breaks turn 42 KB into 38 MB.

These are about a budget of shared registers. The *usual result* is the one that the pass gives when it has all the shared registers that it wants.
- If the usual result fits the budget, it's the result, byte for byte.
- Otherwise settings, and values that are calculated from settings and literals, are made where they're read, and again for later reads. Shared values that still don't fit are displaced to private registers. Which values are made again, and which are displaced, is a rule of thumb.
- If that displaces anything, look-ups at shared indexes are treated as settings are. A *look-up* is a `uniform` or a `load`, and its index may be a literal or come from a merge (such as a loop's counter), a vote or another look-up. Arithmetic on the index goes with the look-up, and the merge or vote that it starts from is held. That result is kept only if it has fewer private registers, or as many and displaces less.
- If the usual result puts anything off, all of that is tried on the order as written too. The result that has the fewest private registers is kept, and then the one that displaces least. Both orders have the usual result's limits.
- Once a budget displaces nothing, no larger one takes more private registers. Among budgets that displace something, a larger one can do worse.
- A load is only read again if the group can't run a `store` or an `atomic_add` in between, at any address. That includes one in the other arm of an `if`, or in an earlier round of a loop that the load is outside of. A `wait` doesn't matter.
- A setting or an entry that's merged with another value is held.
- A value that the pixels work out from a displaced operand, and hand back to a shared register, counts as displaced.
- If the usual result has P private registers and is K shared ones over the budget, the result has at most P + K + 1.
- The result has at most four times as many instructions as the usual result or the original, whichever is longer. If bytecode can't name the usual result's shared registers, it's four times the original.
- The search for a result keeps within the memory that README.md says to allow for `max_live` and the size of the bytecode, or within 1 MB if that's more. A way of making values again that would go past that, by an estimate, is passed over, so the shader may take more private registers than it would with a higher `max_live`.
- If the pass finds no other result within those limits and rule 6, it returns the original as it is, with any dead code, and every shared value is displaced.
- Displaced values are listed by their positions in the original, in rising order and once each. A merged value has the position of the `loop`, `next` or `end` where its paths meet, as in a chain of causes. A `move` or an unneeded value that the pass drops isn't listed.
- Marks, chains of causes and flagged waits don't depend on the budget.

And the rest:
- Registers and the group's memory start as 0, and a read past the end of the inputs or the uniforms gives 0.
- No calculation faults. Integers wrap. `div`, `rem` and `lt` are signed, `x / 0` is 0 and `x % 0` is x. `shr` shifts in zeros, and a shift's count is taken modulo 32. There's one NaN, and `to_int` rounds toward 0, saturates, and turns NaN into 0.
- When several pixels store to one address at once, the one with the highest number wins. `first` gives the value of the active pixel with the lowest.
- The analysis follows where values come from, and not what they equal. So `sub r0, r0` is varying if r0 is, and so is a register that both arms of a split branch set to the same number.
- If every path through one arm of an `if` leaves that arm by a `break` or a `stop`, nothing is varying that would be shared if the other arm came after the `end`. That goes for either arm, and for merged values too, even one that no instruction reads directly. The pixels in one arm still count as missing from a wait in the other.
- A wait is flagged just if some path takes one pixel there without another, where any `if` can go either way and a varying one can go both. So one under a varying condition is flagged even if the pixels happen to agree.
- A varying value can have several chains of causes. Of those that rule 5 allows, the one that's given has the fewest causes, and the same goes for a flagged wait.
- Code that no path reaches has no marks or flags, and is left out of the optimized shader.
- The pass makes pixels read an input again, or puts a calculation off, only if the shader then needs fewer private registers with no budget.
- The pass only saves shared registers when it's over its budget.
- The pass refuses a shader whose live values, added up over the starts of its blocks, go past `max_live`. An `if` or a `loop` makes three blocks, and a jump makes one. If only the order that puts calculations off goes past it, the first order is kept.
- The pass fails with `TooLarge` if one of its tables would need more than 32 bits to number its parts, and with `PassBug` if a check of its own work fails.
- Bytecode that's cut short is refused with the offset of the count or the instruction that isn't all there.
- A listing is indented for the first 32 levels of nesting, and no further.
- The simulator gives up after a million repeats of loops, unless its caller passes another `max_repeats`.
