# Notes

## Open questions about the spec
- **The spec gives no bytecode and no processor,** so both are invented here. Control flow is structured (`if`, `loop`, `break` and so on, with no `goto`), because that settles where a split group comes together again.
- **Is a value varying when it's carried out of an uneven loop but is the same on every round,** such as a constant that's set inside the loop? The spec says "counts as varying" with no exception, so it is, though that can cost a private register.
- **Does a pixel that has stopped still count at a wait?** Here it does, which is the safer reading: a wait after a `stop` that only some pixels take is flagged.
- **How few is "as few private registers as possible"?** The true minimum over every order of instructions is NP-hard to find. The pass picks an order by a rule of thumb, and uses the exact minimum for that order. It never moves a `load`, so loads that are all made first and then summed each hold a register, even with no `store` between them.
- **How large a shader does the pass have to take?** The spec gives no limit, but with none, 1.6 MB of bytecode can ask for hundreds of gigabytes, against rule 7. So it refuses one past `max_live`, which a caller can raise. The default of 2^24 is a guess at what a renderer can spare, and lets 50 KB of bytecode take 2.3 GB. Half of it would halve that, but refuse 200 live values across 100,000 instructions with many branches.
- **May the optimized shader be much longer than the original?** Here it may, since the spec asks only for few private registers. A value that's shared inside an uneven loop is copied out at every `break`, so 2,000 such values and 2,700 breaks turn 42 KB into 38 MB. Keeping such values private would be shorter, and could take more registers.

## Rules that must always hold
1. A value is marked shared only if all the active pixels agree on it, whatever the inputs are.
2. A value that's carried out of a loop that pixels leave at different times is varying.
3. The optimized shader draws exactly what the original drew.
4. A wait that only part of the group can reach is always flagged.
5. Every varying value has a chain of causes, which ends at something that really is each pixel's own. Nothing is called varying without one.
6. No pixel holds more private registers than it has varying values to keep at once, or more than it did before the pass.
7. Damaged bytecode is refused with the place and the reason, and never crashes the renderer.

## Other rules
- Registers and the group's memory start as 0, and a read past the end of the inputs or the uniforms gives 0.
- No calculation faults. Integers wrap. `div`, `rem` and `lt` are signed, `x / 0` is 0 and `x % 0` is x. `shr` shifts in zeros, and a shift's count is taken modulo 32. There's one NaN, and `to_int` rounds toward 0, saturates, and turns NaN into 0.
- When several pixels store to one address at once, the one with the highest number wins. `first` gives the value of the active pixel with the lowest.
- The analysis follows where values come from, and not what they equal. So `sub r0, r0` is varying if r0 is, and so is a register that both arms of a split branch set to the same number.
- A wait is flagged just if some path takes one pixel there without another, where any `if` can go either way and a varying one can go both. So one under a varying condition is flagged even if the pixels happen to agree.
- A varying value can have several chains of causes. The one that's given has the fewest causes, and the same goes for a flagged wait.
- Code that no path reaches has no marks or flags, and is left out of the optimized shader.
- The pass makes pixels read an input again, or puts a calculation off, only if the shader then needs fewer private registers.
- The pass doesn't try to save shared registers at the cost of private ones. It fails if it would need more than the 65,536 that bytecode can name.
- The pass refuses a shader whose live values, added up over the starts of its blocks, go past `max_live`. An `if` or a `loop` makes three blocks, and a jump makes one. If only the order that puts calculations off goes past it, the first order is kept.
- The pass fails with `TooLarge` if one of its tables would need more than 32 bits to number its parts, and with `PassBug` if a check of its own work fails.
- Bytecode that's cut short is refused with the offset of the count or the instruction that isn't all there.
- A listing is indented for the first 32 levels of nesting, and no further.
- The simulator gives up after a million repeats of loops, unless its caller passes another `max_repeats`.
