# Reviews

## 2027-01-07, at 523b5fa
Two bugs, both in shaders that are over their budget. No result drew anything different from its original.

A semicolon separates instructions, and ADDS is `r0 = add r0, r10; r0 = add r0, r11` and so on up to r33.

### Bug 1: one more shared register takes a loop over lights from 1 private register to 23
**Input.** The ticket's first case, with an index that's stepped through the table. STEPS is `r10 = uniform r4; r4 = add r4, 1; r11 = uniform r4; r4 = add r4, 1` and so on up to `r33 = uniform r4; r4 = add r4, 1`.

`r0 = input 0; r1 = uniform 0; loop; r3 = eq r2, r1; if r3; break; end;` STEPS; ADDS; `next; r2 = add r2, 1; end; output r0`

**Right answer.** At a budget of 4, 1 private register and nothing displaced. The pass finds just that at a budget of 3, in 85 instructions, and that result keeps every limit of a larger budget too. README.md says that look-ups like these needn't be moved by hand, and none of its reasons for holding an entry applies. Which entries are read again is a rule of thumb, but no owner would want a chip with more shared registers to cost each pixel 22 more private ones.

**What it did,** through `optimize` and `displaced`:

| Budget | 3 | 4 | 8 | 16 | 25 | 26 |
|-|-|-|-|-|-|-|
| Private registers | 1 | 23 | 19 | 11 | 2 | 1 |
| Displaced values | 0 | 22 | 18 | 10 | 1 | 0 |

With 22 or 28 entries in place of 24, it takes 1 private register at a budget of 4.

A linked list does the same: `r0 = input 0; r4 = first r0; r10 = load r4; r4 = move r10; r11 = load r4; r4 = move r11` and so on up to `r4 = move r33`; ADDS; `output r0`. It takes 1 private register at a budget of 1, 23 at 2, and 21 at 4.

### Bug 2: 75 KB of bytecode takes three times the memory that README.md says to allow
**Input.** These 21,649 instructions, at a budget of 4 or 0 and the default `max_live`:
1. `r1 = input 0; r3 = uniform 1`, and then `r3 = mul r3, 3` 40 times.
2. `r10 = atomic_add 0, 1` and so on up to r1609.
3. `loop; r1610 = add r3, 0; r1611 = add r3, 1` and so on up to `r2009 = add r3, 399`.
4. `if r1; break; end; r2 = move r10; r10 = move r11; r11 = move r12` and so on up to `r1608 = move r1609; r1609 = move r2`.
5. `if r1; break; else` 4,000 times, `break`, and then `end` 4,001 times.
6. `output r10` and so on up to r2009.

**Right answer.** A result or `TooManyLiveValues`, in about 3 GB at most. README.md gives that figure for hostile bytecode that's over its budget, and a renderer picks its `max_live` by it. One that did so would run out of memory here.

**What it did.** `analyze`, `lower` and `encode` peaked at 8.8 GB resident, and took 30 s. With no budget they take 0.6 GB and 3 s. A lower limit is as far out: with 250 and 251 in step 5, a `max_live` of 2^20 and a budget of 0, they take 584 MB, where README.md's figures come to about 200 MB.

### For the owner to decide
Each of these is allowed by NOTES.md or README.md, but could hurt a user. The counts are of private registers.
- **The open question in NOTES.md is wider than it says.** Take `r0 = input 0; r10 = load 0; r0 = add r0, r10` and so on up to r33, and then `r1 = input 1; store r1, 1; output r0`. Its author has already put each load beside its use, and never holds more than 2 values. It takes 21 at a budget of 4, and 25 at a budget of 0. At 0 every order displaces the loads, so rule 6 isn't what stands in the way. If the loads all go to r2, it takes 2 at a budget of 0, and 3 at a budget of 4. A sum of 24 votes can fare as badly with no store at all: 22 at a budget of 4, and 2 with no budget.
- **Should an entry that's scaled by a counter or a vote be made again?** Put `r10 = mul r10, r2` and so on up to r33 before ADDS in the ticket's first case, and it takes 23 at a budget of 4, and not 1. The list of what's held in README.md doesn't mention this.
- **Should a store to a plainly different word keep loads held?** `r0 = input 0`, the ticket's LOADS, `store 100, 1`, ADDS and `output r0` take 21 at a budget of 4, and 1 with no budget.

### What was tried
- 170,000 random shaders at 1.1 million budgets in all, from a new generator, and run on a separate simulator whose shared registers start as junk. It compared outputs, writes and waits with the original's, and checked the marks, the flags, each limit of a budget, the displaced positions, the smallest `max_live` that's accepted, and the round trip through text. No result had more private registers than at 8dda6ae, before the ticket, and each usual result was the same. Nothing failed.
- 1,056 table shaders of ordinary shapes, comparing nine budgets. Three got worse with a larger one, and that's bug 1.
- About 20 large shaders, of up to a million instructions: long chains, deep nesting, many breaks, and more shared values than bytecode can name. None took much over 30 s.
- Odd literals and malformed lines in the assembler, the demo, and the three examples in README.md from another project. All were as described.

## 2027-01-07, a second look, at ea025a8
One bug, in tables. It may have the same cause as bug 1 above, but here no smaller budget does better. No result drew anything different from its original, and no mark or flag was missed.

READS and ADDS are the ticket's.

### Bug 3: a loop over lights that uses each entry four times takes 22 private registers, and not 1
**Input.** The ticket's first case, where the table's base and stride are settings, and each entry is used once for each of red, green, blue and alpha:

`r0 = input 0; r1 = uniform 0; r5 = uniform 1; r6 = uniform 24; loop; r3 = eq r2, r1; if r3; break; end; r4 = mul r2, r6; r4 = add r4, r5;` READS; ADDS four times; `next; r2 = add r2, 1; end; output r0`

**Right answer.** 1 private register and nothing displaced, at any budget from 3 up. README.md says that such look-ups needn't be moved by hand, and none of its three reasons for holding an entry applies. Nor does the limit on length, which is 640 here. A version that's written by hand, and holds just the counter and r4, draws the same in 304 instructions, with 3 shared registers and 1 private. The pass itself finds such a result if ADDS comes six times. Which entries are read again is a rule of thumb, but no owner would want four uses to cost each pixel 21 more registers than either three or six do.

**What it did,** through `lower`. These are its private registers:

| Times that ADDS comes | 1 to 3 | 4 or 5 | 6 to 8 |
|-|-|-|-|
| At a budget of 3 | 1 | 23 | 1 |
| At 4 | 1 | 22 | 1 |
| At 8 | 1 | 18 | 1 |
| At 16 | 1 | 10 | 1 |

With four uses and a budget of 8, it's as bad if the row comes from a list of lights, from a tile's list or from two nested counters, and with `load` in place of `uniform`. With one use, the ticket's first case takes 22 at a budget of 4 if `r4 = add r4, 1` comes 12 or 13 times before READS, and 1 if it comes 11 or 14 times.

### For the owner to decide
- **Should a loop's counter stay shared in the `else` arm of its exit test?** This loop skips the lights that are off, and takes 2 private registers with no budget:

  `r0 = input 0; r1 = input 1; loop; r3 = lt r1, r2; if r3; break; end; r3 = uniform r2; r3 = eq r3, 0; if r3; r2 = add r2, 1; continue; end; r4 = mul r2, 24;` READS; ADDS twice; `r2 = add r2, 1; end; output r0`

  Write `break; else` for `break; end`, and close that `if` at the end of the loop, as a compiler might for a `while`. The shader does just the same, but takes 26. r2 is marked varying, and its chain says that it "depends on which path a pixel took", though all the pixels that are still in the loop take the `continue` together. A `break` in the `else` arm of a `stop` likewise makes a loop uneven. README.md allows for values that are varying though the pixels agree, but nothing warns an author of this form.
- **Does it matter that asking why every wait is flagged can take quadratic time?** Take `r1 = input 0; if r1; stop; end`, and then `loop; wait; if r2; break; end; end` many times. Each chain has 3 causes, but calling `wait_causes` for all of them takes 11 s for 26,000 waits, and 209 s for 104,000. `optimize` only explains the first.

### What was tried
- Every way to nest up to 11 control instructions, with each `if` both shared and varying and a wait in every gap: 1.1 million shaders. The flags were compared with a search of every state of two pixels. None was missed, and the only extra ones were in shaders that have a loop with no way out.
- Every way to nest up to 10, filled with random look-ups, votes, swaps and stores in 3 to 6 registers: 250,000 shaders. Each ran on a separate simulator for up to 14 rounds of its loops, with no budget and at 0 to 3. The result for 0 was then put through the pass again. Outputs, stores, waits and marks were all right.
- 7,776 table shaders, by the source of the index, the kind of entry, and how, where and how often it's used. 80 lost more than one register at a budget of 8, and those are bug 3.
- 14,500 pairs of shaders, one after the other, compared with each alone. None did much worse with no budget. Those that did with a budget were like bug 3, or else had the sum of loads that the open question in NOTES.md is about.
- 25 long shapes, at up to a million instructions, with no budget and with tight ones. None took 5 s. Being over the budget took up to 8 times as long, where README.md says about five.
- Each integer and float operation on 101,000 edge and random cases in all, and 40,000 float literals that are just off a tie, against separate arithmetic. All were as NOTES.md says.
