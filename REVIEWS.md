# Reviews

## 2027-01-07, at 523b5fa
Two bugs, both in shaders that are over their budget. No result drew anything different from its original.

A semicolon separates instructions, and ADDS is `r0 = add r0, r10; r0 = add r0, r11` and so on up to r33.

### Bug 1: one more shared register takes a loop over lights from 1 private register to 23
**Input.** The ticket's first case, with an index that's stepped through the table. STEPS is `r10 = uniform r4; r4 = add r4, 1; r11 = uniform r4; r4 = add r4, 1` and so on up to `r33 = uniform r4; r4 = add r4, 1`.

`r0 = input 0; r1 = uniform 0; loop; r3 = eq r2, r1; if r3; break; end;` STEPS; ADDS; `next; r2 = add r2, 1; end; output r0`

**Right answer.** At a budget of 4, 1 private register and nothing displaced. The pass finds just that at a budget of 3, in 85 instructions, and that result keeps every limit of a larger budget too. README.md says that look-ups like these needn't be moved by hand, and none of its reasons for holding an entry applies. Which entries are read again is a rule of thumb, but no owner would want a chip with more shared registers to cost each pixel 22 more private ones.

**What it did,** through `optimize` and `displaced`:

| Budget | 3 | 4 | 8 | 16 | 25 | 26 |
|-|-|-|-|-|-|-|
| Private registers | 1 | 23 | 19 | 11 | 2 | 1 |
| Displaced values | 0 | 22 | 18 | 10 | 1 | 0 |

With 22 or 28 entries in place of 24, it takes 1 private register at a budget of 4.

A linked list does the same: `r0 = input 0; r4 = first r0; r10 = load r4; r4 = move r10; r11 = load r4; r4 = move r11` and so on up to `r4 = move r33`; ADDS; `output r0`. It takes 1 private register at a budget of 1, 23 at 2, and 21 at 4.

### Bug 2: 75 KB of bytecode takes three times the memory that README.md says to allow
**Input.** These 21,649 instructions, at a budget of 4 or 0 and the default `max_live`:
1. `r1 = input 0; r3 = uniform 1`, and then `r3 = mul r3, 3` 40 times.
2. `r10 = atomic_add 0, 1` and so on up to r1609.
3. `loop; r1610 = add r3, 0; r1611 = add r3, 1` and so on up to `r2009 = add r3, 399`.
4. `if r1; break; end; r2 = move r10; r10 = move r11; r11 = move r12` and so on up to `r1608 = move r1609; r1609 = move r2`.
5. `if r1; break; else` 4,000 times, `break`, and then `end` 4,001 times.
6. `output r10` and so on up to r2009.

**Right answer.** A result or `TooManyLiveValues`, in about 3 GB at most. README.md gives that figure for hostile bytecode that's over its budget, and a renderer picks its `max_live` by it. One that did so would run out of memory here.

**What it did.** `analyze`, `lower` and `encode` peaked at 8.8 GB resident, and took 30 s. With no budget they take 0.6 GB and 3 s. A lower limit is as far out: with 250 and 251 in step 5, a `max_live` of 2^20 and a budget of 0, they take 584 MB, where README.md's figures come to about 200 MB.

### For the owner to decide
Each of these is allowed by NOTES.md or README.md, but could hurt a user. The counts are of private registers.
- **The open question in NOTES.md is wider than it says.** Take `r0 = input 0; r10 = load 0; r0 = add r0, r10` and so on up to r33, and then `r1 = input 1; store r1, 1; output r0`. Its author has already put each load beside its use, and never holds more than 2 values. It takes 21 at a budget of 4, and 25 at a budget of 0. At 0 every order displaces the loads, so rule 6 isn't what stands in the way. If the loads all go to r2, it takes 2 at a budget of 0, and 3 at a budget of 4. A sum of 24 votes can fare as badly with no store at all: 22 at a budget of 4, and 2 with no budget.
- **Should an entry that's scaled by a counter or a vote be made again?** Put `r10 = mul r10, r2` and so on up to r33 before ADDS in the ticket's first case, and it takes 23 at a budget of 4, and not 1. The list of what's held in README.md doesn't mention this.
- **Should a store to a plainly different word keep loads held?** `r0 = input 0`, the ticket's LOADS, `store 100, 1`, ADDS and `output r0` take 21 at a budget of 4, and 1 with no budget.

### What was tried
- 170,000 random shaders at 1.1 million budgets in all, from a new generator, and run on a separate simulator whose shared registers start as junk. It compared outputs, writes and waits with the original's, and checked the marks, the flags, each limit of a budget, the displaced positions, the smallest `max_live` that's accepted, and the round trip through text. No result had more private registers than at 8dda6ae, before the ticket, and each usual result was the same. Nothing failed.
- 1,056 table shaders of ordinary shapes, comparing nine budgets. Three got worse with a larger one, and that's bug 1.
- About 20 large shaders, of up to a million instructions: long chains, deep nesting, many breaks, and more shared values than bytecode can name. None took much over 30 s.
- Odd literals and malformed lines in the assembler, the demo, and the three examples in README.md from another project. All were as described.
