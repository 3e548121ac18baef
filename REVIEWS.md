# Reviews

## 2027-01-08, at 9892c4f
I found no wrong answer, lost data, unexpected panic or stall. One memory figure in README.md is wrong.

### Bugs
1. **The table of sizes keeps twice the memory that README.md gives.** This is minor.
   - Input: make a `Heap()`, and keep a cell of 1 word as the only root. Call `allocate(2048)` and `allocate_bytes(16_383)`, and collect. Count the bytes in use before the two calls and after the collection, as test/dead_sizes.stet does.
   - Right answer: about 160 KiB more, since README.md says "about 80 KiB for each kind with the default pages, and 2.5 MiB with the largest".
   - What it did: it kept 330 KiB more, or 170 KiB with just one of the two calls. With `page_words: 65_536`, and cells of 65,536 words and 524,287 bytes, it kept 10 MiB, or 5 MiB with just one. Each time the heap had one page left.

### For the owner to decide
- **A message that holds a link can't be copied to another heap.** `copy_run_from` on a cell that holds 7 and a link to a string panics with "the link is from another heap". This is the open question in NOTES.md. No call asks whether a run holds a link, so an interpreter has to `get` each word of a script's message first, or risk the panic.
- **In a user's test that has parameters, heaps can accept each other's links.** README.md warns of tests that "fake or generate `Random`", but such a test generates it without being asked. In `test "…" (n: u8)`, two calls of `Heap()` both drew 0. `b.set(x, 0, :number(n))`, with `x` from heap `a`, then changed `b`'s cell and didn't panic. A plain test and built programs drew different numbers.
- **Nothing checks the whole of "a copy changes nothing if it panics".** The code keeps that rule today. But in a scratch copy I made `copy_run_from` overwrite a word of the target just before it refuses a run with a link. Its seven claims were still proved, and `stet test` still passed.

### What I tried
All of it was from a separate program, which added the package as README.md says.
- README.md's example, the demo and bench/main.stet. They give the answers and about the times that it shows.
- 1,500 random histories of two heaps against a model of my own, in an optimized build, with 11 million copies and 669,000 moves. Pages had 1 to 65,536 words, and cells of both kinds had sizes around half a page and a whole one. Offsets were often at a cell's ends or near 32,768, and many runs overlapped. After each collection I compared every word and byte, the report, the fewest pages and the fewest moves.
- 79,092 copies, in one heap and between two, whose positions and counts were at a cell's edges or an Int's. Each was accepted or refused as the ticket says. So were sizes that are out of range.
- Links from 2,000 heaps that were made in separate tasks. No two were equal.
- Copying a heap through `Frozen` or a task's result, using one heap as both sides of `copy_run_from`, and keeping `get_bytes`'s answer across a collection or passing it to `set_bytes`. None of those compiles.
- Times for 100,000 to 4 million linked survivors, on pages of 1 to 65,536 words, which grow about in proportion. Collections are quick again after a spell of 8 million pages, and short copies in the largest cells are quick too.
