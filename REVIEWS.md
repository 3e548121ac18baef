# Reviews

## 2027-01-08, at 9892c4f
I found no wrong answer, lost data, unexpected panic or stall. One memory figure in README.md is wrong.

### Bugs
1. **The table of sizes keeps twice the memory that README.md gives.** This is minor.
   - Input: make a `Heap()`, and keep a cell of 1 word as the only root. Call `allocate(2048)` and `allocate_bytes(16_383)`, and collect. Count the bytes in use before the two calls and after the collection, as test/dead_sizes.stet does.
   - Right answer: about 160 KiB more, since README.md says "about 80 KiB for each kind with the default pages, and 2.5 MiB with the largest".
   - What it did: it kept 330 KiB more, or 170 KiB with just one of the two calls. With `page_words: 65_536`, and cells of 65,536 words and 524,287 bytes, it kept 10 MiB, or 5 MiB with just one. Each time the heap had one page left.

### For the owner to decide
- **A message that holds a link can't be copied to another heap.** `copy_run_from` on a cell that holds 7 and a link to a string panics with "the link is from another heap". This is the open question in NOTES.md. No call asks whether a run holds a link, so an interpreter has to `get` each word of a script's message first, or risk the panic.
- **In a user's test that has parameters, heaps can accept each other's links.** README.md warns of tests that "fake or generate `Random`", but such a test generates it without being asked. In `test "…" (n: u8)`, two calls of `Heap()` both drew 0. `b.set(x, 0, :number(n))`, with `x` from heap `a`, then changed `b`'s cell and didn't panic. A plain test and built programs drew different numbers.
- **Nothing checks the whole of "a copy changes nothing if it panics".** The code keeps that rule today. But in a scratch copy I made `copy_run_from` overwrite a word of the target just before it refuses a run with a link. Its seven claims were still proved, and `stet test` still passed.

### What I tried
All of it was from a separate program, which added the package as README.md says.
- README.md's example, the demo and bench/main.stet. They give the answers and about the times that it shows.
- 1,500 random histories of two heaps against a model of my own, in an optimized build, with 11 million copies and 669,000 moves. Pages had 1 to 65,536 words, and cells of both kinds had sizes around half a page and a whole one. Offsets were often at a cell's ends or near 32,768, and many runs overlapped. After each collection I compared every word and byte, the report, the fewest pages and the fewest moves.
- 79,092 copies, in one heap and between two, whose positions and counts were at a cell's edges or an Int's. Each was accepted or refused as the ticket says. So were sizes that are out of range.
- Links from 2,000 heaps that were made in separate tasks. No two were equal.
- Copying a heap through `Frozen` or a task's result, using one heap as both sides of `copy_run_from`, and keeping `get_bytes`'s answer across a collection or passing it to `set_bytes`. None of those compiles.
- Times for 100,000 to 4 million linked survivors, on pages of 1 to 65,536 words, which grow about in proportion. Collections are quick again after a spell of 8 million pages, and short copies in the largest cells are quick too.

## 2027-01-08, a second review, at baebb21
I looked where the review above didn't, and found no wrong answer, lost data or unexpected panic. With large pages, one long string can make allocation seven times slower. The code is as it was then, so that review's bug and questions are still open.

### Bugs
1. **With large pages, keeping one long string makes growing arrays take minutes in place of seconds.**
   - Input: make a `Heap(page_words: 65_536)`, and keep `allocate_bytes(524_287)` as a root. Build an array of 1,000 words a word at a time, as TICKET.md's interpreter does: `allocate(size + 1)`, `copy_run`, `set`, and make the new cell the other root. Collect whenever `word_count()` is over 8,000,000. Build 200 such arrays, in an optimized build.
   - Right answer: about 19 s, which it takes if the string is one byte longer. The program never touches the string. README.md gives such a cell a cost of about 0.6 ms for each collection, which would add 1 s here, and none for an allocation.
   - What it did: it took 138 s. Of those, 136 s were in `allocate`, and 2 s in the 1,652 collections.
   - Other sizes: 100 arrays took 8 s beside a string of 8 bytes, 12 s beside 100,000 bytes, and 65 s beside 500,000. One array grown to 60,000 words took 43 s beside 500,000 bytes, and 6 s alone. Pages of 8,192 words were 2.3 times slower beside 65,000 bytes, and default pages only a quarter slower beside 16,000. A string that grows beside a long array is hardly slowed.
2. **The table of pages can keep twice the memory that README.md gives.** This is minor, and like the bug above about the table of sizes.
   - Input: make a `Heap()`, call `allocate(2048)` 8,193 times, and collect with no roots. Count the bytes in use as test/dead_sizes.stet does.
   - Right answer: about 0.9 MB, since README.md says that an entry takes "about 110 bytes", and that the table "keeps room for the most pages that it has had".
   - What it did: it kept 1.8 MB, or 224 bytes a page. After 8,192 pages it kept 112 bytes a page. After 1,048,577 pages of one word it kept 235 MB, with no page left.

### What I tried
All of it was from separate programs, which added the package as README.md says.
- 1,200 random histories against a model of my own, with 13.9 million survivors and 923,000 moves. Each collection began by filling the marker's stack, so that tangled graphs were marked by pointer reversal. They mixed small, half-page, large and byte cells on pages of 1 to 65,536 words, with far offsets, copies, and numbers near 2^53 and 2^62. I compared every word and byte, the report, `word_count`, the fewest pages and the fewest moves.
- JavaScript and Wasm builds. The first 36 of those histories passed in both, with the native build's counts. So did the largest cells, stale and foreign links, positions of 2^32 and 2^63 − 1, and compacting 4.8 million pages, whose addresses pass 2^53. Links from 20,000 heaps and 20,000 collections were all different.
- Forging a link or a heap by `..`, `Bytes`, `Json` or a test's generated parameters, writing `page_words`, editing a heap from a task that can be stopped, and passing roots as a temporary list. Stet refuses each. A number or a page size that's out of range panics.
- `allocate` inside the arguments of `set` and `copy_run`, a slice of a stack as the roots, `edit_two` on a list of heaps, and `byte_fullness` on each side of a page's size. Each works.
- README.md's figures for 20 sizes, and its table of memory after a 400 MB heap. Mine were within 8 KiB and 8 MB of them.
- `stet release` of README.md's example, and `stet prove deps`. Both pass in a user's project, which doesn't get proofs/found/. They took about 1.5 and 4 minutes.

I didn't reach `out_of_pages`, which needs more memory than I had.
