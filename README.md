# twofingers
A garbage-collected heap for a small interpreter, which gives its pages back after a busy spell.

Each page holds cells of one size, which are all words or all raw bytes. A collection marks the reachable cells, ranks each size's pages by fullness, and works inward from both ends, moving survivors from sparse pages into the holes in full ones. Each vacated cell holds a note of where it went. The collector repairs the links by those notes, and returns the empty pages.

- Each cell size ends up on the fewest pages that can hold its survivors, with the fewest moves that achieve this.
- No cell moves twice in one collection.
- A link into a cell's middle keeps the cell alive, and keeps its exact offset.
- A cell that doesn't fit on a page gets one of its own, just as long as it is, and never moves.
- A collection allocates nothing. It marks from a stack of 2 KiB, and by pointer reversal when that's full.

## Using it
Add it with `stet add DIR local/twofingers`, where DIR is this folder, and put `may use Random` below its entry in your package.stet. Only making a heap uses that, and chance never affects a place, a count or a report.

```stet file=main.stet
import local/twofingers { Heap, Value }

fn main() {
  var heap = Heap()
  array = heap.allocate(100_000)  // This is longer than a page, so it gets one of its own.
  for number in 0..100_000 {
    cell = heap.allocate(4)
    heap.set(cell, 2, :number(number))
    if number % 1000 == 0 { heap.set(array, number, :link(heap.link_to_field(cell, 2))) }
  }

  string = heap.allocate_bytes(12)
  heap.set_bytes(string, 0, "hello, world")

  var roots = [Value.link(array), Value.link(heap.link_to_field(string, 7))]
  report = heap.collect(edit roots)
  Console.print("{report.pages_returned} returned, {heap.page_count()} left")

  // The old links are stale now, so these come from the roots.
  [:link(kept), :link(tail)] = roots else panic("a link stays a link")
  if heap.get(kept, 7000) is :link(middle) and heap.get(middle, 0) is :number(number) {
    Console.print("{number} at offset {middle.offset()}")
  }

  Console.print(heap.get_bytes(tail, 0, 5).utf8_lossy())
}
```

It prints this:

```text
195 returned, 3 left
7000 at offset 2
world
```

Each word of a cell holds a `Value`, which is `:nil`, a `:number` of 63 bits, or a `:link` to any word or byte of any cell. The bytes of a byte cell are never taken for a link. A cell of n bytes takes n / 8 + 1 words, and byte cells that take equally many are one size.

| Call | What it does |
|-|-|
| `Heap(page_words: 2048)` | Makes an empty heap. A page has 2,048 words of eight bytes by default, and can have up to 65,536. |
| `allocate(size)` | Returns a link to a new cell of nils. It fails unless the size is from 1 to 2^24 words, or if it would need more than 2^30 pages. |
| `allocate_bytes(size)` | Does the same for a cell of 0 to 2^27 − 1 bytes, all zero. |
| `get(link, field)`, `set(link, field, value)` | Read and write a word. `field` counts from where the link points, and may be negative. A field outside the cell panics, and so does a cell of bytes. |
| `get_byte(link, position)`, `set_byte(link, position, byte)` | Do the same for a byte, and panic on a cell of words. |
| `get_bytes(link, position, count)`, `set_bytes(link, position, bytes)` | Read and write a run of bytes. An empty run may start just past the last byte. What's read is borrowed from the heap, so use `copy_run` to write it to another cell. |
| `copy_run(source, from, target, to, count)` | Copies `count` words or bytes between two cells of one kind, or within one cell, where the runs may overlap. `from` and `to` count from where the links point. Each run has to lie within its cell, and an empty one may start just past the end. It allocates nothing, and makes no link stale. |
| `copy_run_from(origin, source, from, target, to, count)` | Does the same for a source in the heap `origin`, whose pages may be of any size. It panics if the run holds a link, since a link belongs to its heap. If both heaps are in one list, reach them with `edit_two`. |
| `link_to_field(link, field)` | Returns a link to that word or byte. |
| `collect(edit roots)` | Collects, renews the links in `roots`, and reports what it freed, moved and returned. Nothing else starts a collection. |
| `cell_kind(link)`, `cell_size(link)` | Say whether a link's cell holds `:words` or `:bytes`, and exactly how many. |
| `link.offset()`, `link.place()` | Say how many words or bytes into its cell a link points, and where the cell is. |
| `word_count()`, `page_count()` | Count the words on all the pages, and the pages. Each just reads a number, so you can ask `word_count()` after each allocation to decide when to collect. |
| `fullness(size)`, `byte_fullness(size)` | Count the cells on each page for cells of that many words, or bytes. |

A call reports a stale or foreign link first, then the wrong kind of cell, and then the position. A copy reports its source's link before its target's, and names the source's kind if the two differ. Two things come after the position: a bad link that `set` is to store in a word cell, and a link in a run that's copied to another heap.

**After a collection, take your links from `roots` again.** Any other link that you kept is stale, and the heap panics if it's given one, whether or not its cell moved. So a forgotten root shows up the first time that it's used.

**A link belongs to its heap.** Any other heap panics with "the link is from another heap" before it changes anything, whether it's given the link to follow, to store, as a root or in a run to copy. So to pass linked data to another heap, copy the numbers, nils and bytes, and set the links anew. Links from different heaps aren't equal. A heap can't be copied. It can be moved, swapped and kept in a record or a list, and its links stay good.

Each heap counts its collections from a random start, and its links carry the count. That sets two limits.
- A call lets a foreign link slip through with a chance of one in 2^62 at most, however many collections either heap has had. (After n collections, a heap refuses one with the stale link's message with a chance of n in 2^62.) That needs real random numbers, so see the next section before you write a test.
- A heap allows at least 2^62 collections, and panics when its count runs out.

demo/main.stet draws the pages before and after a collection. Build it with `stet build demo/main.stet -o tmp/demo`, and run `tmp/demo`.

## In your own tests
**In any test that has parameters, two heaps can accept each other's links, unless you give it a `FakeRandom`.** Stet generates such a test's random numbers as it does its parameters, without being asked, and often gives the same one twice. Heaps that draw the same number can't be told apart, so a foreign link then reads or changes an unrelated cell, and doesn't panic. A test with no parameters draws different numbers, unless you fake or answer `Random` yourself.

Put one `FakeRandom` on the whole test. Each new one repeats the same numbers, so don't make one for each heap.

```stet file=heap.tests
import clock { FakeRandom }
import local/twofingers { Heap }
import runtime
import sim
import tasks

test "a heap refuses another's link" (number: u8) with Random = FakeRandom.new() {
  sim.allow_panics(1)
  tasks.isolated(() => {
    var first = Heap(), second = Heap()
    (of_first, of_second) = (first.allocate(1), second.allocate(1))
    expect of_first != of_second
    second.set(of_first, 0, :number(number))  // This panics.
  }) catch tasks.StopReport(_) {}

  expect runtime.last_stop()?.message == "the link is from another heap"
}
```

## Speed and memory
bench/main.stet times one collection of 16 KiB pages, on which one cell in eight survives. Build it in the same way, and give it a number of pages. These are from one machine.

| Pages | Survivors | A ring | A tree | A tangle |
|-|-|-|-|-|
| 125 to 16 | 8,000 | 0.23 ms | 0.31 ms | 0.43 ms |
| 25,000 to 3,125 | 1,600,000 | 260 ms | 210 ms | 710 ms |

bench/trees.stet times a program that builds and walks binary trees.

A cell has no header, and costs one bit besides its words. A byte cell keeps its length in the spare part of its last word. Besides its pages, a heap has the tables below. Each doubles its room when it's full, so these figures are the most that a native build keeps, and it may keep as little as half.

| What | The most that it keeps | When it's freed |
|-|-|-|
| The table of pages | 224 bytes for each of the most pages that the heap has had at once | With the heap |
| A size's list of pages | 16 bytes for each of the most pages that the size has had at once. A kind's large cells count as one size | When a collection leaves that size without cells |
| The table of sizes, for each kind | 80 bytes for each word of the longest cell that has fit on a page. That's at most 160 KiB with the default pages, and 5 MiB with the largest | When a collection leaves the heap empty |

Add 256 bytes for each of those, and for each page, to cover the smallest blocks and the allocator's own words. The peaks count from when the table or list was last freed. One that's doubling also holds its old room until the entries have moved, so for that moment it takes up to half as much again.

Each size that has a cell takes at least one whole page, which is 16 KiB by default. So a small heap with one cell in each of 20 sizes takes 320 KiB, against 80 KiB with `page_words: 512`.

For each kind, a collection visits every size up to the largest that has a cell when it starts and fits on a page. That adds about 0.6 ms while such a cell takes 65,536 words, and nothing once it has been freed.

Each kind has its own list in the table of sizes, so allocating one kind of cell takes no longer for the sizes that the other has. All of a kind's large cells share one entry in that table, so they add nothing for the sizes below them, and asking the fullness of a large size looks through them all. A collection never scans a byte cell, so keeping one of 128 MiB takes no longer than keeping one of 8 bytes.

A returned page is freed at once. But when small pages are kept here and there, the gaps between them suit only blocks of about their size, until the allocator gives them to the operating system some seconds later. Larger pages help. These are from returning seven eighths of a 400 MB heap, whose peak didn't rise during the collection.

| Page size | Growth if 340 MB of 1 KB blocks are allocated right away | The process after 12 idle seconds |
|-|-|-|
| 4 KiB | 130 MB | 150 MB |
| 16 KiB, the default | 41 MB | 70 MB |
| 64 KiB | 13 MB | 60 MB |

## What's proved, and what's tested
These are proved of the public calls, for every heap. The claims are in twofingers.stet, the marker's is in collector/mark.stet, and the one that bytes aren't links is in collector/reachable.stet.
- **A call with good arguments finishes.** It doesn't run forever, and doesn't panic unless the program runs out of memory or stack, or the heap has had 2^62 collections or more. Making a heap also needs `Random` to answer. Marking, moving and repairing don't recurse, so deep data takes no more stack.
- **The marker's stack and queue fit in 4 KiB,** at eight bytes for each entry, however large or deep the data is.
- **Just the reachable cells survive.** Each cell that a chain of links leads to from a root has a cell of its own afterward, with the same kind, size, numbers and nils. No other cell is kept.
- **A byte cell keeps its exact length and each of its bytes,** and no bytes count as a link.
- **A large cell never moves,** and its page is returned when it's freed.
- **Links keep their targets and their exact offsets,** both in the roots and in cells. A link in a cell always leads into the words of a cell that's in use.
- **Fewest pages.** One page fewer couldn't hold a size's survivors. The other pages are returned, and keep none of their words.
- **Fewest moves.** A cell moves only if its page is returned, and no other choice of as few pages would move fewer cells.
- **No cell moves twice.** The function that copies a cell is called just as many times as there are survivors on the returned pages. That's the report's `moved`.
- **Dead sizes are dropped.** After a collection, the heap lists no size above the largest of its kind that has a cell.
- **A stale link is never accepted** by the heap whose collection made it stale, however many more go by. Each link that the heap gives out is accepted until the next collection.
- **Misuse is refused.** Each call checks its arguments at run time, and panics on a stale link, the wrong kind of cell, or a field or a run outside the cell's exact length. What's proved is that none of those gets past the check.
- **A link is accepted only if it carries the heap's own count of collections,** which starts at one of 2^62 numbers, drawn by `Random`, and goes up by one each time.
- **`allocate` and `allocate_bytes` give a cell that wasn't in use,** of just that many nils or zeros, and change no other. They add a page only if that size has no hole, and fail only for the two reasons above.
- **`get` reads what `set` wrote,** and `set` changes no other word. A number is never taken for a link. Likewise the calls on bytes read what was written, and a write changes no other byte or word.
- **A copied run reads as its source did before the copy,** however the two overlap. No other word or byte changes, nor any cell's exact length, and no link goes stale.
- **A copy that passes its checks is made whole.** It's refused just for a bad link, different kinds, a run outside its cell, or a link in a run from another heap.
- **The counts are true:** all four in the report, and those of `word_count`, `fullness` and `byte_fullness`. So is a link's `place`.
- **A call that's refused changes nothing.** When `set`, `set_byte`, `set_bytes`, either copy or `collect` panics for a misuse, the whole heap is just as it was when the call began. So it is when `collect` runs out of counts, and `collect` checks its roots before it changes any of them. The other heap of a copy is only read. An allocation that fails leaves every page and link as it was, though `out_of_pages` may leave its size in the table of sizes.

The compiler checks that `collect` and the copies never allocate, in this package's native builds. It also refuses any copy of a heap, which test/no_copies.sh tries.

These are only tested:
- That two heaps refuse each other's links, which rests on their drawing different numbers, and that each call gives the right message, in the order above. twofingers.tests tries each link from drawn histories of several heaps, and test/readme.sh runs the test that's shown above.
- That a whole collection's frames take at most 4 KiB of the program's stack, marker included. test/stack.sh gets that figure from the compiler. It leaves out the recursion that ranks pages, which is at most 18 small frames deep.
- That a returned page's memory is freed, and that with the default pages the operating system gets most of it. test/memory.stet and test/resident.stet measure those.
- That a size with no cells keeps no room for its list, and that later collections do no work for the sizes that were dropped. Also that a large cell adds no work or room for smaller sizes, and that keeping a large byte cell is no more work than keeping a small one. test/dead_sizes.stet counts the bytes, and twofingers.tests counts the steps.
- That the tables keep no more than the figures above. test/tables.stet counts the bytes after drawn histories. The moment in which one doubles isn't measured.
- That an allocation is no more work for the sizes that the other kind has. twofingers.tests counts its steps beside drawn sizes.

tests/ compares allocations, copies and collections with a plain model, on random graphs and on all cases of a few small heaps. The model shares nothing with the code or the claims, and finds the best packing by search and not by ranking. collector/compact.tests finds the moves by comparing memory before and after. tests/byte_cells.tests and tests/large_cells.tests try many byte cells and links far into long ones, and test/large.stet tries very deep heaps, long chains of large cells, and the largest page, cells and runs. No test reaches `out_of_pages`, which takes 2^30 pages.

slow/refusals.sh makes each call that stores, copies or collects change something just before it's refused, and expects a proof to fail. It takes a few minutes, so `stet test --scripts` leaves it out.
