# twofingers
This package is a garbage-collected heap for a small interpreter written in Stet. After a busy spell, an interpreter is often left with hundreds of mostly empty pages that it can't return. This heap packs the surviving cells onto the fewest pages, in the fewest moves, and returns the rest. It needs almost no working memory to do so.

## Using it
Add it with `stet add DIR local/twofingers`, where DIR is this folder. Then put `may use Random` below its entry in your package.stet, since each heap draws one number to tell its links from another heap's.

You allocate *cells* and reach them through *links*. A cell holds either raw bytes or words. Each word holds a `Value`, which is `:nil`, a `:number` of 63 bits, or a `:link` to any word or byte of any cell.

Nothing is freed until you call `collect`. You give it your *roots*, which are the values that you still need, and it keeps whatever they lead to.

```stet file=main.stet
import local/twofingers { Heap, Value }

fn main() {
  // Allocate many cells of four words, and link to one in a thousand from an array.
  var heap = Heap()
  array = heap.allocate(100_000)
  for number in 0..100_000 {
    cell = heap.allocate(4)
    heap.set(cell, 2, :number(number))
    if number % 1000 == 0 { heap.set(array, number, :link(heap.link_to_field(cell, 2))) }
  }

  string = heap.allocate_bytes(12)
  heap.set_bytes(string, 0, "hello, world")

  // Collect. A link into a cell's middle keeps the whole cell alive.
  var roots = [Value.link(array), Value.link(heap.link_to_field(string, 7))]
  report = heap.collect(edit roots)
  Console.print("{report.pages_returned} pages returned, {heap.page_count()} left")

  // Take the links from the roots again, since `array` and `string` are stale now.
  [:link(kept), :link(tail)] = roots else panic("a link stays a link")
  if heap.get(kept, 7000) is :link(middle) and heap.get(middle, 0) is :number(number) {
    Console.print("{number} at offset {middle.offset()}")
  }

  Console.print(heap.get_bytes(tail, 0, 5).utf8_lossy())
}
```

It prints this:

```text
195 pages returned, 3 left
7000 at offset 2
world
```

**After a collection, take your links from `roots` again.** Any other link that you kept is *stale*, whether or not its cell moved, and the heap panics if it's given one. So a forgotten root shows up the first time that you use it.

## What's proved
These hold for every heap. The claims are in twofingers.stet, apart from the marker's in collector/mark.stet and the one that bytes aren't links in collector/reachable.stet.
- **A collection keeps just the cells that the roots lead to.** Each has the same kind, length, numbers, nils and bytes afterward, and no bytes count as a link.
- **Links keep their targets and their exact offsets,** both in the roots and in cells.
- **Each cell size ends up on the fewest pages** that can hold its survivors. The other pages are returned, and the heap forgets the sizes above the longest of each kind that has a cell.
- **A collection makes the fewest moves** that achieve this, and no cell moves twice. A cell that doesn't fit on a page never moves.
- **Deep data takes no more working memory.** The marker's storage fits in 4 KiB, and marking, moving and repairing links don't recurse.
- **A new cell holds just nils or zeros,** and no other cell changes. A page is added only if that size has no hole.
- **You read what you wrote,** and a write changes no other word or byte. A copied run reads as its source did before the copy, however the two overlap.
- **No misuse gets past the checks** that each call makes as it runs. A link is accepted just if it points into a cell that's in use and carries the heap's own count of collections, so each link is good until the next collection, and a stale one is never accepted again.
- **A refused call leaves the heap unchanged,** and `collect` checks its roots before it changes any. An allocation that fails leaves every page and link as it was, though `out_of_pages` may leave its size in the table of sizes.
- **A call with good arguments finishes,** unless it meets one of the limits below or the program runs out of memory or stack. Making a heap also needs `Random` to answer.
- **The counts are true.** That covers the report, `word_count`, `fullness`, `byte_fullness` and a link's `place`.

The compiler also checks that `collect` and the copies never allocate in a native build, and that a heap is never copied.

## What's only tested
- Two heaps refuse each other's links, which rests on their drawing different numbers.
- Each refusal has the right message, and they come in the order that's given below.
- A whole collection takes at most 4 KiB of the program's stack. That leaves out the ranking of pages, which recurses through at most 18 small frames.
- A returned page's memory is freed, and with the default pages the operating system gets most of it.
- The tables keep no more than the figures below, and a size with no cells keeps no room for its list. The moment in which a table doubles isn't measured.
- Forgotten sizes add no work to a collection, and a large cell adds no work or room for the sizes below it. Keeping a large byte cell is no more work than keeping a small one.
- Allocating one kind of cell is no more work for the sizes that the other kind has.
- Nineteen programs that build lists and trees take at most 1% more instructions than with an earlier version of the package. That test needs valgrind and this project's history, and is skipped without them.

The tests also compare allocations, copies and collections with a plain model, and run both examples on this page. No test reaches `out_of_pages`.

## The calls
| Call | What it does |
|-|-|
| `Heap(page_words: 2048)` | Makes an empty heap, whose pages have that many words of eight bytes. |
| `allocate(size)`, `allocate_bytes(size)` | Return a link to a new cell of that many words, or bytes. |
| `get(link, field)`, `set(link, field, value)` | Read and write a word. |
| `get_byte(link, position)`, `set_byte(link, position, byte)` | Read and write a byte. |
| `get_bytes(link, position, count)`, `set_bytes(link, position, bytes)` | Read and write a run of bytes. What's read is borrowed from the heap, so use `copy_run` to write it to another cell. |
| `copy_run(source, from, target, to, count)` | Copies `count` words or bytes between two cells of one kind, or within one cell. |
| `copy_run_from(origin, source, from, target, to, count)` | Copies a run from the heap `origin`, whose pages may be of any size. If both heaps are in one list, reach them with `edit_two`. |
| `link_to_field(link, field)` | Returns a link to that word or byte. |
| `collect(edit roots)` | Collects, renews the links in `roots`, and reports its `survivors`, `freed`, `moved` and `pages_returned`. No other call makes a link stale. |
| `cell_kind(link)`, `cell_size(link)` | Say whether a link's cell holds `:words` or `:bytes`, and exactly how many. |
| `link.offset()`, `link.place()` | Say how many words or bytes into its cell a link points, and where the cell is. |
| `word_count()`, `page_count()` | Count the words on all the pages, and the pages. Each just reads a number, so you can ask after each allocation to decide when to collect. |
| `fullness(size)`, `byte_fullness(size)` | Count the cells on each page for cells of that many words, or bytes. |

Fields and positions count from where the link points, and may be negative. An empty run may start just past its cell's end.

## Refusals
A call that's misused panics with the first of these that applies.
1. It's given a link that's stale, or that's from another heap. A copy reports its source's link before its target's, and `collect` reports its first bad root.
2. The cell is of the wrong kind. If a copy's two cells differ, it names the source's kind.
3. The field or the run is outside the cell's exact length.
4. It would store a bad link. That's a stale or foreign link in the value for `set`, or any link in a run that's copied from another heap.

The one exception is `set` on a byte cell, which reports a bad link in its value before the wrong kind.

A link belongs to its heap, so to pass linked data to another heap, copy the numbers, nils and bytes, and set the links anew. You can move a heap, swap it or keep it in a record or a list, and its links stay good.

## Limits
- A page has from 1 to 65,536 words.
- A cell has from 1 to 2^24 words, or from 0 to 2^27 − 1 bytes. Allocating any other size fails with `bad_size`.
- A heap has at most 2^30 pages. An allocation that needs another fails with `out_of_pages`.
- A heap allows at least 2^62 collections, and panics when its count runs out.
- Each heap counts its collections from a random start, so a call lets another heap's link through with a chance of one in 2^62 at most. After n collections, it calls such a link stale with a chance of n in 2^62. Chance never affects a place, a count or a report.

## In your own tests
**In any test that has parameters, two heaps can accept each other's links, unless you give it a `FakeRandom`.** Stet generates such a test's random numbers as it does its parameters, without being asked, and often gives the same one twice. Heaps that draw the same number can't be told apart, so a foreign link then reads or changes an unrelated cell, and doesn't panic. A test with no parameters draws different numbers, unless you fake or answer `Random` yourself.

Put one `FakeRandom` on the whole test. Each new one repeats the same numbers, so don't make one for each heap.

```stet file=heap.tests
import clock { FakeRandom }
import local/twofingers { Heap }
import runtime
import sim
import tasks

test "a heap refuses another's link" (number: u8) with Random = FakeRandom.new() {
  sim.allow_panics(1)
  tasks.isolated(() => {
    var first = Heap(), second = Heap()
    (of_first, of_second) = (first.allocate(1), second.allocate(1))
    expect of_first != of_second
    second.set(of_first, 0, :number(number))  // This panics.
  }) catch tasks.StopReport(_) {}

  expect runtime.last_stop()?.message == "the link is from another heap"
}
```

## Memory
Each page holds cells of one kind and one size. A cell has no header, and costs one bit besides its words. A cell of n bytes takes n / 8 + 1 words, and byte cells that take equally many count as one size. A *large* cell is one that doesn't fit on a page, so it gets a page of its own that's just as long as it is.

Each size that has a cell takes at least one whole page, which is 16 KiB by default. So a small heap with one cell in each of 20 sizes takes 320 KiB, against 80 KiB with `page_words: 512`.

Besides its pages, a heap has the tables below. Each doubles its room when it's full, so these figures are the most that a native build keeps, and it may keep as little as half.

| What | The most that it keeps | When it's freed |
|-|-|-|
| The table of pages | 224 bytes for each of the most pages that the heap has had at once | With the heap |
| A size's list of pages | 16 bytes for each of the most pages that the size has had at once. A kind's large cells count as one size | When a collection leaves that size without cells |
| The table of sizes, for each kind | 80 bytes for each word of the longest cell that has fit on a page. That's at most 160 KiB with the default pages, and 5 MiB with the largest | When a collection leaves the heap empty |

Add 256 bytes for each of those, and for each page, to cover the smallest blocks and the allocator's own words. The peaks count from when the table or list was last freed. One that's doubling also holds its old room until the entries have moved, so for that moment it takes up to half as much again.

A returned page goes to the program's allocator at once, and that gives it to the operating system some seconds later. Until then, the gaps between the kept pages suit only blocks of about their size, so larger pages help. These figures are from returning seven eighths of a 400 MB heap.

| Page size | Growth if 340 MB of 1 KB blocks are allocated right away | The process after 12 idle seconds |
|-|-|-|
| 4 KiB | 130 MB | 150 MB |
| 16 KiB, the default | 41 MB | 70 MB |
| 64 KiB | 13 MB | 60 MB |

## Speed
A collection marks the reachable cells and ranks each size's pages by fullness. It then works inward from both ends, moving survivors from sparse pages into the holes in full ones. Each vacated cell holds a note of where it went, and the links are repaired by those notes.

These times are for one collection of 16 KiB pages, on which one cell in eight survives. They come from bench/main.stet, on one machine.

| Pages | Survivors | A ring | A tree | A tangle |
|-|-|-|-|-|
| 125 to 16 | 8,000 | 0.23 ms | 0.31 ms | 0.43 ms |
| 25,000 to 3,125 | 1,600,000 | 260 ms | 210 ms | 710 ms |

For each kind, a collection also visits every size up to the longest that has a cell and fits on a page. That adds about 0.6 ms while such a cell takes 65,536 words. Asking the fullness of a large size looks through all of that kind's large cells.

To see the pages drawn before and after a collection, run `stet run demo/main.stet`.
