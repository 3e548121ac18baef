# Notes

## Open questions about the spec
- **May the table of sizes keep room for its peak too?** It does until a collection leaves the heap empty, since shrinking it would allocate. It lists no pages, and README.md gives its size.

## Rules that must always hold
1. Everything that I can reach from my roots reads the same after a collection, and nothing else is kept.
2. Each cell size ends up on the fewest pages that can hold its survivors, and the other pages are returned.
3. A collection makes the fewest moves that achieve this.
4. No cell moves twice in one collection.
5. A link into a cell's middle keeps its exact offset.
6. A collection needs almost no working memory, however large or deep my data is. The marker's own storage is at most 4 KiB.
7. A link that I forgot to pass as a root never reads or changes some other cell.
8. A link from one heap never reads, changes or gets stored in another heap's cell. (The owner allows a chance of one in 2^60 at most.)

## Other rules
- Each word is tagged as nil, a number or a link, so a number has 63 bits, and there are no cells of raw bytes.
- A cell has to fit on one page, which has 2,048 words unless the caller names a size.
- A returned page goes to the program's allocator, which decides when the operating system gets it.
- Among pages that are equally full, it's unspecified which are kept, but the same calls always give the same result.
- Links are equal if they come from the same heap, between the same two collections, and point to the same word. So a stale link doesn't equal its renewal.
- A root may be nil or a number, or repeat another root.
- A stale or foreign root panics before the collection has changed anything.
- A size's holes are all filled before it gets a new page, and a new page may reuse a returned page's number.
- Once a collection leaves a size without cells, the heap keeps no room for listing that size's pages, and later collections spend no time on sizes above the largest that has a cell. The table of pages, and the list of a size that still has cells, may keep room for their peak.
