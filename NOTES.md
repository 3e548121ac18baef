# Notes

## Open questions about the spec
None.

## Rules that must always hold
1. Everything that I can reach from my roots reads the same after a collection, and nothing else is kept.
2. Each cell size ends up on the fewest pages that can hold its survivors, and the other pages are returned.
3. A collection makes the fewest moves that achieve this.
4. No cell moves twice in one collection.
5. A link into a cell's middle keeps its exact offset, however large or deeply linked my cells are.
6. A collection needs almost no working memory, however large or deep my data is. The marker's own storage is at most 4 KiB.
7. A link that I forgot to pass as a root never reads or changes some other cell.
8. A link from one heap never reads, changes or gets stored in another heap's cell. (The owner allows a chance of one in 2^60 at most, and heaps that draw the same number needn't be told apart.)
9. Whatever bytes I store read back the same after any collection, and are never taken for a link.
10. No read or write gets outside its cell's exact length, and a new cell shows nothing of a dead one.
11. A cell that doesn't fit on a page never moves, and the collection that frees it returns its page.
12. A run that I've copied reads just as its source did before the copy, however the two overlap.
13. A copy changes nothing outside the run that it writes, and nothing at all if it panics.
14. Allocating one kind of cell takes no longer for the sizes that I keep of the other kind.
15. The heap's tables never keep more memory than README.md says.
16. A call that's refused changes nothing.

## Other rules
- Each word is tagged as nil, a number or a link, so a number has 63 bits. A float goes in a cell of 8 bytes.
- Byte cells that take equally many words are one size for rules 2 and 3, and never share a page with word cells.
- A link to a byte has to be to one that the cell has. So `link_to_field` panics just past the last byte, and on any position of an empty cell.
- A run of a negative number of words or bytes panics as a field outside the cell.
- If `set` is given both a field outside a word cell and a stale or foreign link to store, it reports the field. On a byte cell it reports the link.
- A large cell adds no time or room for the smaller sizes that have no cells, and keeping a large byte cell takes a collection no longer than keeping a small one.
- A returned page goes to the program's allocator, which decides when the operating system gets it.
- Among pages that are equally full, it's unspecified which are kept, but the same calls always give the same result.
- Links are equal if they come from the same heap, between the same two collections, and point to the same word or byte. So a stale link doesn't equal its renewal.
- A root may be nil or a number, or repeat another root.
- A size's holes are all filled before it gets a new page, and a new page may reuse a returned page's number.
- Once a collection leaves a size without cells, the heap keeps no room for listing that size's pages, and later collections spend no time on sizes above the largest of their kind that has a cell.
