# Notes

## Rules that must always hold
1. A collection keeps just what the roots lead to, and all of that reads the same afterward. Bytes are never taken for a link, and a link into a cell's middle keeps its exact offset, however large or deeply linked the cells are.
2. Each cell size ends up on the fewest pages that can hold its survivors, and the other pages are returned.
3. A collection makes the fewest moves that achieve this, and no cell moves twice in it.
4. A large cell, which is one that doesn't fit on a page, never moves. The collection that frees it returns its page.
5. A collection needs almost no working memory, however large or deep the data is. The marker's own storage is at most 4 KiB.
6. A link that wasn't passed as a root never reads or changes some other cell.
7. A link from one heap never reads, changes or gets stored in another heap's cell. (The owner allows a chance of one in 2^60 at most, and heaps that draw the same number needn't be told apart.)
8. No read or write gets outside its cell's exact length, and a new cell shows nothing of a dead one.
9. A copied run reads just as its source did before the copy, however the two overlap, and nothing outside that run changes.
10. A call that's refused changes nothing.
11. Allocating one kind of cell takes no longer for the sizes that the heap has of the other kind.
12. The heap's tables never keep more memory than README.md says.
13. Building linked cells is no slower than it was at commit 0e622ee. That is judged by instructions, and 1% more is allowed.

## Other rules
- A word can't hold a float, so a float goes in a cell of 8 bytes.
- A link to a byte has to be to one that the cell has. So `link_to_field` panics just past the last byte, and on any position of an empty cell.
- A run of a negative number of words or bytes panics as a field outside the cell.
- Links are equal if they come from the same heap, between the same two collections, and point to the same word or byte. So a stale link doesn't equal its renewal.
- A root may be nil or a number, or repeat another root.
- Among pages that are equally full, it's unspecified which are kept, but the same calls always give the same result.
- A new page may reuse a returned page's number.
