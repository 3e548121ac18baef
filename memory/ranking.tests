import ./page { Page }
import ./shape { Extent }

const one_word = Extent { kind: :words, size: 1 }

test "pages are ranked as a plain sort would rank them" (counts: List<u8>) {
  var pages = PageTable(), ids = List<PageId>()
  for count in counts {
    id = pages.add(Page(255, one_word)) else panic("there's room")
    for _ in 0..count { _ = pages.fill_hole(id, one_word) }
    ids.push(id)
  }

  rank(edit ids, pages)
  expect ids.map(id => counts[id]) == counts.sorted().reversed()
  expect Set.of(ids).size == counts.size
}
