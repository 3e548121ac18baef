// Sorts pages by fullness, in place. The library's sort that doesn't allocate makes no claim about
// the order that it leaves, and the proof of fewest moves needs one.

import ./page_table { PageTable }
import ./word { PageId }

pub spec fn is_ranked(ids: [PageId], pages: PageTable) -> Bool {
  every later in 0..ids.size {
    every earlier in 0..later { pages.fullness(ids[earlier]) >= pages.fullness(ids[later]) }
  }
}

// Orders the pages from the fullest to the emptiest.
pub fn rank(edit ids: [PageId], pages: PageTable) {
  proved require every id in ids { pages.room(id) > 0 }

  claim never panics except ["deep recursion"]
  claim is_permutation(ids, old ids) and is_ranked(ids, pages)

  var most: Size = 0
  for id in ids { most = max(most, pages.page(id).fullness) }
  rank_between(edit ids, pages, 0, most)
}

// Each level halves the range of fullness, so there are at most 18, however many pages there are.
fn rank_between(edit ids: [PageId], pages: PageTable, least: Size, most: Size) {
  proved require every id in ids { pages.room(id) > 0 and least <= pages.fullness(id) <= most }

  decreases most - least

  claim terminates
  claim never panics except ["deep recursion"]
  claim is_permutation(ids, old ids) and is_ranked(ids, pages)

  if ids.size < 2 or least >= most { return }
  middle = (least + most) / 2
  fuller = put_fuller_first(edit ids, pages, middle)
  rank_between(edit ids[..fuller], pages, middle + 1, most)
  rank_between(edit ids[fuller..], pages, least, middle)
}

// Brings the pages that have more than `limit` cells to the front, and returns how many they are.
fn put_fuller_first(edit ids: [PageId], pages: PageTable, limit: Size) -> Size {
  claim is_permutation(ids, old ids) and result <= ids.size
  claim every at, id in ids { (pages.fullness(id) > limit) == (at < result) }

  var fuller: Size = 0
  for at in 0..ids.size {
    invariant fuller <= at and is_permutation(ids, old ids)
    invariant every done in 0..at { (pages.fullness(ids[done]) > limit) == (done < fuller) }

    if pages.page(ids[at]).fullness > limit {
      ids.swap(at, fuller)
      fuller += 1
    }
  }

  fuller
}
