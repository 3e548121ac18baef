// Why keeping the fullest pages takes the fewest moves. Every survivor on a page that's emptied has
// to move, so the best choice of pages to keep is the one that leaves the most survivors in place.

pub data Choice { survivors: Size, is_kept: Bool }

pub spec fn moves(pages: [Choice]) -> Int {
  pages.sum(page => if page.is_kept { 0 } else { page.survivors })
}

// No choice of `kept` pages or fewer moves less than emptying all but the first `kept` in the
// ranking does.
pub proof fn fullest_pages_are_best(ranked: [Choice], kept: Int) {
  require 0 <= kept <= ranked.size
  require ranked.count(page => page.is_kept) <= kept
  require every i in 0..ranked.size {
    every j in i..ranked.size { ranked[i].survivors >= ranked[j].survivors }
  }

  claim moves(ranked) >= ranked[kept..].sum(page => page.survivors)

  if kept < ranked.size {
    last = ranked[ranked.size - 1]
    fullest_pages_are_best(ranked[..ranked.size - 1], if last.is_kept { kept - 1 } else { kept })
  }
}
