// The steps of a collection that read or renew its roots. They're here, and not in collector/,
// because only this module can see inside a Link.

part of twofingers

fn mark_survivors(edit pages: PageTable, sizes: SizeTable, roots: [Value]) {
  proved require sizes.has_every_page(pages) and pages.has_no_dangling_link()
  proved require every root in roots {
    if root is :link(link) { pages.has_field(link.address) }
  }

  spec graph = graph_of(old pages, roots)
  claim terminates
  claim never panics  // This rules out recursion too, so no depth of data can use up the stack.
  claim graph.is_in(pages) and pages.has_no_dangling_link()
  claim every cell: Cell { pages.holds(cell) == graph.reaches(cell) }
  claim every root in roots {
    if root is :link(link) { pages.holds(link.address.home()) }
  }

  proof reachable.none_is_missed(graph, pages)
  mark.unmark_all(edit pages, sizes)
  spec unmarked = pages
  var marker = Marker()
  for at, root in roots {
    invariant marker.is_idle() and graph.is_traced(unmarked, pages)
    invariant every done in roots[..at] {
      if done is :link(link) { pages.holds(link.address.home()) }
    }

    :link(link) = root else continue
    proof reachable.root_is_reached(graph, link.address.home())
    marker.mark_from(edit pages, link.address, proof_only(graph))
  }

  proof reachable.none_is_missed(graph, pages)
}

fn renew(edit roots: [Value], pages: PageTable, epoch: Int) {
  proved require every root in roots {
    if root is :link(link) { relocation.can_forward(pages, link.address) }
  }

  claim never panics
  claim every at, root in old roots { is_renewal(root, roots[at], pages) }
  claim every root in roots {
    if root is :link(link) { link.epoch == epoch }
  }

  for edit root in roots {
    if root is :link(link) {
      root = :link(Link { address: compact.forward(pages, link.address), epoch })
    }
  }
}
