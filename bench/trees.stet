// Times a program that builds and walks binary trees, whose cells have two to four words. Its
// argument is the number of trees, which is 2,000 by default.

import twofingers { Heap, Value }

const depth = 12
const pages_between_collections = 200

// allow(may-not-terminate): it's only as deep as a tree.
fn build(edit heap: Heap, levels: Int) -> Value {
  size = 2 + levels % 3
  node = heap.allocate(size)
  if levels > 1 {
    left = build(edit heap, levels - 1)
    heap.set(node, 0, left)
    right = build(edit heap, levels - 1)
    heap.set(node, 1, right)
  } else {
    heap.set(node, 0, :number(1))
    heap.set(node, 1, :nil)
  }

  if size > 2 { heap.set(node, 2, :number(levels)) }
  :link(node)
}

// allow(may-not-terminate): the same.
fn count_nodes(heap: Heap, tree: Value) -> Int {
  :link(node) = tree else return 0
  1 + count_nodes(heap, heap.get(node, 0)) + count_nodes(heap, heap.get(node, 1))
}

fn measure(trees: Int) {
  var heap = Heap(), roots = [Value.nil; 4], building = 0s, walking = 0s, collecting = 0s
  for number in 0..trees {
    start = Clock.monotonic()
    tree = build(edit heap, depth)
    built = Clock.monotonic()
    if count_nodes(heap, tree) != (1 << depth) - 1 { panic("a tree has lost a node") }
    walked = Clock.monotonic()
    roots[number % roots.size] = tree
    if heap.page_count() >= pages_between_collections { heap.collect(edit roots) }
    building += built - start
    walking += walked - built
    collecting += Clock.monotonic() - walked
  }

  Console.print("building took {building}, walking {walking} and collecting {collecting}")
}

fn main() -> u8 {
  trees = if Env.args() is [argument, ..] { argument.to_int() } else { some(2000) }
  if trees is some(count) and count > 0 {
    measure(count)
    return 0
  }

  Log.line("usage: trees [TREES]")
  2
}
