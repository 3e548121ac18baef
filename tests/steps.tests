// How much work a collection or an allocation takes.

import runtime
import twofingers { Heap, Kind, Report, Value, listed_sizes }
import ../test/support/cells { allocate_cell, longest_in }

// The last two are large, on pages of 12 words.
type SmallSize = Int where 1 <= it <= 14

// A test counts no steps for moving a short list, so these sizes go up past a page of 512 words.
type WideSize = Int where 1 <= it <= 520

fn other_kind(kind: Kind) -> Kind {
  if kind == :words { :bytes } else { :words }
}

// Counts steps and not time, so that the answer is exact.
fn steps_so_far() -> Int {
  runtime.read(:test_steps) else panic("a test counts its steps")
}

fn steps_to_collect(edit heap: Heap, edit roots: [Value]) -> Int {
  before = steps_so_far()
  heap.collect(edit roots)
  steps_so_far() - before
}

// Allocates spells of one kind of cell, with a collection after each, and returns the steps that
// each allocation took. The roots are cells of the other kind.
fn steps_to_allocate(kind: Kind, spells: [List<WideSize>], kept: [Size]) -> List<Int> {
  var heap = Heap(512), steps = List<Int>()
  other = other_kind(kind)
  var roots =
    kept.map(words => Value.link(allocate_cell(edit heap, other, longest_in(other, words))))
  for sizes in spells {
    for words in sizes {
      before = steps_so_far()
      _ = allocate_cell(edit heap, kind, longest_in(kind, words))
      steps.push(steps_so_far() - before)
    }

    heap.collect(edit roots)
  }

  steps
}

test "once a cell that fills the largest page is freed, collections are as quick as before it" {
  var heap = Heap(page_words: 65_536)
  var roots = List.filled_by(10, _ => Value.link(heap.allocate(2)))
  steps_before = steps_to_collect(edit heap, edit roots)

  _ = heap.allocate(65_536)
  expect heap.collect(edit roots) == Report { survivors: 10, freed: 1, pages_returned: 1 }
  expect steps_before > 0 and steps_to_collect(edit heap, edit roots) == steps_before
  expect heap.fullness(65_536).is_empty()

  _ = heap.allocate(65_536)
  expect heap.fullness(65_536) == [1]
}

test "a large cell adds no work for the sizes below it" {
  var heap = Heap(), roots = [Value.link(heap.allocate(2))]
  _ = heap.allocate(2049)
  steps_for_smallest = steps_to_collect(edit heap, edit roots)
  _ = heap.allocate(100_000)
  expect steps_to_collect(edit heap, edit roots) == steps_for_smallest
  expect listed_sizes(heap, :words) == 3 and listed_sizes(heap, :bytes) == 0
}

test "keeping a large byte cell is no more work than keeping a small one" {
  steps = [8, 16_384, 10_000_000].map(size => {
    var heap = Heap()
    var roots = List.filled_by(10, _ => Value.link(heap.allocate(2)))
    roots.push(:link(heap.allocate_bytes(size)))
    steps_to_collect(edit heap, edit roots)
  })

  expect steps[2] == steps[1] and steps[2] <= steps[0]
}

test "dead cells of any sizes add no work to later collections" (
  spells: List<List<(Kind, SmallSize)>>,
  kept: Set<(Kind, SmallSize)>,
) {
  var heap = Heap(12)
  var roots = kept.map(((kind, words)) => {
    Value.link(allocate_cell(edit heap, kind, longest_in(kind, words)))
  })

  steps_before = steps_to_collect(edit heap, edit roots)
  for sizes in spells {
    for (kind, words) in sizes { _ = allocate_cell(edit heap, kind, longest_in(kind, words)) }
    heap.collect(edit roots)
    expect steps_to_collect(edit heap, edit roots) == steps_before
  }
}

test "cells of 200 sizes take no longer to allocate beside the other kind's longest on a page" {
  kind = each(Kind.all)
  longest = if kind == :words { 524_287 } else { 65_536 }
  steps = [longest, longest + 1].map(kept_size => {
    var heap = Heap(page_words: 65_536)
    var roots = [Value.link(allocate_cell(edit heap, other_kind(kind), kept_size))]
    before = steps_so_far()
    for words in 1..=200 { _ = allocate_cell(edit heap, kind, longest_in(kind, words)) }
    taken = steps_so_far() - before

    expect heap.page_count() == 201
    expect heap.word_count() == 13_172_736 + kept_size - longest
    expect heap.collect(edit roots) == Report { survivors: 1, freed: 200, pages_returned: 200 }
    taken
  })

  expect steps[0] == steps[1]
}

// Large cells stand for no sizes at all, and take as many places in the table of pages.
test "no allocation takes longer for the sizes that the other kind has" (
  kind: Kind,
  spells: List<List<WideSize>>,
  kept: Set<WideSize>,
) {
  expect steps_to_allocate(kind, spells, kept.map(words => Size(words)))
    == steps_to_allocate(kind, spells, List.filled(kept.size, Size(1000)))
}
