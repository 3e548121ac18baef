// Which links a heap accepts, as it collects and as heaps are made, moved and swapped.

import clock { FakeRandom }
import twofingers { Heap, Link, Place, Report, Value }
import ../test/support/cells { link_of, renewed }
import ./misuse { Call, foreign, give, panic_of, stale }

data Machine { heap: Heap }

type Slot = Int where 0 <= it < 2
type Step = allocate(Slot) | collect(Slot) | restart(Slot) | swap
type Steps = List<Step> where it.size <= 8

// A link, with the number of the heap that gave it out.
data Issued { link: Link, owner: Int, is_current: Bool = true }

// Two heaps, their numbers, and every link that they or the heaps before them gave out.
data History { heaps: List<Heap>, owners: List<Int>, links: List<Issued> }

fn replay(steps: [Step]) -> History {
  var heaps = List.filled_by(2, _ => Heap(4)), owners: List<Int> = [0, 1]
  var links = List.filled_by(2, owner => Issued { link: heaps[owner].allocate(2), owner })
  for at, step in steps {
    match step {
      :allocate(slot) => links.push(Issued { link: heaps[slot].allocate(2), owner: owners[slot] })
      :collect(slot) => {
        owner = owners[slot]
        newest = links.last_where(issued => issued.owner == owner) else panic("each has a link")
        link = renewed(edit heaps[slot], newest.link)
        for edit issued in links {
          if issued.owner == owner { issued.is_current = false }
        }

        links.push(Issued { link, owner })
      }
      :restart(slot) => {
        heaps[slot] = Heap(4)
        owners[slot] = 2 + at
        links.push(Issued { link: heaps[slot].allocate(2), owner: owners[slot] })
      }
      :swap => {
        heaps.swap(0, 1)
        owners.swap(0, 1)
      }
    }
  }

  History { heaps, owners, links }
}

test "a link that wasn't a root never reaches the cell that takes its place" {
  (collections, call) = (each(1, 2, 3, 256), each(Call.all))
  message = panic_of(() => {
    var heap = Heap(), roots = List<Value>()
    forgotten = heap.allocate(2)
    for _ in 0..collections { heap.collect(edit roots) }
    successor = heap.allocate(2)
    expect successor.place() == forgotten.place() and successor.offset() == forgotten.offset()
    expect successor != forgotten
    give(edit heap, call, forgotten)
  })

  expect message == stale
}

test "each earlier link to a cell is stale, though the cell never moves" {
  forgotten = each(0..5)
  message = panic_of(() => {
    var heap = Heap()
    var link = heap.allocate(1), earlier = List<Link>()
    for _ in 0..5 {
      expect heap.get(link, 0) == :nil and not earlier.has(link)
      earlier.push(link)
      link = renewed(edit heap, link)
    }

    _ = heap.get(earlier[forgotten], 0)
  })

  expect message == stale
}

test "a stale link still gives its offset and its place, but the heap refuses it" {
  message = panic_of(() => {
    var heap = Heap(page_words: 4)
    cells = List.filled_by(3, _ => heap.allocate(2))
    kept = heap.link_to_field(cells[2], 1)
    var roots = [Value.link(kept)]
    expect heap.collect(edit roots) == Report { survivors: 1, freed: 2, pages_returned: 1 }

    renewal = link_of(roots[0])
    expect kept.offset() == 1 and kept.place() == renewal.place() and kept != renewal
    _ = heap.cell_size(kept)
  })

  expect message == stale
}

test "every call refuses another heap's link, whichever of the two has collected" {
  (call, has_a_collected, has_b_collected) = (each(Call.all), each(false, true), each(false, true))
  message = panic_of(() => {
    var a = Heap(), b = Heap()
    var of_a = a.allocate(2), of_b = b.allocate(2)
    if has_a_collected { of_a = renewed(edit a, of_a) }
    if has_b_collected { of_b = renewed(edit b, of_b) }
    expect of_a.place() == of_b.place() and of_a != of_b
    give(edit b, call, of_a)
  })

  expect message == foreign
}

test "a stale link is foreign to the heap that replaces its own" {
  message = panic_of(() => {
    var heap = Heap(), roots = List<Value>()
    forgotten = heap.allocate(2)
    heap.collect(edit roots)
    heap = Heap()
    _ = heap.allocate(2)
    heap.set(forgotten, 0, :number(99))
  })

  expect message == foreign
}

test "another heap's link can't be stored where it would dangle, even if the two drew alike" {
  size = each(1, 2)
  for _ in 0..2 { Random.below.answer_next(5) }
  message = panic_of(() => {
    var heap = Heap(), other = Heap()
    _ = other.allocate(1)
    give(edit heap, :store, other.allocate(size))
  })

  expect message == foreign
}

test "a heap's links stay good when it's moved into a record" {
  var heap = Heap()
  cell = heap.allocate(1)
  heap.set(cell, 0, :number(7))
  machine = Machine { heap }
  expect machine.heap.get(cell, 0) == :number(7)
}

// Without the fake, the draws would be generated too, and two heaps would often get the same one.
test "a heap takes just its own current links, and says why not" (steps: Steps, call: Call)
    with Random = FakeRandom.new() {
  history = replay(steps)
  for at, issued in history.links {
    message = panic_of(() => {
      var again = replay(steps)
      give(edit again.heaps[0], call, again.links[at].link)
    })

    if issued.owner != history.owners[0] {
      expect message == foreign
    } else if issued.is_current {
      expect message is none
    } else {
      expect message == stale
    }

    expect history.links.count(other => other.link == issued.link) == 1
  }
}

test "the least and the greatest draw give the same places and reports" {
  Random.below.answer_next(each(0, (1 << 62) - 1))
  var heap = Heap(4)
  cells = List.filled_by(6, _ => heap.allocate(2))
  var roots = [Value.link(cells[3]), Value.link(cells[5])]
  expect heap.collect(edit roots) == Report { survivors: 2, freed: 4, moved: 1, pages_returned: 2 }
  expect roots[1] is :link(moved) and moved.place() == Place { page: 1, cell: 0 }
}
