// Helpers for the tests that misuse a heap.

import runtime
import sim
import tasks
import twofingers { AllocationError, Heap, Link }
import ../test/support/cells { renewed }

pub const stale = "stale link: it wasn't a root of the last collection"
pub const foreign = "the link is from another heap"
pub const outside = "the field is outside its cell"

// Returns the message that a misuse panics with. It runs in a task, so it makes its own heaps.
pub fn panic_of(misuse: concurrent fn() fails AllocationError) -> Text? {
  sim.allow_panics(1)
  tasks.isolated(() => misuse()) catch tasks.StopReport(_) { return runtime.last_stop()?.message }

  none
}

// Each way to give a heap a link.
pub type Call =
  | get
  | set
  | store
  | link_to_field
  | cell_size
  | cell_kind
  | collect
  | copy_run
  | copy_in
  | copy_out

pub fn give(edit heap: Heap, call: Call, link: Link) {
  match call {
    :get => _ = heap.get(link, 0)
    :set => heap.set(link, 0, :number(99))
    :store => {
      holder = heap.allocate(1)
      heap.set(holder, 0, :link(link))
    }
    :link_to_field => _ = heap.link_to_field(link, 0)
    :cell_size => _ = heap.cell_size(link)
    :cell_kind => _ = heap.cell_kind(link)
    :collect => _ = renewed(edit heap, link)
    :copy_run => heap.copy_run(link, 0, link, 0, 1)
    :copy_in => {
      var other = Heap(4)
      source = other.allocate(1)
      heap.copy_run_from(other, source, 0, link, 0, 1)
    }
    :copy_out => {
      var other = Heap(4)
      target = other.allocate(1)
      other.copy_run_from(heap, link, 0, target, 0, 1)
    }
  }
}
