// `World.collect` checks each collection here against the model.

import random
import ./model { Content, World }

fn any_link(world: World, ids: [Int], edit rng: random.Rng) -> Content {
  id = ids[rng.below(ids.size)]
  :link(id, rng.below(world.size_of(id)))
}

test "random graphs keep every rule, over several busy spells" (seed: u32) {
  var rng = random.new(seed), world = World([7, 12, 16, 70][rng.below(4)])
  for _ in 0..4 {
    for _ in 0..=rng.below(80) {
      id = world.allocate([1, 2, 3, 3, 7][rng.below(5)])
      world.set(id, 0, :number(id))
    }

    ids = world.ids()
    for _ in 0..rng.below(2 * ids.size) {
      id = ids[rng.below(ids.size)]
      content = if rng.below(8) == 0 { Content.nil } else { any_link(world, ids, edit rng) }
      world.set(id, rng.below(world.size_of(id)), content)
    }

    world.expect_same_contents()
    var roots: List<Content> = [:nil, :number(-1)]
    for _ in 0..rng.below(16) { roots.push(any_link(world, ids, edit rng)) }
    world.collect(roots)
  }
}

test "every way to link two cells of two words keeps every rule" {
  contents: List<Content> = [:number(7), :link(0, 0), :link(0, 1), :link(1, 0), :link(1, 1)]
  var world = World(4)
  for _ in 0..2 { _ = world.allocate(2) }
  for slot in 0..4 { world.set(slot / 2, slot % 2, each(contents)) }
  world.collect([:link(0, 1)])
}
