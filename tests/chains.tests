// How a chain leads from a fall back to the one edit that set it off. blame.tests has the scenes in
// which several edits could be named.

import random
import ./draws { any_cell, any_edit_at, any_toggle, failure_of }
import ./helpers {
  at, chains, drop_block, fill, glass, heaps, new_world, plenty, propped_beam, settle, stone,
  stories, wood,
}
import ./referee { any_referee }
import ./yard { jetty, plank, rock, shelf }
import /engine/events { Failure }

test "a block in the air falls because it was placed there" {
  var world = new_world()
  world.place(at(2, 5), wood)
  expect stories(settle(edit world)) == ["placed 2,5"]
}

test "an overload leads back to the prop that was removed" {
  var world = propped_beam()
  world.remove(at(6, 5))
  expect stories(settle(edit world)) == ["removed 6,5 > overloaded 1,6"]
}

test "an overload leads back to the burden that was set" {
  var world = jetty()
  world.set_burden(at(3, 1), 10)
  expect stories(settle(edit world)) == ["burdened 3,1 > overloaded 1,1"]
}

test "a chain goes on through an impact" {
  var world = propped_beam()
  fill(edit world, at(2, 0, 1), at(2, 1, 1), stone)
  fill(edit world, at(2, 1, -2), at(2, 1, 0), wood)
  expect stories(settle(edit world)).is_empty()

  world.remove(at(6, 5))
  first = "removed 6,5 > overloaded 1,6"
  expect stories(settle(edit world)) == [first, "{first} > struck 2,1"]
}

test "a chain goes on through the weight of rubble" {
  var world = new_world()
  world.place(at(0, 0), glass)
  world.place(at(0, 1), wood)
  world.place(at(0, 3), stone)
  expect stories(settle(edit world)) == ["placed 0,3", "placed 0,3 > overloaded 0,0"]
}

test "a floor that a heap's weight breaks leads back through the fall that brought it" {
  var world = shelf(6)
  world.place(at(2, 2), plank)

  // The rock is held over the shelf by a bracket on a post.
  fill(edit world, at(2, 0, 2), at(2, 4, 2), plank)
  world.place(at(2, 4, 1), plank)
  expect chains(drop_block(edit world, at(2, 4), rock)).is_empty()

  world.remove(at(2, 4, 1))
  events = settle(edit world)
  cut = Failure { cell: at(2, 4, 1), reason: :removed }
  expect chains(events) == [[cut], [Failure { cell: at(1, 1), reason: :overloaded }, cut]]
  expect heaps(events) == [at(2, 3), at(2, 0)]
}

test "after one edit to a world at rest, every chain ends at that edit" (seed: u64) {
  set_time_limit(120s)
  var rng = random.new(seed), referee = any_referee(edit rng)
  allowance = [u32(7), plenty][rng.below(2)]
  for _ in 0..60 { referee.apply(any_toggle(edit rng)) }
  _ = referee.settle(plenty)
  has_burdens = each(false, true)
  for _ in 0..40 {
    cell = any_cell(edit rng)
    is_burden = has_burdens and referee.world.is_standing(cell) and rng.below(3) > 0
    change = any_edit_at(edit rng, cell, is_burden)
    last_link = failure_of(referee.world, change)
    referee.apply(change)
    for event in referee.settle(allowance) {
      if event is :released(collapse) { expect collapse.chain.last() == last_link }
    }
  }
}
