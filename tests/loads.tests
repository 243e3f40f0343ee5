// How weight and leverage are passed to the ground.

import ./helpers { at, bedrock, block_at, fill, is_close, lead, new_world, plenty, stone, wood }
import /engine/events { Level }
import /roof { World }

// A wooden beam that sticks out of a stone post.
fn cantilever(length: Int) -> World {
  var world = new_world()
  fill(edit world, at(0, 0), at(0, 3), stone)
  fill(edit world, at(1, 2), at(length, 2), wood)
  _ = world.tick(plenty)
  world
}

test "each block of a column carries all that's above it" {
  var world = new_world()
  fill(edit world, at(0, 0), at(0, 9), wood)
  _ = world.tick(plenty)
  for y in 0..10 {
    expect is_close(block_at(world, at(0, y)).load, F64(10 - y))
    expect is_close(block_at(world, at(0, y)).stress, F64(10 - y) / 100.0)
  }
}

test "the stress at a beam's root grows with the square of its length" {
  length = each(1..6)
  leverage = F64(length * (length + 1) / 2)
  root = block_at(cantilever(length), at(1, 2))
  expect is_close(root.stress, F64(length) / 100.0 + leverage / 10.0)
}

test "steps don't escape the penalty for an overhang" {
  var world = new_world()
  for cell in [at(0, 0), at(0, 1), at(1, 1), at(2, 1), at(2, 2), at(3, 2)] {
    world.place(cell, wood)
  }

  _ = world.tick(plenty)
  expect is_close(block_at(world, at(1, 1)).stress, 4.0 / 100.0 + (1.0 + 2.0 + 2.0 + 3.0) / 10.0)
}

test "a prop takes its share of a beam" {
  var world = cantilever(5)
  fill(edit world, at(5, 0), at(5, 1), wood)
  _ = world.tick(plenty)
  expect is_close(block_at(world, at(1, 2)).load, 2.0)
  expect is_close(block_at(world, at(5, 0)).load, 5.0)
}

test "a second layer eases a beam, though it doubles the weight" {
  var world = cantilever(4)
  thin = block_at(world, at(1, 2)).stress
  fill(edit world, at(1, 3), at(4, 3), wood)
  _ = world.tick(plenty)
  expect block_at(world, at(1, 2)).stress < thin / 2.0
}

test "supports share a load in proportion to their strength" {
  var world = new_world()
  fill(edit world, at(0, 0), at(0, 1), wood)
  fill(edit world, at(2, 0), at(2, 1), stone)
  world.place(at(1, 1), lead)
  _ = world.tick(plenty)
  expect is_close(block_at(world, at(0, 1)).load, 1.0 + 50.0 * 100.0 / 4100.0)
  expect is_close(block_at(world, at(2, 1)).load, 4.0 + 50.0 * 4000.0 / 4100.0)
}

test "a rope hangs from a ground block, which feels no stress" {
  var world = new_world()
  world.place(at(0, 9), bedrock)
  fill(edit world, at(0, 5), at(0, 8), lead)
  _ = world.tick(plenty)
  expect is_close(block_at(world, at(0, 8)).stress, 200.0 / 1000.0)
  expect is_close(block_at(world, at(0, 9)).load, 204.0) and block_at(world, at(0, 9)).stress == 0.0
}

test "an edit reports only the stresses that it changes, for little work" {
  var world = new_world()
  fill(edit world, at(0, 0, 0), at(19, 0, 19), wood)
  _ = world.tick(plenty)
  world.place(at(5, 1, 5), wood)
  report = world.tick(plenty)
  expect report.work < 10
  expect report.events == [
    :stressed(Level { cell: at(5, 1, 5), level: 0.01 }),
    :stressed(Level { cell: at(5, 0, 5), level: 0.02 }),
  ]
}
