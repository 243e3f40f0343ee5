// How heaps land, crumble and hold things up.

import random
import ./helpers {
  at, block_at, breaks, census, chains, drop_block, fill, heaps, is_close, plenty, settle,
  ticks_of_warning,
}
import ./yard { chalk, empty_yard, plank, rock, shelf }
import /engine/cell { Cell }
import /engine/events { Debris, Event, Failure }
import /engine/material { Material, MaterialId }
import /roof { World, default_settings }

test "a heap weighs on the shelf that stops it, and doesn't stiffen it" {
  var world = shelf(2)
  events = drop_block(edit world, at(2, 3), rock)
  expect events.has(:heaped(Debris { chunk: 0, origin: at(2, 3), cell: at(2, 2) }))
  expect events.has(:landed(0)) and block_at(world, at(2, 2)).is_heap

  tip = block_at(world, at(2, 1))
  expect tip.load == 3.0 and tip.rubble_weight == 0.0 and is_close(tip.stress, 0.14)
}

test "what a block smashes on its way down lies on its heap, and can be cleared" {
  var world = shelf(2)
  events = drop_block(edit world, at(2, 4), rock)
  expect breaks(events) == [Failure { cell: at(2, 1), reason: :struck }]
  expect heaps(events) == [at(2, 0)] and world.census() == census(5, 4, 0, 1)
  expect block_at(world, at(2, 0)).rubble_weight == 1.0 and block_at(world, at(2, 0)).load == 3.0

  world.clear_rubble(at(2, 0))
  _ = settle(edit world)
  expect block_at(world, at(2, 0)).load == 2.0
}

test "a block shatters if its cell has been filled" {
  var world = empty_yard()
  world.place(at(0, 3), rock)
  while not world.falling().any(chunk => chunk.drop > 2.0) { _ = world.tick(plenty) }
  expect heaps(drop_block(edit world, at(0, 0), plank)).is_empty()
  expect block_at(world, at(0, 0)).load == 1.0 and world.census() == census(2, 1, 0, 1)
}

test "a heap stops any blow, though a solid block of its material is smashed" {
  height = each(0, 1)
  var world = empty_yard()
  _ = drop_block(edit world, at(0, height), chalk)
  events = drop_block(edit world, at(0, 200), rock)
  expect breaks(events).size == 1 - height and heaps(events) == [at(0, height)]
  expect block_at(world, at(0, 0)).stress == 0.0
}

test "a block that's placed where a heap was dug out is solid" {
  var world = empty_yard()
  _ = drop_block(edit world, at(0, 1), rock)
  world.remove(at(0, 0))
  _ = drop_block(edit world, at(0, 0), rock)
  expect not block_at(world, at(0, 0)).is_heap and world.census() == census(2, 1, 0, 1)
}

// Places blocks from (0, 5) up, all at once.
fn drop_column(edit world: World, column: [MaterialId]) -> List<Event> {
  for y, material in column { world.place(at(0, 5 + y), material) }
  settle(edit world)
}

test "a column lands whole, in one tick" {
  var world = empty_yard(), landed = List<Cell>()
  fill(edit world, at(0, 5), at(0, 7), rock)
  while landed.is_empty() { landed = heaps(world.tick(plenty).events) }
  expect landed == [at(0, 0), at(0, 1), at(0, 2)] and world.census() == census(3, 3, 0, 0)
  expect landed.map(cell => block_at(world, cell).load) == [6.0, 4.0, 2.0]
  expect landed.all(cell => block_at(world, cell).is_heap and block_at(world, cell).stress == 0.0)
  expect world.place(at(0, 1), rock) fails :occupied
}

test "a column that isn't of heaping material shatters" {
  var world = empty_yard(is_heaping: false)
  _ = drop_column(edit world, [rock, rock, rock])
  expect world.census() == census(3, 0, 0, 3)
}

test "heaps fall when they're dug under, and only hold what's on top" {
  var world = empty_yard()
  _ = drop_column(edit world, [rock, rock, rock])
  world.remove(at(0, 0))
  events = settle(edit world)
  expect chains(events) == [[Failure { cell: at(0, 0), reason: :removed }]]
  expect heaps(events) == [at(0, 0), at(0, 1)]

  debris = Debris { chunk: 2, origin: at(1, 1), cell: at(1, 0) }
  expect drop_block(edit world, at(1, 1), plank).has(:shattered(debris))
  expect chains(drop_block(edit world, at(0, 2), plank)).is_empty()
  expect block_at(world, at(0, 0)).load == 5.0 and world.census() == census(5, 3, 0, 2)
}

test "a plank in a column shatters on the heap beneath it" {
  var world = empty_yard()
  expect heaps(drop_column(edit world, [rock, plank, rock])) == [at(0, 0), at(0, 1)]
  expect block_at(world, at(0, 0)).rubble_weight == 1.0 and block_at(world, at(0, 0)).load == 5.0
  expect world.census() == census(3, 2, 0, 1)
}

test "a block whose cell was filled shatters, though the next one smashes what filled it" {
  var world = empty_yard()
  for y in each([3, 4], [4, 3]) { world.place(at(0, y), rock) }
  while not world.falling().any(chunk => chunk.drop > 2.0) { _ = world.tick(plenty) }
  events = drop_block(edit world, at(0, 0), chalk)
  expect events.has(:heaped(Debris { chunk: 0, origin: at(0, 4), cell: at(0, 0) }))
  expect world.census() == census(3, 1, 0, 2)
}

test "a wall falls for two steps a block and lands whole, however it was built" (seed: u64) {
  var rng = random.new(seed), cells = List.filled_by(200, i => at(i % 4, 1 + i / 4))
  rng.shuffle(edit cells)
  var world = empty_yard()
  for cell in cells { world.place(cell, rock) }
  _ = world.tick(plenty)

  // In this tick it moves, and each block enters an empty cell.
  expect world.tick(plenty).work <= 1 + 2 * cells.size
  _ = settle(edit world)
  expect world.census() == census(200, 200, 0, 0) and is_close(block_at(world, at(3, 0)).load, 100)
}

fn rock_ledge(is_heaping: Bool) -> World {
  var world = empty_yard(is_heaping)
  world.place(at(0, 0), rock)
  fill(edit world, at(0, 1), at(5, 1), rock)
  _ = settle(edit world)
  world.place(at(6, 1), rock)
  world
}

test "a ledge's root crumbles when it would have broken, and falls with the rest" {
  root = Failure { cell: at(1, 1), reason: :overloaded }
  var unmarked = rock_ledge(false), world = rock_ledge(true)
  expect ticks_of_warning(edit unmarked, root.cell, 1.07, :broke(root)).0 == 94

  (ticks, events) = ticks_of_warning(edit world, root.cell, 1.07, :crumbled(root.cell))
  expect ticks == 94 and world.census() == census(8, 2, 6, 0)
  expect chains(events) == [[root, Failure { cell: at(6, 1), reason: :placed }]]
  expect Set.of(heaps(settle(edit world))) == Set.of(List.filled_by(6, i => at(1 + i, 0)))
  expect world.census() == census(8, 8, 0, 0)
}

test "a crushed block stays where it is, and still holds what's on top" {
  var world = empty_yard()
  fill(edit world, at(0, 0), at(0, 2), chalk)
  (ticks, events) = ticks_of_warning(edit world, at(0, 0), 1.2, :crumbled(at(0, 0)))
  expect ticks == 90 and chains(events + settle(edit world)).is_empty()

  heap = block_at(world, at(0, 0))
  expect heap.is_heap and is_close(heap.load, 6) and not heap.is_warning
  expect heap.stress == 0.0 and heap.cracks == 0.0
  expect not block_at(world, at(0, 1)).is_heap and not block_at(world, at(0, 2)).is_heap
}

test "a block that crumbles keeps its rubble, and lets go of what's beside it" {
  var world = empty_yard()
  world.place(at(0, 0), rock)

  // The chalk comes just under a plank that has hardly begun to fall, so the blow is soft.
  world.place(at(0, 2), plank)
  _ = world.tick(plenty)
  _ = drop_block(edit world, at(0, 1), chalk)
  expect chains(drop_block(edit world, at(1, 1), rock)).is_empty()

  events = drop_block(edit world, at(2, 1), rock)
  crumbling = Failure { cell: at(0, 1), reason: :overloaded }
  expect chains(events) == [[crumbling, Failure { cell: at(2, 1), reason: :placed }]]
  expect block_at(world, at(0, 1)).is_heap and block_at(world, at(0, 1)).rubble_weight == 1.0
}

test "a cavern's roof fills it, and the cave-in doesn't eat outward" {
  var world = cavern(true), slow = cavern(true)
  expect settle(edit slow, 7) == settle(edit world)
  for x in 0..60 {
    if 15 <= x <= 44 {
      expect every y in 5..=8 { block_at(world, at(x, y)).is_heap }
    } else if x < 13 or x >= 47 {
      expect every y in 0..40 { not block_at(world, at(x, y)).is_heap }
    }
  }

  var unmarked = cavern(false)
  _ = settle(edit unmarked)
  expect unmarked.census().standing == 150
}

fn cavern(is_heaping: Bool) -> World {
  var world = empty_yard(is_heaping)
  fill(edit world, at(0, 0), at(59, 39), rock)
  _ = settle(edit world)
  for y in 5..=8 {
    for x in 15..=44 { world.remove(at(x, y)) }
  }

  world
}

test "a heap doesn't stop another chunk's block that has already entered its cell" {
  var world = empty_yard()
  world.place(at(0, 5), rock)
  _ = world.tick(plenty)
  world.place(at(0, 5), rock)
  expect heaps(settle(edit world)) == [at(0, 0)] and world.census() == census(2, 1, 0, 1)
}

test "heaps land and crumble at the top of the world, on ground whose mark does nothing" {
  top = Int(i32.max_value())
  soft = Material { weight: 2, strength: 3, bending_strength: 1, endurance: 1, is_heaping: true }
  var world = World.new([soft, Material { ..soft, is_ground: true }], default_settings())
  for x in [0, 2] { world.place(at(x, top - 3), 1) }
  fill(edit world, at(0, top - 1), at(0, top), 0)
  fill(edit world, at(2, top - 2), at(2, top - 1), 0)
  events = settle(edit world)
  expect heaps(events) == [at(0, top - 2), at(0, top - 1)] and events.has(:crumbled(at(2, top - 2)))
  expect world.census() == census(6, 6, 0, 0) and not block_at(world, at(0, top - 3)).is_heap
}
