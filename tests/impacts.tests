// Blows from falling blocks, and the rubble that they leave.

import ./helpers {
  at, bedrock, block_at, breaks, census, fill, glass, lead, new_world, plenty, settle, stone, wood,
}
import ./yard { plank, usual_allowance, yard }
import /engine/events { Failure }
import /roof { FallingBlock, FallingChunk, World }

// Two stone walls, with a wooden floor five blocks long at each of these heights.
fn house(floors: [Int]) -> World {
  var world = new_world()
  for x in [0, 6] { fill(edit world, at(x, 0), at(x, 12), stone) }
  for y in floors { fill(edit world, at(1, y), at(5, y), wood) }
  expect breaks(settle(edit world)).is_empty()
  world
}

test "a floor survives a short fall, and not a long one" {
  var world = house([2])
  world.place(at(3, 4), wood)
  expect breaks(settle(edit world)).is_empty() and block_at(world, at(3, 2)).rubble_weight == 1.0

  world = house([2])
  world.place(at(3, 5), wood)
  expect breaks(settle(edit world)) == [Failure { cell: at(3, 2), reason: :struck }]
}

test "a blow that breaks the middle of a span doesn't break its end" {
  x = each(1, 3)
  var world = house([12])
  world.place(at(x, 15), wood)
  expect breaks(settle(edit world)).size == Int(x == 3)
}

test "a long rope doesn't make the shelf that hangs from it easier to break" {
  y = 40 - each(1, 30)
  var world = new_world()
  world.place(at(0, 40), bedrock)
  fill(edit world, at(0, y), at(0, 39), stone)
  fill(edit world, at(1, y), at(2, y), wood)
  _ = settle(edit world)
  world.place(at(2, y + 2), wood)
  expect breaks(settle(edit world)).is_empty()
}

test "a floor that falls brings down the floors below" {
  var world = house([2, 6, 10])
  for x in [0, 6] {
    for y in 10..=12 { world.remove(at(x, y)) }
  }

  _ = settle(edit world)
  for y in [2, 6, 10] {
    expect every x in 2..=4 { not world.is_standing(at(x, y)) }
  }

  expect world.is_standing(at(0, 9)) and world.census().falling == 0
}

test "a blow that takes a block exactly to its limit doesn't break it" {
  height = each(3, 4)
  var world = new_world()
  world.place(at(0, 0), glass)
  _ = settle(edit world)
  world.place(at(0, height), wood)
  expect breaks(settle(edit world)).size == Int(height == 4)
}

test "a blow goes by the last check, so a burden that has only just gone still counts" {
  is_in_time = each(false, true)
  var world = yard([at(0, 0)])
  world.set_burden(at(0, 0), 195)
  _ = settle(edit world, usual_allowance)
  world.place(at(0, 2), plank)
  for _ in 0..if is_in_time { 26 } else { 27 } {
    expect breaks(world.tick(usual_allowance).events).is_empty()
  }

  world.set_burden(at(0, 0), 0)
  if not is_in_time {
    expect breaks(world.tick(usual_allowance).events)
      == [Failure { cell: at(0, 0), reason: :struck }]
  }

  expect breaks(settle(edit world, usual_allowance)).is_empty()
  expect world.census() == if is_in_time { census(2, 1, 0, 1) } else { census(2, 0, 0, 2) }
}

test "a block that breaks a floor takes on its weight, and that of its rubble" {
  var world = new_world()
  world.place(at(0, 0), stone)
  world.place(at(0, 1), glass)
  world.place(at(0, 3), wood)
  expect breaks(settle(edit world)).is_empty()

  world.place(at(0, 3), stone)
  expect breaks(settle(edit world)) == [Failure { cell: at(0, 1), reason: :struck }]
  expect block_at(world, at(0, 0)).rubble_weight == 4.0 + 1.0 + 1.0
}

test "breaking a floor uses up a block's run-up" {
  var world = new_world()
  fill(edit world, at(0, 0), at(0, 1), glass)
  world.place(at(0, 9), wood)
  expect breaks(settle(edit world)) == [Failure { cell: at(0, 1), reason: :struck }]
}

test "rubble falls with the block that it lies on" {
  var world = new_world()
  world.place(at(0, 5), bedrock)
  world.place(at(1, 0), stone)
  for y in [5, 7] { world.place(at(1, y), wood) }
  _ = settle(edit world)
  world.remove(at(0, 5))
  _ = settle(edit world)
  expect block_at(world, at(1, 0)).rubble_weight == 1.0 + 1.0
}

test "rubble is scattered when the block that it lies on is removed" {
  var world = yard([at(0, 0), at(0, 1)])
  world.place(at(0, 3), plank)
  _ = settle(edit world, usual_allowance)
  expect block_at(world, at(0, 1)).rubble_weight == 1.0 and block_at(world, at(0, 0)).load == 3.0

  world.remove(at(0, 1))
  _ = settle(edit world, usual_allowance)
  expect block_at(world, at(0, 0)).rubble_weight == 0.0 and block_at(world, at(0, 0)).load == 1.0
  expect world.census() == census(3, 1, 0, 2)
}

test "rubble weighs on what holds it, and may overload something further down" {
  var world = new_world()
  world.place(at(0, 0), glass)
  world.place(at(0, 1), wood)
  world.place(at(0, 3), stone)
  events = settle(edit world)
  expect events.has(:warned(at(0, 0)))
  expect breaks(events) == [Failure { cell: at(0, 0), reason: :overloaded }]
}

test "clearing the rubble in time saves it" {
  var world = new_world()
  world.place(at(0, 0), glass)
  world.place(at(0, 1), wood)
  world.place(at(0, 3), stone)
  while not block_at(world, at(0, 0)).is_warning { _ = world.tick(plenty) }
  world.clear_rubble(at(0, 1))
  expect breaks(settle(edit world)).is_empty() and world.census().rubble == 1
}

test "no blow breaks the ground" {
  var world = new_world()
  world.place(at(0, 0), bedrock)
  world.place(at(0, 200), lead)
  expect breaks(settle(edit world)).is_empty() and world.is_standing(at(0, 0))
}

test "the game can ask what's falling" {
  var world = new_world()
  world.place(at(3, 9), lead)
  for _ in 0..3 { _ = world.tick(plenty) }
  blocks: List<FallingBlock> = [FallingBlock { origin: at(3, 9), material: lead }]
  expect world.falling() == [FallingChunk { id: 0, drop: 1.5, blocks }]
}
