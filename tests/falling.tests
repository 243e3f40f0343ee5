// What comes loose, and in which chunks.

import ./helpers { at, bedrock, fill, new_world, plenty, settle, stone }
import /engine/cell { Cell }
import /engine/events { Event }
import /roof { Census, World }

fn chunk_sizes(events: [Event]) -> List<Size> {
  events.filter_map(event => if event is :released(collapse) { collapse.block_count } else { none })
}

fn resting_places(events: [Event]) -> List<Cell> {
  events.filter_map(event => if event is :shattered(debris) { debris.cell } else { none })
}

// Two legs, with a beam of five blocks on top.
fn gate() -> World {
  var world = new_world()
  for x in [0, 4] { fill(edit world, at(x, 0), at(x, 2), stone) }
  fill(edit world, at(0, 3), at(4, 3), stone)
  _ = settle(edit world)
  world
}

test "a beam stays up until its last leg is cut" {
  var world = gate()
  world.remove(at(0, 0))
  expect chunk_sizes(settle(edit world)).is_empty()

  world.remove(at(4, 1))
  report = world.tick(plenty)
  expect report.is_checked and not report.is_at_rest and chunk_sizes(report.events) == [8]
  expect world.census() == Census { placed: 11, standing: 1, falling: 8, rubble: 2 }

  _ = settle(edit world)
  expect world.census() == Census { placed: 11, standing: 1, falling: 0, rubble: 10 }
}

test "sections that don't touch fall as separate chunks" {
  var world = gate()
  for cell in [at(0, 2), at(4, 2), at(1, 3)] { world.remove(cell) }
  expect chunk_sizes(settle(edit world)).sorted() == [1, 3]
}

test "a block in the air falls until something stops it" {
  var world = gate()
  for cell in [at(0, 6), at(9, 6)] { world.place(cell, stone) }
  expect resting_places(settle(edit world)) == [at(0, 4), at(9, 0)]
}

test "a ground block holds up what touches it, until it's removed" {
  var world = new_world()
  world.place(at(0, 9), bedrock)
  for cell in [at(0, 10), at(0, 8), at(1, 9)] { world.place(cell, stone) }
  expect chunk_sizes(settle(edit world)).is_empty()
  world.remove(at(0, 9))
  expect chunk_sizes(settle(edit world)) == [1, 1, 1]
}

test "a prop that comes while a chunk is being loosened saves the rest" {
  var world = new_world()
  fill(edit world, at(0, 1), at(9, 1), stone)
  while world.census().falling < 3 { _ = world.tick(1) }
  world.place(at(9, 0), stone)
  expect chunk_sizes(settle(edit world)) == [3] and world.census().standing == 8
}

test "a section that's saved just before it comes loose doesn't use up a chunk's number" {
  var world = new_world()
  world.place(at(0, 1), stone)
  _ = world.tick(3)
  for cell in [at(0, 0), at(5, 5)] { world.place(cell, stone) }
  expect settle(edit world).last() == :landed(0)
}

test "a block that's put back while its chunk is being loosened falls by itself" {
  var world = new_world()
  fill(edit world, at(0, 1), at(9, 1), stone)
  while world.census().falling < 3 { _ = world.tick(1) }
  world.place(at(2, 1), stone)
  expect chunk_sizes(settle(edit world)) == [10, 1]
}

test "a tick with no allowance does nothing" {
  var world = new_world()
  world.place(at(0, 5), stone)
  report = world.tick(0)
  expect report.work == 0 and report.events.is_empty() and not report.is_checked
}
