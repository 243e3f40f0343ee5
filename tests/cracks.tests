// Warnings, cracks, and when a block breaks. order.tests has which block goes first.

import ./helpers { at, block_at, breaks, fill, glass, lead, new_world, plenty, settle, stone, wood }
import ./yard { usual_allowance, yard }
import /engine/events { Event, Failure }
import /roof { Census, World }

// A beam whose root is at 1.55 times its limit. Wood lasts 7 ticks at that.
fn overloaded_beam() -> World {
  var world = new_world()
  fill(edit world, at(0, 0), at(0, 1), stone)
  fill(edit world, at(1, 1), at(5, 1), wood)
  expect world.tick(plenty).events.has(:warned(at(1, 1)))
  world
}

fn ticks_until_a_break(edit world: World) -> Int {
  for ticks in 1..100 {
    if not breaks(world.tick(plenty).events).is_empty() { return ticks }
  }

  panic("nothing broke")
}

test "a long beam cracks at its root, and the rest falls" {
  var world = overloaded_beam()
  expect ticks_until_a_break(edit world) == 7
  expect world.census() == Census { placed: 7, standing: 2, falling: 4, rubble: 1 }
}

test "a block that's exactly at its limit holds" {
  var world = new_world()
  world.place(at(0, 0), glass)
  fill(edit world, at(0, 1), at(0, 3), wood)
  expect not settle(edit world).has(:warned(at(0, 0))) and block_at(world, at(0, 0)).stress == 1.0
}

test "a tower as tall as its material allows holds" {
  var world = new_world()
  fill(edit world, at(0, 0), at(0, 99), wood)
  expect breaks(settle(edit world)).is_empty() and block_at(world, at(0, 0)).stress == 1.0
}

test "even a crushing load gives the whole warning" {
  var world = new_world()
  world.place(at(0, 0), glass)
  fill(edit world, at(0, 1), at(0, 9), lead)
  expect world.tick(plenty).events.has(:warned(at(0, 0)))
  expect ticks_until_a_break(edit world) == 3
}

test "a prop at the last moment saves a beam, but its cracks stay" {
  var world = overloaded_beam()
  for _ in 0..6 { _ = world.tick(plenty) }
  cracks = block_at(world, at(1, 1)).cracks
  world.place(at(5, 0), wood)
  events = settle(edit world)
  expect events.has(:eased(at(1, 1))) and breaks(events).is_empty()
  expect block_at(world, at(1, 1)).cracks == cracks and cracks > 0.9

  // It's nearly cracked through, and still has to warn again.
  world.remove(at(5, 0))
  expect world.tick(plenty).events.has(:warned(at(1, 1)))
  expect ticks_until_a_break(edit world) == 3
}

test "a block that's eased for one tick gives its whole warning again, however cracked it is" {
  cell = at(0, 0)
  var world = yard([cell])
  for _ in 0..10 {
    var events = List<Event>()
    world.set_burden(cell, 999)
    for _ in 0..89 { events.extend(world.tick(usual_allowance).events) }
    world.set_burden(cell, 0)
    events.extend(world.tick(usual_allowance).events)
    expect events.filter(event => event is :warned(_) | :eased(_)) == [:warned(cell), :eased(cell)]
  }

  expect block_at(world, cell).cracks == 1.0
  world.set_burden(cell, 999)
  expect world.tick(usual_allowance).events.has(:warned(cell))
  expect ticks_until_a_break(edit world) == 90
}

test "a new block doesn't inherit the cracks or the warning of the one that it replaces" {
  var world = overloaded_beam()
  for _ in 0..6 { _ = world.tick(plenty) }
  world.remove(at(1, 1))
  world.place(at(1, 1), wood)
  expect block_at(world, at(1, 1)).cracks == 0.0 and not block_at(world, at(1, 1)).is_warning
  expect world.tick(plenty).events.has(:warned(at(1, 1)))
  expect block_at(world, at(1, 1)).cracks == 0.0

  // The next block along was overloaded too, and has been cracking all the while.
  expect breaks(settle(edit world)) == [Failure { cell: at(2, 1), reason: :overloaded }]
}
