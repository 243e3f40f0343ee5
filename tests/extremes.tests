// The largest and smallest worlds, numbers and allowances.

import ./helpers { at, bedrock, breaks, fill, new_world, plenty, settle, stone }
import /engine/material { Material }
import /roof { Settings, World }

test "blocks stand and fall in the farthest corners" {
  corner = each(Int(i32.min_value()), i32.max_value() - 1)
  top = Int(i32.max_value())
  var world = new_world()
  world.place(at(corner, top - 3, corner), bedrock)
  world.place(at(corner + 1, top - 3, corner), bedrock)
  for y in top - 2..=top { world.place(at(corner, y, corner), stone) }
  world.place(at(corner + 1, top, corner), stone)
  _ = settle(edit world)
  expect world.census().rubble == 0

  world.remove(at(corner, top - 2, corner))
  _ = settle(edit world)
  expect world.census().standing == 2 and world.census().rubble == 4
}

test "stress stays finite with the largest and smallest numbers" {
  tiny = F32.from_bits(1)
  huge = F32.max_value()
  limit = each(tiny, huge)
  odd = Material {
    weight: each(F32(0), tiny, huge),
    strength: limit,
    bending_strength: each(tiny, huge),
    endurance: tiny,
  }

  heavy = Material { weight: huge, strength: huge, bending_strength: huge, endurance: 1 }
  var world = World.new([odd, heavy], Settings { gravity: huge, impact: huge, warning_ticks: 1 })
  fill(edit world, at(0, 0), at(0, 3), 0)
  fill(edit world, at(1, 3), at(6, 4), 0)
  fill(edit world, at(0, 9), at(6, 9), 1)
  world.set_burden(at(6, 4), each(F32(0), tiny, huge))
  for event in settle(edit world) {
    if event is :stressed(change) | :cracked(change) {
      expect change.level.is_finite() and change.level >= 0.0
    }
  }

  expect world.census().falling == 0
}

test "an empty world is at rest" {
  var world = new_world()
  report = world.tick(plenty)
  expect report.is_at_rest and report.is_checked and report.work == 0
}

test "a player who never stops building doesn't hold up a collapse" {
  var world = new_world(), broken = 0
  world.place(at(0, 0), stone)
  fill(edit world, at(0, 1), at(40, 1), stone)
  for x in 0..200 {
    world.place(at(x, 0, 5), stone)
    broken += breaks(world.tick(30).events).size
  }

  expect broken > 0 and not world.is_standing(at(40, 1))
}
