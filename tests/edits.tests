// What edits and settings are accepted or refused.

import ./helpers { at, fill, materials, new_world, settings, stone, wood }
import /engine/material { Material }
import /roof { Census, Settings, World, default_settings }

test "a removed block is counted as rubble, and its cell can be used again" {
  var world = new_world()
  fill(edit world, at(0, 0), at(2, 0), stone)
  world.remove(at(1, 0))
  expect world.census() == Census { placed: 3, standing: 2, falling: 0, rubble: 1 }
  world.place(at(1, 0), wood)
  expect world.census() == Census { placed: 4, standing: 3, falling: 0, rubble: 1 }
}

test "a refused edit changes nothing" {
  var world = new_world()
  world.place(at(0, 0), stone)
  expect world.place(at(0, 0), wood) fails :occupied
  expect world.place(at(0, -1), wood) fails :underground
  expect world.place(at(1, 0), u32(materials.size)) fails :unknown_material
  expect world.remove(at(1, 0)) fails :no_block
  expect world.clear_rubble(at(1, 0)) fails :no_block
  expect world.census() == Census { placed: 1, standing: 1, falling: 0, rubble: 0 }
}

test "a material with an impossible number is refused" {
  good = materials[0]
  number: F32 = each(F32(-1), F32.infinity(), F32(0) / F32(0))
  bad = each(
    Material { ..good, weight: number },
    Material { ..good, strength: number },
    Material { ..good, bending_strength: number },
    Material { ..good, endurance: number },
    Material { ..good, strength: 0 },
    Material { ..good, bending_strength: 0 },
    Material { ..good, endurance: 0 },
  )

  expect World.new([good, bad], settings) fails :bad_material(1)
  expect World.new([Material { ..good, weight: 0 }], settings) succeeds
}

test "impossible settings are refused" {
  number: F32 = each(F32(-1), F32.infinity(), F32(0) / F32(0))
  bad = each(
    Settings { ..settings, gravity: number },
    Settings { ..settings, gravity: 0 },
    Settings { ..settings, impact: number },
    Settings { ..settings, warning_ticks: 0 },
  )
  expect World.new(materials, bad) fails :bad_settings
  expect World.new(materials, default_settings()) succeeds
}
