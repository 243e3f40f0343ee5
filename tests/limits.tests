// Scenes that are built to put a block exactly at a limit. Their numbers are in tenths, as a game's
// designer might write them, so most of them can't be held exactly.

import ./helpers { at, block_at, breaks, fill, plenty, settings, settle }
import /engine/material { Material, MaterialId }
import /roof { Settings, World }

type Amount = Int where 1 <= it <= 120
type Few = Int where 1 <= it <= 4
type Climb = Int where -5 <= it <= 5
type Climbs = List<Climb> where 1 <= it.size <= 6

const subject: MaterialId = 0
const ballast: MaterialId = 1
const frame: MaterialId = 2
const cliff: MaterialId = 3

const sturdy = Material { weight: 0, strength: 1e9, bending_strength: 1e9, endurance: 1 }

fn tenths(count: Int) -> F32 { F32(count) / 10.0 }

fn world_of(tested: Material, ballast_weight: F32, rules: Settings = settings) -> World {
  heavy = Material { ..sturdy, weight: ballast_weight }
  World.new([tested, heavy, sturdy, Material { ..sturdy, is_ground: true }], rules)
}

fn groans(edit world: World) -> Bool { settle(edit world).any(event => event is :warned(_)) }

test "a column carries its strength, and no more" (weight: Amount, height: Amount) {
  tested = Material { ..sturdy, weight: tenths(weight), strength: tenths(weight * height) }
  var world = world_of(tested, 0.1)
  fill(edit world, at(0, 0), at(0, height - 1), subject)
  expect not groans(edit world) and block_at(world, at(0, 0)).stress == 1.0

  world.place(at(0, height), ballast)
  expect groans(edit world)
}

test "a beam bears its leverage, and no more" (weight: Amount, length: Amount) {
  // Half of the stress at the root is from load, and half from leverage.
  tested = Material {
    ..sturdy,
    weight: tenths(weight),
    strength: tenths(2 * weight * length),
    bending_strength: tenths(weight * length * (length + 1)),
  }

  var world = world_of(tested, 0.1)
  fill(edit world, at(0, 0), at(0, 1), frame)
  fill(edit world, at(1, 1), at(length, 1), subject)
  expect not groans(edit world) and block_at(world, at(1, 1)).stress == 1.0

  world.place(at(length + 1, 1), ballast)
  expect groans(edit world)
}

test "legs that share a load each carry their strength" (strength: Amount, count: Few) {
  var world = world_of(Material { ..sturdy, strength: tenths(strength) }, tenths(strength * count))
  for (x, z) in [(1, 0), (-1, 0), (0, 1), (0, -1)].first_items(count) {
    fill(edit world, at(x, 0, z), at(x, 1, z), subject)
  }

  world.place(at(0, 1), ballast)
  expect not groans(edit world) and block_at(world, at(1, 0)).stress == 1.0
}

test "a block stops a blow of its strength, and no more" (weight: Amount, impact: Few, drop: Few) {
  // The weight is whole, so that the force is in tenths.
  tested = Material { ..sturdy, strength: tenths(weight * (10 + impact * drop)) }
  var world = world_of(tested, F32(weight), Settings { ..settings, impact: tenths(impact) })
  extra = each(0, 1)
  world.place(at(0, 0), subject)
  world.place(at(0, 1 + drop + extra), ballast)
  expect breaks(settle(edit world)).size == extra
}

test "a blow's leverage is its sideways steps, however the path climbs and hangs" (climbs: Climbs) {
  overhang = 2 * climbs.size
  tested = Material { ..sturdy, bending_strength: F32(overhang) }
  weight = each(F32(1), 1.01)
  var world = world_of(tested, weight, Settings { ..settings, impact: 0 }), x = 0, y = 40
  world.place(at(x, y), cliff)
  for climb in climbs {
    for _ in 0..climb.abs() {
      y += climb.sign()
      world.place(at(x, y), frame)
    }

    world.place(at(x + 1, y), frame)
    x += 2
    world.place(at(x, y), if x == overhang { subject } else { frame })
  }

  world.place(at(x, y + 2), ballast)
  struck = breaks(settle(edit world)).count(failure => failure.reason is :struck)
  expect struck == Int(weight > 1.0)
}

test "a block lasts for its endurance, divided by its stress" (ticks: Amount, excess: Amount) {
  tested = Material { ..sturdy, strength: 1, endurance: tenths((10 + excess) * ticks) }
  var world = world_of(tested, tenths(10 + excess), Settings { ..settings, warning_ticks: 1 })
  world.place(at(0, 0), subject)
  world.place(at(0, 1), ballast)
  for _ in 0..ticks { expect breaks(world.tick(plenty).events).is_empty() }
  expect breaks(world.tick(plenty).events).size == 1
}
