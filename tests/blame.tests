// Which edit gets the blame, when the player has made several. Any scene that asks that belongs
// here. blame_games.tests asks it of random buildings, and chains.tests follows one edit's chain.

import ./draws { Edit, apply }
import ./helpers {
  at, block_at, breaks, chains, fill, glass, heaps, lead, materials, new_world, plenty,
  propped_beam, settings, settle, stone, stories, wood,
}
import ./yard { heavy_plank, jetty, outcome, pass_ticks, plank, rock, shelf, usual_allowance }
import /engine/cell { Cell }
import /engine/events { Failure }
import /engine/material { Material, MaterialId }
import /roof { World, default_settings }

fn move_burden(edit world: World, from: Cell, to: Cell, weight: F32) {
  world.set_burden(from, 0)
  world.set_burden(to, weight)
}

fn has_root_stress(world: World, stress: F64) -> Bool {
  (block_at(world, at(1, 1)).stress - stress).abs() < 0.001
}

fn apply_in_either_order(edit world: World, changes: [Edit]) {
  for change in each(copy changes, changes.reversed()) { apply(edit world, change) }
}

// ---- Falls

test "a section that's cut off falls because of the last cut" {
  var world = propped_beam()
  world.remove(at(3, 6))
  _ = settle(edit world)
  world.remove(at(6, 5))
  expect stories(settle(edit world)) == ["removed 6,5"]
}

test "a block that's placed on a doomed section doesn't take the blame" {
  var world = propped_beam()
  world.place(at(5, 7), wood)
  for cell in [at(3, 6), at(6, 5)] { world.remove(cell) }
  expect stories(settle(edit world)) == ["removed 6,5"]
}

test "a block that's dug out of a doomed section doesn't take the blame" {
  var world = new_world()
  fill(edit world, at(0, 0), at(0, 5), stone)
  fill(edit world, at(1, 5), at(6, 6), stone)
  _ = settle(edit world)
  for cell in [at(4, 5), at(0, 1)] { world.remove(cell) }
  expect stories(settle(edit world)) == ["removed 0,1"]
}

// ---- Overloads, when one check finds several edits

test "of blocks that are placed together, the one that adds the most stress is blamed" {
  var world = propped_beam()
  world.remove(at(3, 6))
  _ = settle(edit world)
  world.place(at(3, 7), wood)
  world.place(at(2, 7), lead)
  world.place(at(2, 8), wood)
  expect stories(settle(edit world)) == ["placed 2,7 > overloaded 1,6"]
}

test "other edits at the same time don't take the blame" {
  var world = propped_beam()
  world.place(at(20, 0), wood)
  world.remove(at(6, 5))
  world.place(at(0, 7), lead)
  world.remove(at(20, 0))
  _ = world.tick(plenty)

  // This adds a little to the overload of a beam that's already groaning.
  world.place(at(2, 6, 1), glass)
  expect stories(settle(edit world)) == ["removed 6,5 > overloaded 1,6"]
}

test "a prop's removal takes the blame for the weight that it was carrying" {
  var world = new_world()
  for cell in [at(0, 0), at(0, 1), at(1, 1), at(2, 0)] { world.place(cell, wood) }
  world.place(at(2, 1), lead)
  expect stories(settle(edit world)).is_empty()

  // The lead now leans on the beam, and the glass adds a fiftieth as much.
  world.remove(at(2, 0))
  world.place(each(at(1, 1, 1), at(2, 1, 1)), glass)
  expect Set.of(stories(settle(edit world))) == Set.of(["removed 2,0 > overloaded 1,1"])
}

test "of two props that come together, the one that draws a beam's load is blamed for it" {
  var world = new_world()
  fill(edit world, at(0, 0, 2), at(0, 4, 2), stone)
  fill(edit world, at(1, 4, 2), at(3, 4, 2), stone)
  fill(edit world, at(3, 0, 1), at(3, 3, 1), stone)

  // This post is a block short of the beam, and has a shelf that falls if its glass breaks.
  for y, material in [stone, glass, wood] { world.place(at(3, y, 2), material) }
  world.place(at(4, 1, 2), glass)
  expect stories(settle(edit world)).is_empty()

  // The first leaves the beam's tip one step from the ground, and the second none.
  world.place(at(3, 4, 1), wood)
  world.place(at(3, 3, 2), wood)
  expect stories(settle(edit world))[0] == "placed 3,3 > overloaded 3,1"
}

test "an overload that comes with less load is still blamed on the edit that caused it" {
  weightless = Material { weight: 0, strength: 1e6, bending_strength: 1e6, endurance: 1 }
  rod = MaterialId(materials.size)
  var world = World.new(materials + [weightless], settings)

  // A long arm is held by one wooden block, which also carries a cap with some rubble on it.
  fill(edit world, at(0, 0), at(0, 1), stone)
  world.place(at(1, 1), wood)
  world.place(at(1, 2), rod)
  fill(edit world, at(2, 1), at(12, 1), rod)
  fill(edit world, at(3, 2), at(3, 3), stone)
  world.place(at(1, 4), wood)
  expect stories(settle(edit world)) == ["placed 1,4"]

  // Two stones near the root make way for one at the tip, which has more leverage.
  for y in 2..=3 { world.remove(at(3, y)) }
  world.place(at(12, 2), stone)
  if each(false, true) { world.clear_rubble(at(1, 2)) }
  expect Set.of(stories(settle(edit world))) == Set.of(["placed 12,2 > overloaded 1,1"])
}

test "a prop's removal is blamed, and not a lighter burden that comes on with it" {
  var world = jetty()
  world.place(at(3, 0), plank)
  for x in [2, 3] { world.set_burden(at(x, 1), 6) }
  expect outcome(edit world).is_empty()
  apply_in_either_order(edit world, [:toggle(at(3, 0), plank), :burden(at(1, 1), 8)])
  expect outcome(edit world) == ["removed 3,0 > overloaded 1,1"]
}

test "the player who cuts a beam is blamed, and not the one who shores it up" {
  var world = jetty()
  fill(edit world, at(0, 2), at(3, 2), plank)
  world.set_burden(at(3, 2), 14)
  expect outcome(edit world).is_empty()
  apply_in_either_order(edit world, [:toggle(at(2, 2), plank), :toggle(at(1, 0), plank)])
  expect outcome(edit world) == ["removed 2,2 > overloaded 2,1"]
}

test "replacing a plank doesn't take the blame from a burden, however light that is" {
  (cart, burden) = each((F32(4), F32(5)), (F32(5.5), F32(1)))
  var world = jetty()
  world.set_burden(at(3, 1), cart)
  expect outcome(edit world).is_empty()
  swap = Edit.toggle(at(2, 1), plank)
  apply_in_either_order(edit world, [swap, swap, :burden(at(1, 1), burden)])
  expect outcome(edit world) == ["burdened 1,1 > overloaded 1,1"]
}

test "a heap that lands beside a beam as it's weakened doesn't take the blame" {
  var world = shelf(6)
  for cell in [at(1, 2), at(7, 1), at(1, 0, 1)] { world.place(cell, plank) }
  expect chains(settle(edit world)).is_empty()

  // The plank that stiffens the root is taken off just before the tick in which the rock lands.
  world.place(at(1, 3, 1), rock)
  var ahead = copy world
  while heaps(ahead.tick(plenty).events).is_empty() { _ = world.tick(plenty) }
  world.remove(at(1, 2))
  root = Failure { cell: at(1, 1), reason: :overloaded }
  expect chains(settle(edit world)) == [[root, Failure { cell: at(1, 2), reason: :removed }]]
}

test "a cart that rolls out along a beam is blamed where it got to" {
  var world = jetty()
  world.set_burden(at(1, 1), 10)
  expect stories(settle(edit world)).is_empty()
  for (x, weight) in each([(1, F32(0)), (3, F32(10))], [(3, F32(10)), (1, F32(0))]) {
    world.set_burden(at(x, 1), weight)
  }

  expect stories(settle(edit world)) == ["burdened 3,1 > overloaded 1,1"]
}

test "a cart is blamed for its leverage, though it adds no weight" {
  var world = jetty()
  world.set_burden(at(2, 1), 7.5)
  expect stories(settle(edit world)).is_empty()

  // The cart rolls outward, which adds no weight at the root, and a player steps on there.
  world.set_burden(at(2, 1), 0)
  world.set_burden(at(3, 1), 7.5)
  world.set_burden(at(1, 1), 0.5)
  expect stories(settle(edit world)) == ["burdened 3,1 > overloaded 1,1"]
}

test "a speck isn't blamed for a cart's move" {
  var world = jetty()
  world.place(at(4, 1), plank)
  world.set_burden(at(2, 1), 6)
  expect outcome(edit world).is_empty()
  changes: List<Edit> = [:burden(at(2, 1), 0), :burden(at(3, 1), 6), :burden(at(1, 1), 0.001)]
  apply_in_either_order(edit world, changes)
  expect outcome(edit world) == ["burdened 3,1 > overloaded 1,1"]
}

test "a burden is blamed for all that it has gained since the last check" {
  var world = jetty()
  for weight in [F32(2.5), 5, 7.5] { world.set_burden(at(3, 1), weight) }
  world.place(at(3, 2), heavy_plank)
  expect stories(settle(edit world)) == ["burdened 3,1 > overloaded 1,1"]
}

test "a burden that has gained nothing since the last check isn't blamed" {
  var world = jetty()
  world.set_burden(at(1, 1), 10)
  expect stories(settle(edit world)).is_empty()

  // Each of these goes up by more than the new block weighs, but ends no higher than it began.
  for weight in each([F32(0), 10], [F32(250), 10], [F32(250), 5]) {
    world.set_burden(at(1, 1), weight)
  }

  world.place(at(4, 1), heavy_plank)
  expect stories(settle(edit world)) == ["placed 4,1 > overloaded 1,1"]
}

test "a burden on a new block is blamed, whatever burden the last one there had" {
  var world = new_world()
  world.place(at(0, 0), stone)
  world.set_burden(at(0, 0), 1000)
  expect stories(settle(edit world)).is_empty()
  world.remove(at(0, 0))
  world.place(at(0, 0), glass)
  world.place(at(0, 1), wood)
  world.set_burden(at(0, 0), 5)
  expect stories(settle(edit world)) == ["burdened 0,0 > overloaded 0,0"]
}

test "a weight that has come and gone isn't blamed, whatever the allowance was meanwhile" {
  allowance = each(List.filled_by(12, i => u32(i)) + [usual_allowance])
  var world = jetty()
  if each(true, false) {
    world.set_burden(at(2, 1), 5)
    _ = world.tick(allowance)
    world.set_burden(at(2, 1), 0)
  } else {
    world.place(at(2, 2), heavy_plank)
    _ = world.tick(allowance)
    world.remove(at(2, 2))
  }

  fill(edit world, at(4, 1), at(7, 1), plank)
  expect outcome(edit world) == ["placed 7,1 > overloaded 1,1"]
}

// ---- Overloads, when the edits come in different checks

test "a prop's removal takes the blame for the burden that it was carrying" {
  var world = jetty()
  world.place(at(3, 0), plank)
  world.set_burden(at(3, 1), 100)
  expect stories(settle(edit world)).is_empty()
  world.remove(at(3, 0))
  expect stories(settle(edit world)) == ["removed 3,0 > overloaded 1,1"]
}

test "a player who steps on a groaning beam doesn't take the blame" {
  var world = propped_beam()
  world.remove(at(6, 5))
  if each(false, true) { _ = world.tick(plenty) }
  world.set_burden(at(3, 6), 0.5)
  expect stories(settle(edit world)) == ["removed 6,5 > overloaded 1,6"]
}

test "a cart that's filled bit by bit is blamed, and not the player who tipped the beam" {
  steps_off = each(false, true)
  var world = jetty()
  world.set_burden(at(3, 1), 5)
  expect outcome(edit world).is_empty() and has_root_stress(world, 0.915)
  world.set_burden(at(2, 1), 1.5)
  pass_ticks(edit world, 1)
  expect has_root_stress(world, 1.0475)
  for tick in 1..=40 {
    world.set_burden(at(3, 1), 5.0 + 0.25 * F32(tick))
    pass_ticks(edit world, 1)
    if steps_off and tick == 10 { world.set_burden(at(2, 1), 0) }
  }

  expect has_root_stress(world, if steps_off { 2.215 } else { 2.3475 })
  expect outcome(edit world) == ["burdened 3,1 > overloaded 1,1"]
}

test "a cart that rolls out bit by bit is blamed, and not the player who tipped the beam" {
  girder = Material { weight: 1, strength: 2000, bending_strength: 240, endurance: 150 }
  var world = World.new([girder], default_settings())
  world.place(at(0, 0), 0)
  fill(edit world, at(0, 1), at(18, 1), 0)
  world.set_burden(at(1, 1), 20)
  expect outcome(edit world).is_empty()
  world.set_burden(at(18, 1), 4)
  pass_ticks(edit world, 1)
  expect has_root_stress(world, 1.117)
  for x in 2..=17 {
    move_burden(edit world, at(x - 1, 1), at(x, 1), 20)
    pass_ticks(edit world, 5)
  }

  expect has_root_stress(world, 2.45)
  expect outcome(edit world) == ["burdened 17,1 > overloaded 1,1"]
}

test "a light player who walks about on a groaning beam isn't blamed" {
  var world = jetty()
  world.set_burden(at(3, 1), 8)
  pass_ticks(edit world, 1)
  expect has_root_stress(world, 1.305)
  world.set_burden(at(2, 1), 1.5)
  for step in 0..15 {
    pass_ticks(edit world, 5)
    move_burden(edit world, at(2 - step % 2, 1), at(1 + step % 2, 1), 1.5)
  }

  expect outcome(edit world) == ["burdened 3,1 > overloaded 1,1"]
}

test "a cart that's filled bit by bit is blamed after any number of larger edits" {
  var world = jetty()
  world.set_burden(at(3, 1), 5)
  expect outcome(edit world).is_empty()
  for y in 2..=each(2..9) {
    world.place(at(2, y), plank)
    pass_ticks(edit world, 1)
  }

  for tick in 1..=40 {
    world.set_burden(at(3, 1), 5.0 + 0.25 * F32(tick))
    pass_ticks(edit world, 1)
  }

  expect outcome(edit world) == ["burdened 3,1 > overloaded 1,1"]
}

test "a light player isn't blamed for a pile of lighter blocks" {
  is_at_once = each(true, false)
  var world = jetty()
  for y in 2..=17 {
    world.place(at(3, y), plank)
    if not is_at_once { pass_ticks(edit world, 1) }
  }

  pass_ticks(edit world, 1)
  world.set_burden(at(3, 17), 1.5)
  expect outcome(edit world)[0].starts_with("placed 3,")
}

test "a block that's taken off a groaning beam takes its blame with it" {
  var world = jetty()
  world.set_burden(at(3, 1), 5)
  expect outcome(edit world).is_empty()
  world.place(at(3, 2), heavy_plank)
  pass_ticks(edit world, 1)
  world.set_burden(at(2, 1), 2)
  pass_ticks(edit world, 1)
  world.remove(at(3, 2))
  expect outcome(edit world) == ["burdened 2,1 > overloaded 1,1"]
}

test "a burden's charge ends when a prop eases the beam, so the prop's removal is blamed" {
  var world = jetty()
  world.set_burden(at(3, 1), 8)
  pass_ticks(edit world, 10)
  expect has_root_stress(world, 1.305)
  world.place(at(3, 0), plank)
  expect breaks(settle(edit world, usual_allowance)).is_empty()
  world.remove(at(3, 0))
  expect outcome(edit world) == ["removed 3,0 > overloaded 1,1"]
}
