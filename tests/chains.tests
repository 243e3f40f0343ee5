import ./helpers {
  at, fill, glass, lead, materials, new_world, plenty, settings, settle, stone, stories, wood,
}
import ./yard { heavy_plank, jetty, plank }
import /engine/material { Material, MaterialId }
import /roof { World }

// A wooden beam at y = 6, from a stone post at x = 0 to a prop at x = 6.
fn propped_beam() -> World {
  var world = new_world()
  fill(edit world, at(0, 0), at(0, 6), stone)
  fill(edit world, at(6, 0), at(6, 5), stone)
  fill(edit world, at(1, 6), at(6, 6), wood)
  expect stories(settle(edit world)).is_empty()
  world
}

test "a block in the air falls because it was placed there" {
  var world = new_world()
  world.place(at(2, 5), wood)
  expect stories(settle(edit world)) == ["placed 2,5"]
}

test "a section that's cut off falls because of the last cut" {
  var world = propped_beam()
  world.remove(at(3, 6))
  _ = settle(edit world)
  world.remove(at(6, 5))
  expect stories(settle(edit world)) == ["removed 6,5"]
}

test "an overload leads back to the prop that was removed" {
  var world = propped_beam()
  world.remove(at(6, 5))
  expect stories(settle(edit world)) == ["removed 6,5 > overloaded 1,6"]
}

test "an overload leads back to the heaviest block that was added" {
  var world = propped_beam()
  world.remove(at(3, 6))
  _ = settle(edit world)
  world.place(at(3, 7), wood)
  world.place(at(2, 7), lead)
  world.place(at(2, 8), wood)
  expect stories(settle(edit world)) == ["placed 2,7 > overloaded 1,6"]
}

test "other edits at the same time don't take the blame" {
  var world = propped_beam()
  world.place(at(20, 0), wood)
  world.remove(at(6, 5))
  world.place(at(0, 7), lead)
  world.remove(at(20, 0))
  _ = world.tick(plenty)

  // This adds a little to the overload of a beam that's already groaning.
  world.place(at(2, 6, 1), glass)
  expect stories(settle(edit world)) == ["removed 6,5 > overloaded 1,6"]
}

test "a prop's removal takes the blame for the weight that it was carrying" {
  var world = new_world()
  for cell in [at(0, 0), at(0, 1), at(1, 1), at(2, 0)] { world.place(cell, wood) }
  world.place(at(2, 1), lead)
  expect stories(settle(edit world)).is_empty()

  // The lead now leans on the beam, and the glass adds a fiftieth as much.
  world.remove(at(2, 0))
  world.place(each(at(1, 1, 1), at(2, 1, 1)), glass)
  expect Set.of(stories(settle(edit world))) == Set.of(["removed 2,0 > overloaded 1,1"])
}

test "of two props that come together, the one that draws a beam's load is blamed for it" {
  var world = new_world()
  fill(edit world, at(0, 0, 2), at(0, 4, 2), stone)
  fill(edit world, at(1, 4, 2), at(3, 4, 2), stone)
  fill(edit world, at(3, 0, 1), at(3, 3, 1), stone)

  // This post is a block short of the beam, and has a shelf that falls if its glass breaks.
  for y, material in [stone, glass, wood] { world.place(at(3, y, 2), material) }
  world.place(at(4, 1, 2), glass)
  expect stories(settle(edit world)).is_empty()

  // The first leaves the beam's tip one step from the ground, and the second none.
  world.place(at(3, 4, 1), wood)
  world.place(at(3, 3, 2), wood)
  expect stories(settle(edit world))[0] == "placed 3,3 > overloaded 3,1"
}

test "a block that's placed on a doomed section doesn't take the blame" {
  var world = propped_beam()
  world.place(at(5, 7), wood)
  for cell in [at(3, 6), at(6, 5)] { world.remove(cell) }
  expect stories(settle(edit world)) == ["removed 6,5"]
}

test "a block that's dug out of a doomed section doesn't take the blame" {
  var world = new_world()
  fill(edit world, at(0, 0), at(0, 5), stone)
  fill(edit world, at(1, 5), at(6, 6), stone)
  _ = settle(edit world)
  for cell in [at(4, 5), at(0, 1)] { world.remove(cell) }
  expect stories(settle(edit world)) == ["removed 0,1"]
}

test "a chain goes on through an impact" {
  var world = propped_beam()
  fill(edit world, at(2, 0, 1), at(2, 1, 1), stone)
  fill(edit world, at(2, 1, -2), at(2, 1, 0), wood)
  expect stories(settle(edit world)).is_empty()

  world.remove(at(6, 5))
  first = "removed 6,5 > overloaded 1,6"
  expect stories(settle(edit world)) == [first, "{first} > struck 2,1"]
}

test "a chain goes on through the weight of rubble" {
  var world = new_world()
  world.place(at(0, 0), glass)
  world.place(at(0, 1), wood)
  world.place(at(0, 3), stone)
  expect stories(settle(edit world)) == ["placed 0,3", "placed 0,3 > overloaded 0,0"]
}

test "an overload that comes with less load is still blamed on the edit that caused it" {
  weightless = Material { weight: 0, strength: 1e6, bending_strength: 1e6, endurance: 1 }
  rod = MaterialId(materials.size)
  var world = World.new(materials + [weightless], settings)

  // A long arm is held by one wooden block, which also carries a cap with some rubble on it.
  fill(edit world, at(0, 0), at(0, 1), stone)
  world.place(at(1, 1), wood)
  world.place(at(1, 2), rod)
  fill(edit world, at(2, 1), at(12, 1), rod)
  fill(edit world, at(3, 2), at(3, 3), stone)
  world.place(at(1, 4), wood)
  expect stories(settle(edit world)) == ["placed 1,4"]

  // Two stones near the root make way for one at the tip, which has more leverage.
  for y in 2..=3 { world.remove(at(3, y)) }
  world.place(at(12, 2), stone)
  if each(false, true) { world.clear_rubble(at(1, 2)) }
  expect Set.of(stories(settle(edit world))) == Set.of(["placed 12,2 > overloaded 1,1"])
}

test "an overload leads back to the burden that was set" {
  var world = jetty()
  world.set_burden(at(3, 1), 10)
  expect stories(settle(edit world)) == ["burdened 3,1 > overloaded 1,1"]
}

test "a cart that rolls out along a beam is blamed where it got to" {
  var world = jetty()
  world.set_burden(at(1, 1), 10)
  expect stories(settle(edit world)).is_empty()
  for (x, weight) in each([(1, F32(0)), (3, F32(10))], [(3, F32(10)), (1, F32(0))]) {
    world.set_burden(at(x, 1), weight)
  }

  expect stories(settle(edit world)) == ["burdened 3,1 > overloaded 1,1"]
}

test "a burden is blamed for all that it has gained since the last check" {
  var world = jetty()
  for weight in [F32(2.5), 5, 7.5] { world.set_burden(at(3, 1), weight) }
  world.place(at(3, 2), heavy_plank)
  expect stories(settle(edit world)) == ["burdened 3,1 > overloaded 1,1"]
}

test "a burden that has gained nothing since the last check isn't blamed" {
  var world = jetty()
  world.set_burden(at(1, 1), 10)
  expect stories(settle(edit world)).is_empty()

  // Each of these goes up by more than the new block weighs, but ends no higher than it began.
  for weight in each([F32(0), 10], [F32(250), 10], [F32(250), 5]) {
    world.set_burden(at(1, 1), weight)
  }

  world.place(at(4, 1), heavy_plank)
  expect stories(settle(edit world)) == ["placed 4,1 > overloaded 1,1"]
}

test "a player who steps on a groaning beam doesn't take the blame" {
  var world = propped_beam()
  world.remove(at(6, 5))
  if each(false, true) { _ = world.tick(plenty) }
  world.set_burden(at(3, 6), 0.5)
  expect stories(settle(edit world)) == ["removed 6,5 > overloaded 1,6"]
}

test "a prop's removal takes the blame for the burden that it was carrying" {
  var world = jetty()
  world.place(at(3, 0), plank)
  world.set_burden(at(3, 1), 100)
  expect stories(settle(edit world)).is_empty()
  world.remove(at(3, 0))
  expect stories(settle(edit world)) == ["removed 3,0 > overloaded 1,1"]
}

test "a burden on a new block is blamed, whatever burden the last one there had" {
  var world = new_world()
  world.place(at(0, 0), stone)
  world.set_burden(at(0, 0), 1000)
  expect stories(settle(edit world)).is_empty()
  world.remove(at(0, 0))
  world.place(at(0, 0), glass)
  world.place(at(0, 1), wood)
  world.set_burden(at(0, 0), 5)
  expect stories(settle(edit world)) == ["burdened 0,0 > overloaded 0,0"]
}

test "a cart is blamed for its leverage, though it adds no weight" {
  var world = jetty()
  world.set_burden(at(2, 1), 7.5)
  expect stories(settle(edit world)).is_empty()

  // The cart rolls outward, which adds no weight at the root, and a player steps on there.
  world.set_burden(at(2, 1), 0)
  world.set_burden(at(3, 1), 7.5)
  world.set_burden(at(1, 1), 0.5)
  expect stories(settle(edit world)) == ["burdened 3,1 > overloaded 1,1"]
}
