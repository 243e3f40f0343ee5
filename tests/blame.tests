// Which edit an overload is blamed on, when there are several.

import random
import ./draws {
  Edit, any_calm_world, any_cell, any_edit, any_weight, apply, every_cell, failure_of, is_dead_end,
}
import ./helpers {
  at, block_at, breaks, chains, fill, lead, marked, materials, plenty, settle, stone,
}
import ./plain { PlainBlock, reaches, supports_of }
import ./yard { heavy_plank, jetty, outcome, pass_ticks, plank, usual_allowance }
import /engine/cell { Cell }
import /engine/events { Failure }
import /engine/material { Material }
import /roof { Block, Settings, World, default_settings }

fn move_burden(edit world: World, from: Cell, to: Cell, weight: F32) {
  world.set_burden(from, 0)
  world.set_burden(to, weight)
}

fn has_root_stress(world: World, stress: F64) -> Bool {
  (block_at(world, at(1, 1)).stress - stress).abs() < 0.001
}

test "a cart that's filled bit by bit is blamed, and not the player who tipped the beam" {
  steps_off = each(false, true)
  var world = jetty()
  world.set_burden(at(3, 1), 5)
  expect outcome(edit world).is_empty() and has_root_stress(world, 0.915)
  world.set_burden(at(2, 1), 1.5)
  pass_ticks(edit world, 1)
  expect has_root_stress(world, 1.0475)
  for tick in 1..=40 {
    world.set_burden(at(3, 1), 5.0 + 0.25 * F32(tick))
    pass_ticks(edit world, 1)
    if steps_off and tick == 10 { world.set_burden(at(2, 1), 0) }
  }

  expect has_root_stress(world, if steps_off { 2.215 } else { 2.3475 })
  expect outcome(edit world) == ["burdened 3,1 > overloaded 1,1"]
}

test "a cart that rolls out bit by bit is blamed, and not the player who tipped the beam" {
  girder = Material { weight: 1, strength: 2000, bending_strength: 240, endurance: 150 }
  var world = World.new([girder], default_settings())
  world.place(at(0, 0), 0)
  fill(edit world, at(0, 1), at(18, 1), 0)
  world.set_burden(at(1, 1), 20)
  expect outcome(edit world).is_empty()
  world.set_burden(at(18, 1), 4)
  pass_ticks(edit world, 1)
  expect has_root_stress(world, 1.117)
  for x in 2..=17 {
    move_burden(edit world, at(x - 1, 1), at(x, 1), 20)
    pass_ticks(edit world, 5)
  }

  expect has_root_stress(world, 2.45)
  expect outcome(edit world) == ["burdened 17,1 > overloaded 1,1"]
}

test "a light player who walks about on a groaning beam isn't blamed" {
  var world = jetty()
  world.set_burden(at(3, 1), 8)
  pass_ticks(edit world, 1)
  expect has_root_stress(world, 1.305)
  world.set_burden(at(2, 1), 1.5)
  for step in 0..15 {
    pass_ticks(edit world, 5)
    move_burden(edit world, at(2 - step % 2, 1), at(1 + step % 2, 1), 1.5)
  }

  expect outcome(edit world) == ["burdened 3,1 > overloaded 1,1"]
}

test "a cart that's filled bit by bit is blamed after any number of larger edits" {
  var world = jetty()
  world.set_burden(at(3, 1), 5)
  expect outcome(edit world).is_empty()
  for y in 2..=each(2..9) {
    world.place(at(2, y), plank)
    pass_ticks(edit world, 1)
  }

  for tick in 1..=40 {
    world.set_burden(at(3, 1), 5.0 + 0.25 * F32(tick))
    pass_ticks(edit world, 1)
  }

  expect outcome(edit world) == ["burdened 3,1 > overloaded 1,1"]
}

test "a light player isn't blamed for a pile of lighter blocks" {
  is_at_once = each(true, false)
  var world = jetty()
  for y in 2..=17 {
    world.place(at(3, y), plank)
    if not is_at_once { pass_ticks(edit world, 1) }
  }

  pass_ticks(edit world, 1)
  world.set_burden(at(3, 17), 1.5)
  expect outcome(edit world)[0].starts_with("placed 3,")
}

test "a block that's taken off a groaning beam takes its blame with it" {
  var world = jetty()
  world.set_burden(at(3, 1), 5)
  expect outcome(edit world).is_empty()
  world.place(at(3, 2), heavy_plank)
  pass_ticks(edit world, 1)
  world.set_burden(at(2, 1), 2)
  pass_ticks(edit world, 1)
  world.remove(at(3, 2))
  expect outcome(edit world) == ["burdened 2,1 > overloaded 1,1"]
}

test "a burden's charge ends when a prop eases the beam, so the prop's removal is blamed" {
  var world = jetty()
  world.set_burden(at(3, 1), 8)
  pass_ticks(edit world, 10)
  expect has_root_stress(world, 1.305)
  world.place(at(3, 0), plank)
  expect breaks(settle(edit world, usual_allowance)).is_empty()
  world.remove(at(3, 0))
  expect outcome(edit world) == ["removed 3,0 > overloaded 1,1"]
}

test "a weight that has come and gone isn't blamed, whatever the allowance was meanwhile" {
  allowance = each(List.filled_by(12, i => u32(i)) + [usual_allowance])
  var world = jetty()
  if each(true, false) {
    world.set_burden(at(2, 1), 5)
    _ = world.tick(allowance)
    world.set_burden(at(2, 1), 0)
  } else {
    world.place(at(2, 2), heavy_plank)
    _ = world.tick(allowance)
    world.remove(at(2, 2))
  }

  fill(edit world, at(4, 1), at(7, 1), plank)
  expect outcome(edit world) == ["placed 7,1 > overloaded 1,1"]
}

fn apply_in_either_order(edit world: World, changes: [Edit]) {
  for change in each(copy changes, changes.reversed()) { apply(edit world, change) }
}

test "a prop's removal is blamed, and not a lighter burden that comes on with it" {
  var world = jetty()
  world.place(at(3, 0), plank)
  for x in [2, 3] { world.set_burden(at(x, 1), 6) }
  expect outcome(edit world).is_empty()
  apply_in_either_order(edit world, [:toggle(at(3, 0), plank), :burden(at(1, 1), 8)])
  expect outcome(edit world) == ["removed 3,0 > overloaded 1,1"]
}

test "the player who cuts a beam is blamed, and not the one who shores it up" {
  var world = jetty()
  fill(edit world, at(0, 2), at(3, 2), plank)
  world.set_burden(at(3, 2), 14)
  expect outcome(edit world).is_empty()
  apply_in_either_order(edit world, [:toggle(at(2, 2), plank), :toggle(at(1, 0), plank)])
  expect outcome(edit world) == ["removed 2,2 > overloaded 2,1"]
}

test "a speck isn't blamed for a cart's move" {
  var world = jetty()
  world.place(at(4, 1), plank)
  world.set_burden(at(2, 1), 6)
  expect outcome(edit world).is_empty()
  changes: List<Edit> = [:burden(at(2, 1), 0), :burden(at(3, 1), 6), :burden(at(1, 1), 0.001)]
  apply_in_either_order(edit world, changes)
  expect outcome(edit world) == ["burdened 3,1 > overloaded 1,1"]
}

test "replacing a plank doesn't take the blame from a burden, however light that is" {
  (cart, burden) = each((F32(4), F32(5)), (F32(5.5), F32(1)))
  var world = jetty()
  world.set_burden(at(3, 1), cart)
  expect outcome(edit world).is_empty()
  swap = Edit.toggle(at(2, 1), plank)
  apply_in_either_order(edit world, [swap, swap, :burden(at(1, 1), burden)])
  expect outcome(edit world) == ["burdened 1,1 > overloaded 1,1"]
}

// Puts a few burdens and blocks on a world, and returns the edits that take them off again.
fn add_weights(edit world: World, edit rng: random.Rng) -> List<Edit> {
  var undoing = List<Edit>()
  for _ in 0..6 {
    cell = any_cell(edit rng)
    if world.block(cell) is some(block) {
      world.set_burden(cell, any_weight(edit rng))
      undoing.push(:burden(cell, F32(block.burden)))
    } else if is_dead_end(world, cell) {
      world.place(cell, [stone, lead][rng.below(2)])
      undoing.push(:toggle(cell, stone))
    }
  }

  undoing.reversed()
}

test "weights that come and go before a check has finished change no chain" (seed: u64) {
  set_time_limit(120s)
  var rng = random.new(seed)
  calm = any_calm_world(edit rng)
  for _ in 0..60 {
    var untouched = copy calm, world = copy calm
    undoing = add_weights(edit world, edit rng)

    // A block that's placed beside a heap falls, and can't be taken off again.
    var ahead = copy world
    if not chains(ahead.tick(plenty).events).is_empty() { continue }
    report = world.tick(u32(rng.below(30)))
    if report.is_checked or report.events.any(event => event is :warned(_)) { continue }

    for change in undoing { apply(edit world, change) }
    for _ in 0..6 {
      change = any_edit(edit rng)
      apply(edit world, change)
      apply(edit untouched, change)
    }

    expect chains(settle(edit world)) == chains(settle(edit untouched))
  }
}

fn stress_after(calm: World, changes: [Edit], cell: Cell) -> F64? {
  var world = copy calm
  for change in changes { apply(edit world, change) }
  if not chains(world.tick(plenty).events).is_empty() { return none }
  world.block(cell)?.stress
}

// Lets the world come to rest. Returns the first block to fail by overload and the edit that's
// blamed for it, if a chain says.
fn first_verdict(edit world: World) -> (Cell, Failure)? {
  events = settle(edit world)
  cell = try events
    .filter_map(event => match event {
      :broke(failure) => failure.cell
      :crumbled(crumbled) => crumbled
      else => none
    })
    .first()

  for chain in chains(events) {
    if chain is [.., first, last] and first == Failure { cell, reason: :overloaded } {
      return (cell, last)
    }
  }

  none
}

fn supports(world: World) -> Map<Cell, List<Cell>> {
  var blocks = Map<Cell, PlainBlock>()
  for cell in every_cell() {
    Block { material, is_heap, .. } = world.block(cell) else continue
    blocks[cell] = PlainBlock { material: materials[material], rubble: 0, burden: 0, is_heap }
  }

  reach = reaches(blocks)
  Map.of(reach.keys(), cell => (cell, supports_of(cell, blocks, reach)))
}

// Returns the blocks that an edit gives other supports.
fn rerouted(calm: World, change: Edit) -> Set<Cell> {
  var world = copy calm
  apply(edit world, change)
  after = supports(world)
  Set.of(
    supports(calm).filter((cell, before) => after.get(cell) is some(now) and now != before).keys()
  )
}

test "of two edits in a tick, the one that adds more stress by itself is blamed" (seed: u64) {
  set_time_limit(120s)
  var rng = random.new(seed)
  calm = any_calm_world(edit rng)
  for _ in 0..500 {
    changes = [any_edit(edit rng), any_edit(edit rng)]
    edits = changes.map(change => failure_of(calm, change))
    if edits[0].cell == edits[1].cell { continue }

    var world = copy calm
    for change in changes { apply(edit world, change) }
    (cell, blamed) = first_verdict(edit world) else continue
    start = calm.block(cell)?.stress else continue
    first = (stress_after(calm, changes[..1], cell) else continue) - start
    second = (stress_after(calm, changes[1..], cell) else continue) - start
    both = (stress_after(calm, changes, cell) else continue) - start

    // No answer is right if they tie, if one changes what the other does, or if either alone would
    // send the same block's load another way.
    if (both - first - second).abs() > 1e-9 * both or (first - second).abs() < 1e-3 * both {
      continue
    }

    expect blamed == edits[Int(second > first)]
      or rerouted(calm, changes[0]).has_any(rerouted(calm, changes[1]))
  }
}

// A burden that moves about among some cells.
data Rider { cells: List<Cell>, cell: Cell, weight: F32 }

fn Rider.go(edit self, edit world: World, edit rng: random.Rng, moves: Bool) {
  world.set_burden(@cell, 0)
  if moves { @cell = @cells[rng.below(@cells.size)] }
  world.set_burden(@cell, @weight)
}

test "whichever of two riders gives a block most of its overload is blamed, however they move" (
  seed: u64,
) {
  set_time_limit(120s)
  var rng = random.new(seed)
  calm = any_calm_world(edit rng, warning_ticks: 40, may_heap: false)
  var floor = every_cell().filter(cell => calm.is_standing(cell))
  if floor.size < 6 { return }

  for _ in 0..20 {
    rng.shuffle(edit floor)
    var world = copy calm
    var cart = Rider { cells: floor[..1 + rng.below(3)], cell: floor[0], weight: 0 }
    var player = Rider {
      cells: floor[3..6],
      cell: floor[3],
      weight: [F32(0.3), 1, 3][rng.below(3)],
    }

    // This is too short for a warning to run out.
    for _ in 0..40 {
      cart.weight += F32(rng.float())
      cart.go(edit world, edit rng, moves: rng.below(20) == 0)
      player.go(edit world, edit rng, moves: rng.below(4) == 0)
      _ = world.tick(plenty)
    }

    loaded = copy world
    (cell, blamed) = first_verdict(edit world) else continue
    overload = block_at(loaded, cell).stress - 1.0
    for rider in [cart, player] {
      without = stress_after(loaded, [:burden(rider.cell, 0)], cell) else continue
      if block_at(loaded, cell).stress - without < 0.49 * overload {
        expect not rider.cells.has(blamed.cell)
      }
    }
  }
}
