// Which edit gets the blame, in random buildings. blame.tests has the scenes that are built by
// hand.

import random
import ./draws {
  Edit, any_calm_world, any_cell, any_edit, any_edit_at, any_weight, apply, every_cell, failure_of,
  is_dead_end,
}
import ./helpers { at, block_at, chains, dust, lead, materials, plenty, settle, stone }
import ./plain { PlainBlock, reaches, supports_of }
import /engine/cell { Cell }
import /engine/events { Failure }
import /roof { Block, World }

test "a speck of dust isn't blamed for weight that another edit put on a block" (seed: u64) {
  set_time_limit(120s)
  var rng = random.new(seed)
  calm = any_calm_world(edit rng)
  has_burdens = each(false, true)
  for _ in 0..400 {
    cell = any_cell(edit rng)
    speck = at(rng.below(6), rng.below(7), rng.below(4) - 1)
    if not is_dead_end(calm, speck) { continue }

    var world = copy calm
    apply(edit world, any_edit_at(edit rng, cell, has_burdens and world.is_standing(cell)))
    if not is_dead_end(world, speck) { continue }
    world.place(speck, dust)
    _ = world.tick(plenty)
    checked = copy world
    for event in settle(edit world) {
      :released(collapse) = event else continue
      [.., first, last] = collapse.chain else continue
      if last.cell != speck or first.reason is not :overloaded { continue }
      expect block_at(checked, first.cell).load < (calm.block(first.cell)?.load else 0.0) + 0.01
    }
  }
}

// Puts a few burdens and blocks on a world, and returns the edits that take them off again.
fn add_weights(edit world: World, edit rng: random.Rng) -> List<Edit> {
  var undoing = List<Edit>()
  for _ in 0..6 {
    cell = any_cell(edit rng)
    if world.block(cell) is some(block) {
      world.set_burden(cell, any_weight(edit rng))
      undoing.push(:burden(cell, F32(block.burden)))
    } else if is_dead_end(world, cell) {
      world.place(cell, [stone, lead][rng.below(2)])
      undoing.push(:toggle(cell, stone))
    }
  }

  undoing.reversed()
}

test "weights that come and go before a check has finished change no chain" (seed: u64) {
  set_time_limit(120s)
  var rng = random.new(seed)
  calm = any_calm_world(edit rng)
  for _ in 0..60 {
    var untouched = copy calm, world = copy calm
    undoing = add_weights(edit world, edit rng)

    // A block that's placed beside a heap falls, and can't be taken off again.
    var ahead = copy world
    if not chains(ahead.tick(plenty).events).is_empty() { continue }
    report = world.tick(u32(rng.below(30)))
    if report.is_checked or report.events.any(event => event is :warned(_)) { continue }

    for change in undoing { apply(edit world, change) }
    for _ in 0..6 {
      change = any_edit(edit rng)
      apply(edit world, change)
      apply(edit untouched, change)
    }

    expect chains(settle(edit world)) == chains(settle(edit untouched))
  }
}

fn stress_after(calm: World, changes: [Edit], cell: Cell) -> F64? {
  var world = copy calm
  for change in changes { apply(edit world, change) }
  if not chains(world.tick(plenty).events).is_empty() { return none }
  world.block(cell)?.stress
}

// Lets the world come to rest. Returns the first block to fail by overload and the edit that's
// blamed for it, if a chain says.
fn first_verdict(edit world: World) -> (Cell, Failure)? {
  events = settle(edit world)
  cell = try events
    .filter_map(event => match event {
      :broke(failure) => failure.cell
      :crumbled(crumbled) => crumbled
      else => none
    })
    .first()

  for chain in chains(events) {
    if chain is [.., first, last] and first == Failure { cell, reason: :overloaded } {
      return (cell, last)
    }
  }

  none
}

fn supports(world: World) -> Map<Cell, List<Cell>> {
  var blocks = Map<Cell, PlainBlock>()
  for cell in every_cell() {
    Block { material, is_heap, .. } = world.block(cell) else continue
    blocks[cell] = PlainBlock { material: materials[material], rubble: 0, burden: 0, is_heap }
  }

  reach = reaches(blocks)
  Map.of(reach.keys(), cell => (cell, supports_of(cell, blocks, reach)))
}

// Returns the blocks that an edit gives other supports.
fn rerouted(calm: World, change: Edit) -> Set<Cell> {
  var world = copy calm
  apply(edit world, change)
  after = supports(world)
  Set.of(
    supports(calm).filter((cell, before) => after.get(cell) is some(now) and now != before).keys()
  )
}

test "of two edits in a tick, the one that adds more stress by itself is blamed" (seed: u64) {
  set_time_limit(120s)
  var rng = random.new(seed)
  calm = any_calm_world(edit rng)
  for _ in 0..500 {
    changes = [any_edit(edit rng), any_edit(edit rng)]
    edits = changes.map(change => failure_of(calm, change))
    if edits[0].cell == edits[1].cell { continue }

    var world = copy calm
    for change in changes { apply(edit world, change) }
    (cell, blamed) = first_verdict(edit world) else continue
    start = calm.block(cell)?.stress else continue
    first = (stress_after(calm, changes[..1], cell) else continue) - start
    second = (stress_after(calm, changes[1..], cell) else continue) - start
    both = (stress_after(calm, changes, cell) else continue) - start

    // No answer is right if they tie, if one changes what the other does, or if either alone would
    // send the same block's load another way.
    if (both - first - second).abs() > 1e-9 * both or (first - second).abs() < 1e-3 * both {
      continue
    }

    expect blamed == edits[Int(second > first)]
      or rerouted(calm, changes[0]).has_any(rerouted(calm, changes[1]))
  }
}

// A burden that moves about among some cells.
data Rider { cells: List<Cell>, cell: Cell, weight: F32 }

fn Rider.go(edit self, edit world: World, edit rng: random.Rng, moves: Bool) {
  world.set_burden(@cell, 0)
  if moves { @cell = @cells[rng.below(@cells.size)] }
  world.set_burden(@cell, @weight)
}

test "whichever of two riders gives a block most of its overload is blamed, however they move" (
  seed: u64,
) {
  set_time_limit(120s)
  var rng = random.new(seed)
  calm = any_calm_world(edit rng, warning_ticks: 40, may_heap: false)
  var floor = every_cell().filter(cell => calm.is_standing(cell))
  if floor.size < 6 { return }

  for _ in 0..20 {
    rng.shuffle(edit floor)
    var world = copy calm
    var cart = Rider { cells: floor[..1 + rng.below(3)], cell: floor[0], weight: 0 }
    var player = Rider {
      cells: floor[3..6],
      cell: floor[3],
      weight: [F32(0.3), 1, 3][rng.below(3)],
    }

    // This is too short for a warning to run out.
    for _ in 0..40 {
      cart.weight += F32(rng.float())
      cart.go(edit world, edit rng, moves: rng.below(20) == 0)
      player.go(edit world, edit rng, moves: rng.below(4) == 0)
      _ = world.tick(plenty)
    }

    loaded = copy world
    (cell, blamed) = first_verdict(edit world) else continue
    overload = block_at(loaded, cell).stress - 1.0
    for rider in [cart, player] {
      without = stress_after(loaded, [:burden(rider.cell, 0)], cell) else continue
      if block_at(loaded, cell).stress - without < 0.49 * overload {
        expect not rider.cells.has(blamed.cell)
      }
    }
  }
}
