// Random games, with a referee watching.

import random
import ./draws {
  any_cell, any_heaping, any_material, any_settings, any_weight, build_at_random, every_cell,
  is_dead_end,
}
import ./helpers { at, block_at, marked, materials, plenty, settle, stone }
import ./referee { Referee }
import /engine/cell { Cell }
import /engine/events { Event, Failure, Reason }
import /engine/material { Material, MaterialId }
import /roof { Settings, World }

fn any_referee(edit rng: random.Rng) -> Referee {
  settings = any_settings(edit rng)
  Referee.new(settings, any_heaping(edit rng))
}

fn edit_at_random(edit referee: Referee, edit rng: random.Rng, count: Int) {
  for _ in 0..count { referee.toggle(any_cell(edit rng), any_material(edit rng)) }
}

fn burden_at_random(edit referee: Referee, edit rng: random.Rng, count: Int) {
  for _ in 0..count { referee.set_burden(any_cell(edit rng), any_weight(edit rng)) }
}

fn finish(edit referee: Referee, allowance: u32) -> List<Event> {
  var events = List<Event>()
  for _ in 0..100_000 {
    report = referee.tick(allowance)
    events.extend(report.events)
    if report.is_at_rest { return events }
  }

  panic("the world never came to rest")
}

test "every rule holds, however edits and ticks are mixed" (seed: u64) {
  set_time_limit(120s)
  var rng = random.new(seed), referee = any_referee(edit rng)
  edit_at_random(edit referee, edit rng, rng.below(90))
  most_work = [5, 30, 200, 1000][rng.below(4)]
  has_burdens = each(false, true)
  for _ in 0..80 {
    if has_burdens { burden_at_random(edit referee, edit rng, rng.below(4)) }
    if rng.below(3) == 0 { edit_at_random(edit referee, edit rng, 1 + rng.below(3)) }
    if rng.below(8) == 0 { referee.clear_rubble(any_cell(edit rng)) }
    _ = referee.tick(u32(rng.below(most_work)))
  }

  _ = finish(edit referee, plenty)
}

test "the allowance changes when things happen, and not what happens" (seed: u64) {
  set_time_limit(120s)
  var rng = random.new(seed), fast = any_referee(edit rng), slow = copy fast
  allowance = u32(1 + rng.below(12))
  has_burdens = each(false, true)
  for count in [50, 5, 20] {
    for _ in 0..count {
      cell = any_cell(edit rng)
      material = any_material(edit rng)
      fast.toggle(cell, material)
      slow.toggle(cell, material)
      if not has_burdens { continue }

      burdened = any_cell(edit rng)
      weight = any_weight(edit rng)
      fast.set_burden(burdened, weight)
      slow.set_burden(burdened, weight)
    }

    expect finish(edit slow, allowance) == finish(edit fast, plenty)
  }
}

test "every rule holds when many blocks go at once, as in a blast" (seed: u64) {
  set_time_limit(120s)
  var rng = random.new(seed), referee = any_referee(edit rng)
  for _ in 0..6 {
    for _ in 0..40 {
      cell = any_cell(edit rng)
      if not referee.world.is_standing(cell) { referee.toggle(cell, stone) }
    }

    _ = finish(edit referee, plenty)
    for _ in 0..25 {
      cell = any_cell(edit rng)
      if referee.world.is_standing(cell) { referee.toggle(cell, stone) }
    }

    _ = finish(edit referee, plenty)
  }
}

test "after one edit to a world at rest, every chain ends at that edit" (seed: u64) {
  set_time_limit(120s)
  var rng = random.new(seed), referee = any_referee(edit rng)
  allowance = [u32(7), plenty][rng.below(2)]
  edit_at_random(edit referee, edit rng, 60)
  _ = finish(edit referee, plenty)
  has_burdens = each(false, true)
  for _ in 0..40 {
    cell = any_cell(edit rng)
    var reason: Reason = if referee.world.is_standing(cell) { :removed } else { :placed }
    if has_burdens and reason is :removed and rng.below(3) > 0 {
      reason = :burdened
      referee.set_burden(cell, any_weight(edit rng))
    } else {
      referee.toggle(cell, any_material(edit rng))
    }

    for event in finish(edit referee, allowance) {
      if event is :released(collapse) { expect collapse.chain.last() == Failure { cell, reason } }
    }
  }
}

test "burdens that are taken off in time leave every load and stress as they'd have been" (
  seed: u64,
) {
  set_time_limit(120s)
  var rng = random.new(seed)
  patient = Settings { ..any_settings(edit rng), warning_ticks: 30 }
  var world = World.new(marked(any_heaping(edit rng)), patient)
  build_at_random(edit world, edit rng)

  // There are too few ticks for a warning to run out, and some of them stop in mid-check.
  untouched = copy world
  var burdened = List<Cell>()
  for _ in 0..25 {
    cell = any_cell(edit rng)
    if world.is_standing(cell) {
      world.set_burden(cell, if rng.below(8) == 0 { F32.max_value() } else { any_weight(edit rng) })
      burdened.push(cell)
    }

    _ = world.tick(u32(rng.below(12)))
    expect world.census() == untouched.census()
  }

  for cell in burdened { world.set_burden(cell, 0) }
  _ = settle(edit world)
  for cell in every_cell() {
    expect world.block(cell)?.load == untouched.block(cell)?.load
    expect world.block(cell)?.stress == untouched.block(cell)?.stress
  }
}

test "a speck of dust isn't blamed for weight that another edit put on a block" (seed: u64) {
  set_time_limit(120s)
  dust = Material { weight: 1e-6, strength: 1, bending_strength: 1, endurance: 1 }
  var rng = random.new(seed)
  kinds = marked(any_heaping(edit rng)) + [dust]
  var calm = World.new(kinds, any_settings(edit rng))
  build_at_random(edit calm, edit rng)
  has_burdens = each(false, true)
  for _ in 0..400 {
    cell = any_cell(edit rng)
    speck = at(rng.below(6), rng.below(7), rng.below(4) - 1)
    if not is_dead_end(calm, speck) { continue }

    var world = copy calm
    if not world.is_standing(cell) {
      world.place(cell, any_material(edit rng))
    } else if has_burdens {
      world.set_burden(cell, any_weight(edit rng))
    } else {
      world.remove(cell)
    }

    if not is_dead_end(world, speck) { continue }
    world.place(speck, MaterialId(materials.size))
    _ = world.tick(plenty)
    checked = copy world
    for event in settle(edit world) {
      :released(collapse) = event else continue
      [.., first, last] = collapse.chain else continue
      if last.cell != speck or first.reason is not :overloaded { continue }
      expect block_at(checked, first.cell).load < (calm.block(first.cell)?.load else 0.0) + 0.01
    }
  }
}
