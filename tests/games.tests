// Random games, with a referee watching.

import random
import ./draws {
  Edit, any_burden, any_calm_world, any_cell, any_edit_at, any_heaping, any_settings, any_toggle,
  any_weight, apply, every_cell, failure_of, is_dead_end,
}
import ./helpers { at, block_at, dust, plenty, settle, stone }
import ./referee { Referee }
import /engine/cell { Cell }
import /engine/events { Event }

fn any_referee(edit rng: random.Rng) -> Referee {
  settings = any_settings(edit rng)
  Referee.new(settings, any_heaping(edit rng))
}

fn toggle_at_random(edit referee: Referee, edit rng: random.Rng, count: Int) {
  for _ in 0..count { referee.apply(any_toggle(edit rng)) }
}

fn burden_at_random(edit referee: Referee, edit rng: random.Rng, count: Int) {
  for _ in 0..count { referee.apply(any_burden(edit rng)) }
}

fn finish(edit referee: Referee, allowance: u32) -> List<Event> {
  var events = List<Event>()
  for _ in 0..100_000 {
    report = referee.tick(allowance)
    events.extend(report.events)
    if report.is_at_rest { return events }
  }

  panic("the world never came to rest")
}

test "every rule holds, however edits and ticks are mixed" (seed: u64) {
  set_time_limit(120s)
  var rng = random.new(seed), referee = any_referee(edit rng)
  toggle_at_random(edit referee, edit rng, rng.below(90))
  most_work = [5, 30, 200, 1000][rng.below(4)]
  has_burdens = each(false, true)
  for _ in 0..80 {
    if has_burdens { burden_at_random(edit referee, edit rng, rng.below(4)) }
    if rng.below(3) == 0 { toggle_at_random(edit referee, edit rng, 1 + rng.below(3)) }
    if rng.below(8) == 0 { referee.clear_rubble(any_cell(edit rng)) }
    _ = referee.tick(u32(rng.below(most_work)))
  }

  _ = finish(edit referee, plenty)
}

test "the allowance changes when things happen, and not what happens" (seed: u64) {
  set_time_limit(120s)
  var rng = random.new(seed), fast = any_referee(edit rng), slow = copy fast
  allowance = u32(1 + rng.below(12))
  has_burdens = each(false, true)
  for count in [50, 5, 20] {
    for _ in 0..count {
      var changes: List<Edit> = [any_toggle(edit rng)]
      if has_burdens { changes.push(any_burden(edit rng)) }
      for change in changes {
        fast.apply(change)
        slow.apply(change)
      }
    }

    expect finish(edit slow, allowance) == finish(edit fast, plenty)
  }
}

test "every rule holds when many blocks go at once, as in a blast" (seed: u64) {
  set_time_limit(120s)
  var rng = random.new(seed), referee = any_referee(edit rng)
  for _ in 0..6 {
    for _ in 0..40 {
      cell = any_cell(edit rng)
      if not referee.world.is_standing(cell) { referee.apply(:toggle(cell, stone)) }
    }

    _ = finish(edit referee, plenty)
    for _ in 0..25 {
      cell = any_cell(edit rng)
      if referee.world.is_standing(cell) { referee.apply(:toggle(cell, stone)) }
    }

    _ = finish(edit referee, plenty)
  }
}

test "after one edit to a world at rest, every chain ends at that edit" (seed: u64) {
  set_time_limit(120s)
  var rng = random.new(seed), referee = any_referee(edit rng)
  allowance = [u32(7), plenty][rng.below(2)]
  toggle_at_random(edit referee, edit rng, 60)
  _ = finish(edit referee, plenty)
  has_burdens = each(false, true)
  for _ in 0..40 {
    cell = any_cell(edit rng)
    is_burden = has_burdens and referee.world.is_standing(cell) and rng.below(3) > 0
    change = any_edit_at(edit rng, cell, is_burden)
    last_link = failure_of(referee.world, change)
    referee.apply(change)
    for event in finish(edit referee, allowance) {
      if event is :released(collapse) { expect collapse.chain.last() == last_link }
    }
  }
}

test "burdens that are taken off in time leave every load and stress as they'd have been" (
  seed: u64,
) {
  set_time_limit(120s)
  var rng = random.new(seed)
  var world = any_calm_world(edit rng, warning_ticks: 30)

  // There are too few ticks for a warning to run out, and some of them stop in mid-check.
  untouched = copy world
  var burdened = List<Cell>()
  for _ in 0..25 {
    cell = any_cell(edit rng)
    if world.is_standing(cell) {
      world.set_burden(cell, if rng.below(8) == 0 { F32.max_value() } else { any_weight(edit rng) })
      burdened.push(cell)
    }

    _ = world.tick(u32(rng.below(12)))
    expect world.census() == untouched.census()
  }

  for cell in burdened { world.set_burden(cell, 0) }
  _ = settle(edit world)
  for cell in every_cell() {
    expect world.block(cell)?.load == untouched.block(cell)?.load
    expect world.block(cell)?.stress == untouched.block(cell)?.stress
  }
}

test "a speck of dust isn't blamed for weight that another edit put on a block" (seed: u64) {
  set_time_limit(120s)
  var rng = random.new(seed)
  calm = any_calm_world(edit rng)
  has_burdens = each(false, true)
  for _ in 0..400 {
    cell = any_cell(edit rng)
    speck = at(rng.below(6), rng.below(7), rng.below(4) - 1)
    if not is_dead_end(calm, speck) { continue }

    var world = copy calm
    apply(edit world, any_edit_at(edit rng, cell, has_burdens and world.is_standing(cell)))
    if not is_dead_end(world, speck) { continue }
    world.place(speck, dust)
    _ = world.tick(plenty)
    checked = copy world
    for event in settle(edit world) {
      :released(collapse) = event else continue
      [.., first, last] = collapse.chain else continue
      if last.cell != speck or first.reason is not :overloaded { continue }
      expect block_at(checked, first.cell).load < (calm.block(first.cell)?.load else 0.0) + 0.01
    }
  }
}
