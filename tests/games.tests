// Random games, with a referee watching.

import random
import ./helpers {
  at, bedrock, block_at, glass, lead, marked, materials, plenty, settle, stone, wood,
}
import ./plain { around }
import ./referee { Referee }
import /engine/cell { Cell }
import /engine/events { Event, Failure, Reason }
import /engine/material { Material, MaterialId }
import /roof { Settings, World }

fn any_settings(edit rng: random.Rng) -> Settings {
  Settings {
    gravity: [F32(0.15), 0.5, 2][rng.below(3)],
    impact: [F32(0), 0.25, 1, 4][rng.below(4)],
    warning_ticks: u32(1 + rng.below(4)),
  }
}

// Every game is played twice: with no heaping materials, and with about two in three.
fn any_heaping(edit rng: random.Rng) -> List<MaterialId> {
  if each(true, false) { return [] }
  [stone, wood, glass, lead, bedrock].filter(_ => rng.below(3) > 0)
}

fn any_referee(edit rng: random.Rng) -> Referee {
  settings = any_settings(edit rng)
  Referee.new(settings, any_heaping(edit rng))
}

fn any_cell(edit rng: random.Rng) -> Cell { at(rng.below(6), rng.below(7), rng.below(2)) }

fn any_material(edit rng: random.Rng) -> MaterialId {
  choices = [wood, wood, wood, wood, wood, stone, stone, stone, glass, glass, lead, lead, bedrock]
  choices[rng.below(choices.size)]
}

fn edit_at_random(edit referee: Referee, edit rng: random.Rng, count: Int) {
  for _ in 0..count { referee.toggle(any_cell(edit rng), any_material(edit rng)) }
}

fn finish(edit referee: Referee, allowance: u32) -> List<Event> {
  var events = List<Event>()
  for _ in 0..100_000 {
    report = referee.tick(allowance)
    events.extend(report.events)
    if report.is_at_rest { return events }
  }

  panic("the world never came to rest")
}

test "every rule holds, however edits and ticks are mixed" (seed: u64) {
  set_time_limit(120s)
  var rng = random.new(seed), referee = any_referee(edit rng)
  edit_at_random(edit referee, edit rng, rng.below(90))
  most_work = [5, 30, 200, 1000][rng.below(4)]
  for _ in 0..80 {
    if rng.below(3) == 0 { edit_at_random(edit referee, edit rng, 1 + rng.below(3)) }
    if rng.below(8) == 0 { referee.clear_rubble(any_cell(edit rng)) }
    _ = referee.tick(u32(rng.below(most_work)))
  }

  _ = finish(edit referee, plenty)
}

test "the allowance changes when things happen, and not what happens" (seed: u64) {
  set_time_limit(120s)
  var rng = random.new(seed), fast = any_referee(edit rng), slow = copy fast
  allowance = u32(1 + rng.below(12))
  for count in [50, 5, 20] {
    for _ in 0..count {
      cell = any_cell(edit rng)
      material = any_material(edit rng)
      fast.toggle(cell, material)
      slow.toggle(cell, material)
    }

    expect finish(edit slow, allowance) == finish(edit fast, plenty)
  }
}

test "every rule holds when many blocks go at once, as in a blast" (seed: u64) {
  set_time_limit(120s)
  var rng = random.new(seed), referee = any_referee(edit rng)
  for _ in 0..6 {
    for _ in 0..40 {
      cell = any_cell(edit rng)
      if not referee.world.is_standing(cell) { referee.toggle(cell, stone) }
    }

    _ = finish(edit referee, plenty)
    for _ in 0..25 {
      cell = any_cell(edit rng)
      if referee.world.is_standing(cell) { referee.toggle(cell, stone) }
    }

    _ = finish(edit referee, plenty)
  }
}

test "after one edit to a world at rest, every chain ends at that edit" (seed: u64) {
  set_time_limit(120s)
  var rng = random.new(seed), referee = any_referee(edit rng)
  allowance = [u32(7), plenty][rng.below(2)]
  edit_at_random(edit referee, edit rng, 60)
  _ = finish(edit referee, plenty)
  for _ in 0..40 {
    cell = any_cell(edit rng)
    reason: Reason = if referee.world.is_standing(cell) { :removed } else { :placed }
    referee.toggle(cell, any_material(edit rng))
    for event in finish(edit referee, allowance) {
      if event is :released(collapse) { expect collapse.chain.last() == Failure { cell, reason } }
    }
  }
}

// Whether a block in this cell would only touch one other, and so couldn't change any path.
fn is_dead_end(world: World, cell: Cell) -> Bool {
  cell.y > 0
    and not world.is_standing(cell)
    and around(cell).count(next => world.is_standing(next)) == 1
}

test "a speck of dust isn't blamed for weight that another edit put on a block" (seed: u64) {
  set_time_limit(120s)
  dust = Material { weight: 1e-6, strength: 1, bending_strength: 1, endurance: 1 }
  var rng = random.new(seed)
  kinds = marked(any_heaping(edit rng)) + [dust]
  var calm = World.new(kinds, any_settings(edit rng))
  for _ in 0..150 {
    cell = any_cell(edit rng)
    if not calm.is_standing(cell) { calm.place(cell, any_material(edit rng)) }
    _ = settle(edit calm)
  }

  for _ in 0..400 {
    cell = any_cell(edit rng)
    speck = at(rng.below(6), rng.below(7), rng.below(4) - 1)
    if not is_dead_end(calm, speck) { continue }

    var world = copy calm
    if world.is_standing(cell) {
      world.remove(cell)
    } else {
      world.place(cell, any_material(edit rng))
    }

    if not is_dead_end(world, speck) { continue }
    world.place(speck, MaterialId(materials.size))
    _ = world.tick(plenty)
    checked = copy world
    for event in settle(edit world) {
      :released(collapse) = event else continue
      [.., first, last] = collapse.chain else continue
      if last.cell != speck or first.reason is not :overloaded { continue }
      expect block_at(checked, first.cell).load < (calm.block(first.cell)?.load else 0.0) + 0.01
    }
  }
}
