// Plays the game's part. It keeps its own copy of the world from the edits and the events alone,
// and checks each rule in NOTES.md against that copy.

import random
import ./draws { Edit, any_heaping, any_settings }
import ./helpers { block_at, is_close, marked, materials }
import ./inquest { Inquest }
import ./plain { PlainBlock, Strain, place_in_line, reaches, rounded, strains }
import ./plain_sky { Faller, PlainSky }
import /engine/cell { Cell }
import /engine/events { ChunkId, Debris, Event, Failure, Level }
import /engine/material { MaterialId }
import /roof { Census, Report, Settings, World }

data Standing {
  material: MaterialId,
  rubble: F64 = 0,
  burden: F64 = 0,
  stress: F64 = 0,
  // The stress that a blow adds for each unit of its force, as of the last check.
  fragility: F64,
  cracks: F64 = 0,
  warning: Warning? = none,
  is_heap: Bool = false,
}

// The tick that a warning began in, and how many times the block has cracked since.
data Warning { tick: Int, rounds: Int = 0 }

fn Standing.weight(self) -> F64 { F64(materials[@material].weight) + @rubble }

fn Standing.is_ready_to_break(self, settings: Settings) -> Bool {
  @cracks == 1.0 and @warning is some(warning) and warning.rounds >= settings.warning_ticks
}

fn Standing.stress_under_blow(self, force: F64) -> F64 { rounded(@stress + force * @fragility) }

pub type Referee {
  settings: Settings,
  heaping: List<MaterialId>,
  pub readonly world: World,
  standing: Map<Cell, Standing> = Map(),
  sky: PlainSky,
  inquest: Inquest = Inquest.new(),
  ticks: Int = 0,
  // Whether the last tick left no work for the next.
  has_caught_up: Bool = true,
  // Whether the last tick left the building checked.
  is_checked: Bool = true,
  placed: Size = 0,
  rubble: Size = 0,
}

pub fn Referee.new(settings: Settings, heaping: [MaterialId]) -> Referee {
  Referee {
    settings,
    heaping,
    world: World.new(marked(heaping), settings),
    sky: PlainSky.new(settings),
  }
}

pub fn any_referee(edit rng: random.Rng) -> Referee {
  settings = any_settings(edit rng)
  Referee.new(settings, any_heaping(edit rng))
}

pub fn Referee.apply(edit self, change: Edit) {
  match change {
    :toggle(cell, material) => @toggle(cell, material)
    :burden(cell, weight) => @set_burden(cell, weight)
  }
}

fn Referee.toggle(edit self, cell: Cell, material: MaterialId) {
  if @standing.swap_remove(cell) is none {
    @world.place(cell, material)
    @standing[cell] = Standing { material, fragility: 1.0 / F64(materials[material].strength) }
    @sky.build_on(cell)
    @inquest.edit_block(Failure { cell, reason: :placed }, not @is_checked)
    @placed += 1
  } else {
    @world.remove(cell)
    @inquest.edit_block(Failure { cell, reason: :removed }, not @is_checked)
    @rubble += 1
  }
}

pub fn Referee.clear_rubble(edit self, cell: Cell) {
  edit block = @standing.get(cell) else return
  block.rubble = 0
  @world.clear_rubble(cell)
}

fn Referee.set_burden(edit self, cell: Cell, weight: F32) {
  edit block = @standing.get(cell) else return
  @world.set_burden(cell, weight)
  @inquest.change_burden(cell, block.burden, weight, not @is_checked)
  block.burden = weight
}

pub fn Referee.tick(edit self, allowance: u32) -> Report {
  @ticks += 1
  flying = @sky.chunks()
  groaning = @standing.filter((_, block) => block.warning is not none).keys()
  report = @world.tick(allowance)
  expect report.work <= allowance and report.events.size <= 2 * report.work
  for event in report.events { @follow(event) }

  has_caught_up = report.work < allowance or report.is_at_rest
  @check_pace(report.events, flying, groaning, @has_caught_up and has_caught_up)
  @has_caught_up = has_caught_up
  if has_caught_up {
    @pass_through()
    expect report.is_checked and not @standing.any((_, block) => block.is_ready_to_break(@settings))
  }

  census = Census {
    placed: @placed,
    standing: @standing.size,
    falling: @sky.block_count(),
    rubble: @rubble,
  }

  expect @world.census() == census
  expect census.placed == census.standing + census.falling + census.rubble
  @sky.check_drawing(@world.falling())
  for cell, block in @standing { expect block_at(@world, cell).burden == block.burden }
  @is_checked = report.is_checked
  if report.is_checked { @check_building() }
  if report.is_at_rest {
    expect @sky.block_count() == 0 and @standing.all((_, block) => block.stress <= 1.0)
  }

  report
}

// Ticks until nothing more will happen, and returns all that did.
pub fn Referee.settle(edit self, allowance: u32) -> List<Event> {
  var events = List<Event>()
  for _ in 0..100_000 {
    report = @tick(allowance)
    events.extend(report.events)
    if report.is_at_rest { return events }
  }

  panic("the world never came to rest")
}

// A tick moves each chunk and cracks each block once at most, and moves chunks in the order in
// which they came loose. If all of its work fits, it leaves none out.
fn Referee.check_pace(self, events: [Event], flying: [ChunkId], groaning: [Cell], is_whole: Bool) {
  moved = events.filter_map(event => if event is :fell(fall) { fall.chunk } else { none })
  cracked = events.filter_map(event => if event is :cracked(change) { change.cell } else { none })
  expect Set.of(moved).size == moved.size and Set.of(flying).has_all(Set.of(moved))
  expect moved.is_sorted() and Set.of(cracked).size == cracked.size
  if not is_whole { return }

  expect moved.size == flying.size
  for cell in groaning {
    is_still_groaning = @standing.get(cell)?.warning is some(warning) and warning.tick < @ticks
    expect cracked.has(cell) or not is_still_groaning
  }
}

fn Referee.follow(edit self, event: Event) {
  // Any other event shows that the last chunk to move has met all that it's going to.
  if event is not :broke(Failure { reason: :struck, .. }) | :shattered(_) | :heaped(_) {
    @pass_through()
  }

  match event {
    :stressed(change) => {
      @inquest.change_stress(change.cell, change.level)
      @standing[change.cell].stress = change.level
    }
    :warned(cell) => {
      expect @standing[cell].stress > 1.0 and @standing[cell].warning is none
      @standing[cell].warning = Warning { tick: @ticks }
    }
    :eased(cell) => {
      expect @standing[cell].stress <= 1.0 and @standing[cell].warning is not none
      @standing[cell].warning = none
    }
    :cracked(change) => @follow_crack(change)
    :broke(failure) => @follow_break(failure)
    :loosened(block) => {
      expect @standing.has(block.origin) and not reaches(@blocks()).has(block.origin)
      @sky.loosen(block, @standing[block.origin].material, @standing[block.origin].weight())
      @standing.swap_remove(block.origin)
      @inquest.loosen(block)
    }
    :released(collapse) => {
      expect collapse.block_count == @sky.origins(collapse.chunk).size
      @sky.release(collapse.chunk)
      @inquest.release(collapse)
      for at, failure in collapse.chain {
        expect (failure.reason is :placed | :removed | :burdened) == (at == collapse.chain.size - 1)
      }
    }
    :fell(fall) => @sky.fall(fall)
    :shattered(debris) | :heaped(debris) => @follow_stop(debris, event is :heaped(_))
    :crumbled(cell) => @follow_crumble(cell)
    :landed(chunk) => @sky.land(chunk)
  }
}

// A falling block only passes through a cell without an event if the cell is empty.
fn Referee.pass_through(edit self) {
  for cell in @sky.pass_through() { expect cell.y >= 0 and not @standing.has(cell) }
}

fn Referee.follow_crack(edit self, change: Level) {
  edit block = @standing[change.cell]
  edit warning = block.warning else panic("{change.cell} cracked without a warning")
  expect warning.tick < @ticks
  warning.rounds += 1
  growth = block.stress / F64(materials[block.material].endurance)
  block.cracks = min(rounded(block.cracks + growth), 1.0)
  expect change.level == block.cracks
}

fn Referee.follow_stop(edit self, debris: Debris, is_heap: Bool) {
  floor = Cell { ..debris.cell, y: debris.cell.y - 1 }
  force = @sky.force_on(floor)
  Faller { material, weight, .. } = @sky.stop(debris)
  expect is_heap == (@heaping.has(material) and not @standing.has(debris.cell))
  expect not (@heaping.has(material) and @sky.is_overtaken(debris))
  if is_heap {
    rubble = weight - F64(materials[material].weight)
    @standing[debris.cell] = Standing { material, rubble, fragility: 0, is_heap }
    @inquest.heap(debris.cell, debris.chunk)
  } else {
    @rubble += 1
  }

  if debris.cell.y == 0 { return }

  edit block = @standing.get(floor) else panic("nothing was there to stop {debris}")
  stress = block.stress_under_blow(force)
  expect materials[block.material].is_ground or block.is_heap or stress <= 1.0
  if is_heap { return }
  block.rubble += weight
  @inquest.land_on(floor, debris.chunk)
}

fn Referee.follow_break(edit self, failure: Failure) {
  if failure.reason is not :struck { @check_turn(failure.cell) }

  block = @standing.swap_remove(failure.cell) else panic("a block broke that wasn't standing")
  expect not materials[block.material].is_ground and not block.is_heap
  if failure.reason is :struck {
    stress = block.stress_under_blow(@sky.force_on(failure.cell))
    expect stress > 1.0
    @inquest.break_by_blow(failure, @sky.break_through(failure.cell, block.weight()))
  } else {
    expect failure.reason is :overloaded and not @heaping.has(block.material)
    @inquest.break_by_overload(failure)
  }

  @rubble += 1
}

fn Referee.follow_crumble(edit self, cell: Cell) {
  @check_turn(cell)
  Standing { material, rubble, burden, is_heap, .. } = @standing[cell]
  expect @heaping.has(material) and not is_heap
  @standing[cell] = Standing { material, rubble, burden, fragility: 0, is_heap: true }
  @inquest.crumble(cell)
}

// A block only breaks or crumbles by overload once the building has been checked, it has given its
// whole warning, and no other that's ready is more stressed, or ties with it and is ahead in line.
fn Referee.check_turn(edit self, cell: Cell) {
  _ = @check_stresses()
  block = @standing[cell]
  expect block.stress > 1.0 and block.is_ready_to_break(@settings)
  expect block.warning is some(warning) and @ticks - warning.tick >= @settings.warning_ticks
  for other_cell, other in @standing {
    if not other.is_ready_to_break(@settings) { continue }
    expect other.stress <= block.stress
    expect other.stress < block.stress or place_in_line(cell) <= place_in_line(other_cell)
  }
}

fn Referee.blocks(self) -> Map<Cell, PlainBlock> {
  Map.of_pairs(@standing.map((cell, block) => {
    (
      cell,
      PlainBlock {
        material: materials[block.material],
        rubble: block.rubble,
        burden: block.burden,
        is_heap: block.is_heap,
      },
    )
  }))
}

// Call this whenever a check has finished, even in the middle of a tick. It returns the model's
// answer.
fn Referee.check_stresses(edit self) -> Map<Cell, Strain> {
  blocks = @blocks()
  expect reaches(blocks).size == blocks.size
  @inquest.close(blocks)

  expected = strains(blocks)
  for cell, strain in expected {
    expect is_close(@standing[cell].stress, strain.stress)
    @standing[cell].fragility = strain.fragility
  }

  expected
}

fn Referee.check_building(edit self) {
  var weight = 0.0, on_the_ground = 0.0
  for cell, strain in @check_stresses() {
    block = block_at(@world, cell)
    expect is_close(block.load, strain.load) and is_close(block.stress, strain.stress)
    expect block.material == @standing[cell].material and block.stress == @standing[cell].stress
    expect block.is_warning == (block.stress > 1.0)
    expect block.is_warning == (@standing[cell].warning is not none)
    expect block.rubble_weight == @standing[cell].rubble and block.cracks == @standing[cell].cracks
    expect block.is_heap == @standing[cell].is_heap
    weight += @standing[cell].weight() + @standing[cell].burden
    if cell.y == 0 or materials[block.material].is_ground { on_the_ground += block.load }
  }

  expect is_close(on_the_ground, weight)
}
