// Plays the game's part. It keeps its own copy of the world from the edits and the events alone,
// and checks each rule in NOTES.md against that copy.

import ./helpers { block_at, is_close, materials, new_world, settings }
import ./plain { PlainBlock, around, reaches, strains }
import /engine/cell { Cell }
import /engine/events { ChunkId, Event, Failure }
import /engine/material { MaterialId }
import /roof { Census, Report, World }

data Standing { material: MaterialId, stress: F64 = 0, warned_at: Int? = none }

pub type Referee {
  pub readonly world: World = new_world(),
  standing: Map<Cell, Standing> = Map(),
  falling: Set<(ChunkId, Cell)> = Set(),
  history: Set<Failure> = Set(),
  ticks: Int = 0,
  placed: Size = 0,
  rubble: Size = 0,
}

pub fn Referee.new() -> Referee { Referee {} }

// Removes the block that's in a cell, or places one if it's empty.
pub fn Referee.toggle(edit self, cell: Cell, material: MaterialId) {
  if @standing.swap_remove(cell) is none {
    @world.place(cell, material)
    @standing[cell] = Standing { material }
    @history.add(Failure { cell, reason: :placed })
    @placed += 1
  } else {
    @world.remove(cell)
    @history.add(Failure { cell, reason: :removed })
    @rubble += 1
  }
}

pub fn Referee.clear_rubble(edit self, cell: Cell) {
  if @standing.has(cell) { @world.clear_rubble(cell) }
}

pub fn Referee.tick(edit self, allowance: u32) -> Report {
  @ticks += 1
  report = @world.tick(allowance)
  expect report.work <= allowance and report.events.size <= 2 * report.work
  for event in report.events { @follow(event) }

  census = Census {
    placed: @placed,
    standing: @standing.size,
    falling: @falling.size,
    rubble: @rubble,
  }

  expect @world.census() == census
  expect census.placed == census.standing + census.falling + census.rubble
  drawn = @world.falling().flat_map(chunk => chunk.blocks.map(block => (chunk.id, block.origin)))
  expect Set.of(drawn) == @falling
  if report.is_checked { @check_building() }
  if report.is_at_rest {
    expect @falling.is_empty() and @standing.all((_, block) => block.stress <= 1.0)
  }

  report
}

fn Referee.follow(edit self, event: Event) {
  match event {
    :stressed(change) => @standing[change.cell].stress = change.level
    :warned(cell) => {
      expect @standing[cell].stress > 1.0 and @standing[cell].warned_at is none
      @standing[cell].warned_at = @ticks
    }
    :eased(cell) => {
      expect @standing[cell].stress <= 1.0 and @standing[cell].warned_at is not none
      @standing[cell].warned_at = none
    }
    :cracked(change) => expect @standing[change.cell].warned_at is not none
    :broke(failure) => @follow_break(failure)
    :loosened(block) => {
      expect @standing.has(block.origin) and not reaches(@blocks()).has(block.origin)
      expect not @falling.has((block.chunk, block.origin))
      @standing.swap_remove(block.origin)
      @falling.add((block.chunk, block.origin))
    }
    :released(collapse) => {
      expect collapse.block_count == @falling.count(((chunk, _)) => chunk == collapse.chunk)
      expect not collapse.chain.is_empty()
      for at, failure in collapse.chain {
        expect @history.has(failure)
        expect (failure.reason is :placed | :removed) == (at == collapse.chain.size - 1)
      }
    }
    :fell(fall) => expect @falling.any(((chunk, _)) => chunk == fall.chunk)
    :shattered(debris) => {
      expect debris.cell.y == 0 or @standing.has(Cell { ..debris.cell, y: debris.cell.y - 1 })
      expect @falling.swap_remove((debris.chunk, debris.origin))
      @rubble += 1
    }
    :landed(landed) => expect not @falling.any(((chunk, _)) => chunk == landed)
  }
}

fn Referee.follow_break(edit self, failure: Failure) {
  block = @standing.swap_remove(failure.cell) else panic("a block broke that wasn't standing")
  expect not materials[block.material].is_ground
  if failure.reason is :struck {
    cell = failure.cell
    expect @falling.any(
      ((_, origin)) => origin.x == cell.x and origin.z == cell.z and origin.y > cell.y
    )
  } else {
    expect failure.reason is :overloaded and block.stress > 1.0
    expect block.warned_at is some(tick) and @ticks - tick >= settings.warning_ticks
  }

  @history.add(failure)
  @rubble += 1
}

fn Referee.blocks(self) -> Map<Cell, PlainBlock> {
  Map.of_pairs(@standing.map((cell, block) => {
    (
      cell,
      PlainBlock {
        material: materials[block.material],
        rubble: @world.block(cell)?.rubble_weight else 0.0,
      },
    )
  }))
}

fn Referee.check_building(self) {
  blocks = @blocks()
  expect reaches(blocks).size == blocks.size

  var weight = 0.0, on_the_ground = 0.0
  for cell, strain in strains(blocks) {
    block = block_at(@world, cell)
    expect is_close(block.load, strain.load) and is_close(block.stress, strain.stress)
    expect block.material == @standing[cell].material and block.stress == @standing[cell].stress
    expect block.is_warning == (block.stress > 1.0)
    expect block.is_warning == (@standing[cell].warned_at is not none)
    weight += F64(blocks[cell].material.weight) + block.rubble_weight
    if cell.y == 0 or blocks[cell].material.is_ground { on_the_ground += block.load }
  }

  expect is_close(on_the_ground, weight)
}
