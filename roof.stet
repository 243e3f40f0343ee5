// Passes weight through a player's block building, and brings down what can't hold.

part engine/jobs

// A panic would end the player's game, so every index and sum in the library has to be proved.
must only panic explicitly

import ./engine/building { Building }
import ./engine/cause { Cause, caused_by_player }
import ./engine/cell { Cell, Side }
import ./engine/events {
  ChunkBlock, ChunkId, Collapse, Event, Failure, crushed_cell, follow_all, is_edit,
  leads_to_an_edit,
}
import ./engine/material { Material, MaterialId, is_positive, is_zero_or_more }
import ./engine/paths { Rank, found_means_connected, nothing_floats }
import ./engine/sky { Chunk, Sky }

pub data Settings {
  // How much speed a chunk gains in a tick, in cells per tick. It never falls faster than 1.
  gravity: F32,
  // A falling block strikes with its weight, and with this many times more for each cell it has
  // dropped.
  impact: F32,
  // The fewest ticks from an overloaded block's warning to its break or its crumbling. It can't
  // be 0.
  warning_ticks: u32,
}

// Why a world couldn't be made.
pub type SetupError =
  // The material at this position has a number that's negative or not finite, or a strength or an
  // endurance of 0.
  | bad_material(Size)
  // A setting is negative or not finite, or is 0 and mustn't be.
  | bad_settings

// Why an edit was refused. A refused edit changes nothing.
pub type EditError = unknown_material | underground | occupied | no_block | bad_weight

// Where all the blocks are. The last three add up to the first.
pub data Census { placed: Size, standing: Size, falling: Size, rubble: Size }

// A standing block, as of the last time that it was checked.
pub data Block {
  material: MaterialId,
  // The weight on it, including its own.
  load: F64,
  // How much of that is rubble that has landed on it.
  rubble_weight: F64,
  // Over 1 is overloaded.
  stress: F64,
  // From 0 to 1. At 1 it breaks or crumbles, if it's overloaded and has given its whole warning.
  cracks: F64,
  is_warning: Bool,
  // A heap only rests on what's beneath it, and only holds what's on top. It has no stress or
  // cracks.
  is_heap: Bool,
  // The weight that the game last set on it. The load includes it from the next check.
  burden: F64,
}

pub data FallingBlock { origin: Cell, material: MaterialId }

// Draw each block `drop` cells below its origin.
pub data FallingChunk { id: ChunkId, drop: F64, blocks: List<FallingBlock> }

pub data Report {
  // What happened, in order.
  events: List<Event>,
  // How many steps of the allowance were used.
  work: Size,
  // Whether checking has finished. If so, every standing block has a connection to the ground, and
  // every stress is up to date.
  is_checked: Bool,
  // If this is true, nothing more will happen until the next edit.
  is_at_rest: Bool,
}

pub type World {
  settings: Settings,
  building: Building,
  sky: Sky = Sky.new(),
  loosening: Loosening? = none,
  next_chunk: ChunkId = 0,
  // Whether a round is under way. Between ticks, that means that the last one ran out of allowance.
  is_behind: Bool = false,
  placed: Size = 0,
  rubble: Size = 0,
}
  claim @building.cracks.warning_rounds == @settings.warning_ticks and @settings.warning_ticks > 0
  // **No block goes missing.**
  claim @placed
    == @building.block_count() + @sky.block_count + (@loosening?.chunk.pieces.size else 0) + @rubble
  claim every chunk in @sky.chunks.items() { chunk.is_made_of(@building.loads.materials.size) }
  claim if @loosening is some(loosening) {
    loosening.chunk.is_made_of(@building.loads.materials.size)
  }
  claim @is_behind or not @sky.has_piece_to_try()
  // Only a tick can start a warning or move time on.
  claim every pub method except [tick] { @building.is_fair(old @building, [], []) }

// Returns settings for blocks of one meter, at 60 ticks a second.
export fn default_settings() -> Settings {
  Settings { gravity: 9.8 / (60.0 * 60.0), impact: 4, warning_ticks: 90 }
}

// Makes an empty world. A block's material is given by its position in `materials`.
export fn World.new(materials: [Material], settings: Settings) -> World fails SetupError {
  if materials.find_where(material => not material.is_valid()) is some(at) {
    fail :bad_material(at)
  }

  if not is_positive(settings.gravity) or settings.warning_ticks == 0 { fail :bad_settings }
  if not is_zero_or_more(settings.impact) { fail :bad_settings }
  World { settings, building: Building.new(materials, settings.warning_ticks) }
}

// Adds a solid block. Later ticks find out whether it can stay there.
export fn World.place(edit self, cell: Cell, material: MaterialId) fails EditError {
  claim succeeds
    == (material < old @building.loads.materials.size
      and cell.y >= 0
      and not old @is_standing(cell))
  claim if fails {
    identical(self, old self)
  } else {
    @placed == old @placed + 1
      and @rubble == old @rubble
      and @block(cell)?.material == material
      and @building.contents(cell) is :solid
      and @block(cell)?.burden == 0.0
  }

  claim every other: Cell {
    @is_standing(other) == ((old self).is_standing(other) or (succeeds and other == cell))
  }

  if material >= @building.loads.materials.size { fail :unknown_material }
  if cell.y < 0 { fail :underground }
  if @building.find(cell) is not none { fail :occupied }

  _ = @building.add(cell, material, is_heap: false, cause: caused_by_player(cell, :placed))
  @placed += 1
  if edit @loosening is some(loosening) { loosening.newcomers.add(cell) }
}

// Removes a standing block, which is then counted as rubble.
export fn World.remove(edit self, cell: Cell) fails EditError {
  claim succeeds == old @is_standing(cell)
  claim if fails {
    identical(self, old self)
  } else {
    @placed == old @placed and @rubble == old @rubble + 1
  }

  claim every other: Cell {
    @is_standing(other) == ((old self).is_standing(other) and other != cell)
  }

  id = @building.find(cell) else fail :no_block
  @building.remove(id, caused_by_player(cell, :removed))
  @rubble += 1
}

// Takes the weight of rubble off a standing block. The rubble is still counted.
export fn World.clear_rubble(edit self, cell: Cell) fails EditError {
  claim succeeds == old @is_standing(cell)
  claim if fails { identical(self, old self) }
  claim @placed == old @placed and @rubble == old @rubble
  claim every other: Cell { @is_standing(other) == (old self).is_standing(other) }
  claim every other: Cell {
    identical(@block(other)?.burden, (old self).block(other)?.burden)
  }

  @building.clear_rubble(@building.find(cell) else fail :no_block)
}

// Sets the weight of whatever the game has resting on a standing block, such as a cart. It replaces
// the block's burden, so 0 takes that off, and it can't be negative or not finite. Setting the
// burden that a block already has costs no steps. A burden is gone when its block leaves its cell.
export fn World.set_burden(edit self, cell: Cell, weight: F32) fails EditError {
  claim succeeds == (old @is_standing(cell) and weight.is_finite() and weight >= 0.0)
  claim if not old @is_standing(cell) { fails :no_block } else { succeeds or fails :bad_weight }
  claim if fails or old @block(cell)?.burden == F64(weight) { identical(self, old self) }
  claim if succeeds { @block(cell)?.burden == F64(weight) }

  // **A burden is only weight,** and it arrives gently. Nothing else changes until the next check.
  claim @census() == old @census()
  claim every other: Cell {
    if (old self).block(other) is some(before) {
      @block(other) is some(after) and identical(after, Block {
        ..before,
        burden: if other == cell { after.burden } else { before.burden },
      })
    } else {
      not @is_standing(other)
    }
  }

  id = @building.find(cell) else fail :no_block
  if not is_zero_or_more(weight) { fail :bad_weight }
  @building.set_burden(id, weight)
}

// Moves the world on by one tick, in at most `allowance` steps. A step deals with one block or one
// chunk. If that isn't enough, later ticks finish this one's work before time moves on again.
export fn World.tick(edit self, allowance: u32) -> Report {
  // **Nothing floats.**
  claim if result.is_checked {
    every cell: Cell {
      if @is_standing(cell) { @building.paths.is_connected(cell) }
    }
  } by {
    if result.is_checked { nothing_floats(@building.paths) }
  }

  // No heap hangs in the air, and no block stands that has only heaps beside it and over it.
  claim if result.is_checked {
    every cell: Cell {
      if @is_standing(cell) { @building.is_borne(cell) }
    }
  }

  // **A tick keeps to its allowance,** and only stops short of it when checking has finished.
  claim World.do_step.calls.size == result.work
  claim result.work <= allowance and (result.work == allowance or result.is_checked)
  claim @placed == old @placed

  // **No cell changes unannounced,** and each change that's announced was possible, and was made.
  claim every cell: Cell {
    follow_all(result.events, cell, (old @building).contents(cell)) == @building.contents(cell)
  }

  // **Nothing breaks by surprise.** A tick is at most one round, and a block that crumbles, or
  // breaks without a blow, has been warning for `warning_ticks` rounds, since a tick that reported
  // it.
  claim @building.cracks.round <= old @building.cracks.round + 1
  claim every event in result.events {
    if crushed_cell(event) is some(cell) {
      (old @building).warned_at(cell) is some(start)
        and @building.cracks.round - start >= @settings.warning_ticks
    }
  }

  // **A collapse can be explained.**
  claim every event in result.events {
    if event is :released(collapse) { leads_to_an_edit(collapse.chain) }
  }

  // A block that's called struck had a falling block right on top of it when the tick began.
  claim every event in result.events {
    if event is :broke(failure) and failure.reason is :struck {
      (old @sky).hangs_over(failure.cell)
    }
  }

  claim every cell: Cell {
    if @building.warned_at(cell) is some(start) {
      (old @building).warned_at(cell) == start
        or (start == @building.cracks.round and result.events.has(:warned(cell)))
    }
  }

  if not @is_behind { @begin_round() }
  @is_behind = true

  spec before = @building
  spec sky_before = @sky
  var events = List<Event>(), work: Size = 0
  while work < allowance and @next_job() is some(job) {
    invariant @building.is_fair(before, events, [])

    // The game's picture is in step after every step.
    invariant every cell: Cell {
      follow_all(events, cell, before.contents(cell)) == @building.contents(cell)
    }

    invariant @sky.threatens_no_more_than(sky_before)

    // Threats only go away, so each blow so far was threatened when the tick began.
    invariant every event in events {
      if event is :broke(failure) and failure.reason is :struck {
        sky_before.threatens(failure.cell)
      }
    }

    @do_step(job, edit events)
    work += 1
  }

  @is_behind = @next_job() is not none
  is_at_rest = not @is_behind and @sky.block_count == 0 and @building.cracks.is_quiet()
  Report { events, work, is_checked: @checking_job() is none, is_at_rest }
}

export fn World.is_standing(self, cell: Cell) -> Bool { @building.find(cell) is not none }

// Returns the block that stands in a cell, if there is one.
export fn World.block(self, cell: Cell) -> Block? {
  claim (result is not none) == @is_standing(cell)
  claim if result is some(block) { block.is_warning == (block.stress > 1.0) }
  claim if result is some(block) { block.is_heap == (@building.contents(cell) is :heap) }
  claim if result is some(block) and block.is_heap { block.stress == 0.0 and block.cracks == 0.0 }

  id = try @building.find(cell)
  bearing = @building.loads.bearing(id)
  Block {
    material: bearing.material,
    load: bearing.load,
    rubble_weight: bearing.rubble,
    stress: bearing.stress,
    cracks: @building.cracks.damage(id),
    is_warning: @building.cracks.is_warning(id),
    is_heap: @building.paths.is_heap(id),
    burden: bearing.burden,
  }
}

// Returns a copy of every falling chunk, including one that's still coming loose.
export fn World.falling(self) -> List<FallingChunk> {
  var chunks = @sky.chunks.map(describe)
  if @loosening is some(loosening) and not loosening.chunk.pieces.is_empty() {
    chunks.push(describe(loosening.chunk))
  }

  chunks
}

fn describe(chunk: Chunk) -> FallingChunk {
  blocks =
    chunk.pieces.map(piece => FallingBlock { origin: piece.origin, material: piece.material })
  FallingChunk { id: chunk.id, drop: chunk.drop, blocks }
}

export fn World.census(self) -> Census {
  claim result.placed == @placed
    and result.placed == result.standing + result.falling + result.rubble

  falling = @sky.block_count + (@loosening?.chunk.pieces.size else 0)
  Census { placed: @placed, standing: @building.block_count(), falling, rubble: @rubble }
}
