// A slow model of the falling blocks, as README.md describes them. It follows the events, works out
// each block's weight and run-up for itself, and calls none of the library's code.

import /engine/cell { Cell }
import /engine/events { ChunkBlock, ChunkId, Debris, Fall }
import /engine/material { MaterialId }
import /roof { FallingChunk, Settings }

pub data Faller { material: MaterialId, weight: F64, cells_dropped: Int = 0 }

data Flight { speed: F64 = 0, drop: F64 = 0 }

// A falling block that has got to a cell, where it has yet to be seen to meet anything.
data Arrival {
  block: ChunkBlock,
  // The player has built there since, and no event says whether that was in time to be hit.
  is_built_on: Bool = false,
}

pub type PlainSky {
  settings: Settings,
  blocks: Map<ChunkBlock, Faller> = Map(),
  // The chunks that have been released, and haven't landed.
  flights: Map<ChunkId, Flight> = Map(),
  arrivals: Map<Cell, Arrival> = Map(),
  released: Size = 0,
}

pub fn PlainSky.new(settings: Settings) -> PlainSky { PlainSky { settings } }

pub fn PlainSky.block_count(self) -> Size { @blocks.size }

pub fn PlainSky.chunks(self) -> List<ChunkId> { @flights.keys() }

pub fn PlainSky.origins(self, chunk: ChunkId) -> List<Cell> {
  @blocks.keys().filter(block => block.chunk == chunk).map(block => block.origin)
}

pub fn PlainSky.loosen(edit self, block: ChunkBlock, material: MaterialId, weight: F64) {
  expect not @blocks.has(block) and block.chunk == @released
  @blocks[block] = Faller { material, weight }
}

pub fn PlainSky.release(edit self, chunk: ChunkId) {
  expect chunk == @released
  @released += 1
  @flights[chunk] = Flight {}
}

pub fn PlainSky.fall(edit self, fall: Fall) {
  before = @flights[fall.chunk]
  speed = min(before.speed + F64(@settings.gravity), 1.0)
  expect fall.drop == before.drop + speed
  @flights[fall.chunk] = Flight { speed, drop: fall.drop }
  if fall.drop.ceil() == before.drop.ceil() { return }

  depth = fall.drop.ceil().to_int() else panic("a drop is finite")
  for origin in @origins(fall.chunk) {
    block = ChunkBlock { chunk: fall.chunk, origin }
    @arrivals[Cell { ..origin, y: i32(origin.y - depth) }] = Arrival { block }
  }
}

pub fn PlainSky.build_on(edit self, cell: Cell) {
  if edit @arrivals.get(cell) is some(arrival) { arrival.is_built_on = true }
}

// Returns the force of the block that's entering a cell. There has to be one.
pub fn PlainSky.force_on(self, cell: Cell) -> F64 {
  expect @arrivals.has(cell)
  faller = @blocks[@arrivals[cell].block]
  faller.weight * (1.0 + F64(@settings.impact) * F64(faller.cells_dropped))
}

// The block that's entering a cell has broken one of this weight. Returns its chunk.
pub fn PlainSky.break_through(edit self, cell: Cell, weight: F64) -> ChunkId {
  arrival = @arrivals.swap_remove(cell) else panic("nothing fell on {cell}")
  @blocks[arrival.block].weight += weight
  @blocks[arrival.block].cells_dropped = 0
  arrival.block.chunk
}

// Whether the block directly above this one in its chunk has already met something.
pub fn PlainSky.is_overtaken(self, debris: Debris) -> Bool {
  origin = Cell { ..debris.origin, y: debris.origin.y + 1 }
  @blocks.has(ChunkBlock { chunk: debris.chunk, origin }) and not @arrivals.has(debris.cell)
}

// Returns the block that has shattered or heaped.
pub fn PlainSky.stop(edit self, debris: Debris) -> Faller {
  block = ChunkBlock { chunk: debris.chunk, origin: debris.origin }
  expect @arrivals.swap_remove(Cell { ..debris.cell, y: debris.cell.y - 1 })?.block == block
  @blocks.swap_remove(block) else panic("{block} isn't falling")
}

// Lets the blocks that met nothing fall on, and returns the cells that must have been empty.
pub fn PlainSky.pass_through(edit self) -> List<Cell> {
  var cells = List<Cell>()
  for cell, arrival in replace(edit @arrivals, Map()) {
    @blocks[arrival.block].cells_dropped += 1
    if not arrival.is_built_on { cells.push(cell) }
  }

  cells
}

pub fn PlainSky.land(edit self, chunk: ChunkId) {
  expect @flights.swap_remove(chunk) is not none and @origins(chunk).is_empty()
}

// Compares the model with what the game is told to draw.
pub fn PlainSky.check_drawing(self, chunks: [FallingChunk]) {
  var drawn = Map<ChunkBlock, MaterialId>()
  for chunk in chunks {
    expect chunk.drop == (@flights.get(chunk.id)?.drop else 0.0)
    for block in chunk.blocks {
      drawn[ChunkBlock { chunk: chunk.id, origin: block.origin }] = block.material
    }
  }

  expect drawn == Map.of_pairs(@blocks.map((block, faller) => (block, faller.material)))
  expect chunks.sum(chunk => chunk.blocks.size) == @blocks.size
  expect @chunks().all(id => chunks.any(chunk => chunk.id == id))
}
