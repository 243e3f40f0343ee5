// The falling chunks. A chunk drops straight down and comes apart as it goes: each block that's
// stopped turns to rubble or a heap, and the others fall on.

part columns

import ./cause { Cause }
import ./cell { Cell, Side }
import ./events { ChunkId, Debris, Event, Fall }
import ./material { MaterialId }

// One block of a chunk.
pub data Piece {
  origin: Cell,
  material: MaterialId,
  // This includes the rubble that it carries, and all that it has broken through.
  weight: F64,
  // How many cells it has dropped since it came loose, or last broke a block.
  run_up: Size = 0,
}

pub data Chunk {
  id: ChunkId,
  cause: Cause,
  pieces: List<Piece> = [],
  // Where each piece of heaping material is in that list, by its origin. Only columns.stet uses it.
  heaping: Map<Cell, Size> = Map(),
  speed: F64 = 0,
  drop: F64 = 0,
  // How many cells it has begun to enter, which is `drop` rounded up.
  cells_entered: Size = 0,
}

// What a piece met in the cell that it was entering. It takes on the weight of a block that it
// breaks, so a collapse gets heavier with each floor.
pub type Outcome = clear | broke_through(F64) | shattered | heaped

pub fn Outcome.is_stopped(self) -> Bool { self is :shattered | :heaped }

// A round moves each chunk once, in the order in which they came loose. When a chunk gets to the
// next cell down, each of its pieces is tried against that cell before another chunk moves. They go
// last first, apart from the pieces of a heaping column, which columns.stet puts in order.
pub type Sky {
  // A chunk goes from the front to the back as it moves, so a whole round keeps their order.
  pub readonly chunks: Deque<Chunk> = Deque(),
  pub readonly block_count: Size = 0,
  // How many chunks haven't moved in this round.
  chunks_left: Size = 0,
  // How many pieces of the moving chunk haven't been tried.
  pieces_left: Size = 0,
  // Whether it had any heaping material when it moved. Most have none, and needn't be searched.
  has_columns: Bool = false,
}
  claim @block_count == @chunks.items().sum(chunk => chunk.pieces.size)
  claim @chunks_left <= @chunks.size
  claim if @pieces_left > 0 {
    @chunks_left < @chunks.size
      and @pieces_left <= @chunks[@moving_place()].pieces.size
      and @chunks[@moving_place()].cells_entered > 0
  }
  // A piece is above the ground, unless it has only just got to it and is about to be tried.
  claim every at, chunk in @chunks.items() {
    every place, piece in chunk.pieces {
      piece.origin.y - chunk.cells_entered
        >= if at == @moving_place() and place < @pieces_left { -1 } else { 0 }
    }
  }

// Whether a chunk is still where it stood.
pub spec fn Chunk.is_unmoved(self) -> Bool {
  @cells_entered == 0 and every piece in @pieces { piece.origin.y >= 0 }
}

// Whether a chunk's materials are all among the first so many.
pub spec fn Chunk.is_made_of(self, material_count: Int) -> Bool {
  every piece in @pieces { piece.material < material_count }
}

// Whether a piece is in this cell once it has dropped that many.
spec fn Piece.is_at(self, cell: Cell, depth: Int) -> Bool {
  @origin.x == cell.x and @origin.z == cell.z and @origin.y - depth == cell.y
}

// Whether a falling block is entering a cell, or will enter it next.
pub spec fn Sky.hangs_over(self, cell: Cell) -> Bool {
  any chunk in @chunks.items() {
    any piece in chunk.pieces {
      piece.is_at(cell, chunk.cells_entered) or piece.is_at(cell, chunk.cells_entered + 1)
    }
  }
}

// Whether a falling block may yet be tried against a cell in this round.
pub spec fn Sky.threatens(self, cell: Cell) -> Bool {
  (any at, chunk in @chunks.items() {
    at < @chunks_left and any piece in chunk.pieces { piece.is_at(cell, chunk.cells_entered + 1) }
  })
    or any at in 0..@pieces_left {
      @moving_chunk().pieces[at].is_at(cell, @moving_chunk().cells_entered)
    }
}

pub spec fn Sky.threatens_no_more_than(self, before: Sky) -> Bool {
  every cell: Cell {
    if @threatens(cell) { before.threatens(cell) }
  }
}

// A chunk never skips a cell, so it can't pass through a floor.
const top_speed = 1.0

pub fn Sky.new() -> Sky { Sky {} }

// Adds a chunk, which first moves in the next round.
pub fn Sky.release(edit self, take chunk: Chunk) {
  proved require not @has_chunk_to_move() and not @has_piece_to_try()
  proved require chunk.is_unmoved() and @block_count + chunk.pieces.size <= Size.largest()
  claim @threatens_no_more_than(old self)

  @block_count += chunk.pieces.size
  @chunks.push_back(chunk)
}

pub fn Sky.begin_round(edit self) {
  proved require not @has_piece_to_try()

  @chunks_left = @chunks.size
}

pub fn Sky.has_chunk_to_move(self) -> Bool { @chunks_left > 0 }

pub fn Sky.has_piece_to_try(self) -> Bool { @pieces_left > 0 }

pub fn Sky.move_chunk(edit self, gravity: F64, edit events: List<Event>) {
  proved require @has_chunk_to_move() and not @has_piece_to_try()
  claim @threatens_no_more_than(old self)

  @chunks_left -= 1
  var chunk = @chunks.pop_front() else never
  chunk.speed = min(chunk.speed + gravity, top_speed)
  chunk.drop += chunk.speed
  events.push(:fell(Fall { chunk: chunk.id, drop: chunk.drop }))
  if chunk.drop > F64(chunk.cells_entered) {
    chunk.cells_entered += 1
    @pieces_left = chunk.pieces.size
    @has_columns = chunk.has_heaping()
  }

  @chunks.push_back(chunk)
}

// The chunk whose pieces are being tried has just moved, and so is at the back.
fn Sky.moving_place(self) -> Int { @chunks.size - 1 }

pub fn Sky.moving_chunk(self) -> read Chunk {
  proved require @has_piece_to_try()

  @chunks[@moving_place()]
}

pub fn Sky.next_piece(self) -> read Piece {
  proved require @has_piece_to_try()

  @moving_chunk().pieces[@pieces_left - 1]
}

// Returns the cell that the next piece is entering. It may be just below the bottom of the world.
pub fn Sky.target(self) -> Cell {
  proved require @has_piece_to_try()
  claim @threatens(result) and -1 <= result.y < i32.max_value()

  origin = @next_piece().origin
  Cell { ..origin, y: i32(origin.y - @moving_chunk().cells_entered) }
}

// Applies what the next piece met, and goes on to the piece after it. It's inlined because it runs
// for every piece in every cell.
pub inline fn Sky.resolve(edit self, outcome: Outcome, edit events: List<Event>) {
  proved require @has_piece_to_try() and (outcome.is_stopped() or @target().y >= 0)
  claim @block_count == old @block_count - Int(outcome.is_stopped())
  claim @threatens_no_more_than(old self)

  origin = @next_piece().origin
  if outcome.is_stopped() { @stop(outcome, edit events) } else { @fall_on(outcome) }
  @step_up_column(origin)
}

inline fn Sky.fall_on(edit self, outcome: Outcome) {
  proved require @has_piece_to_try() and @target().y >= 0

  edit piece = @chunks[@moving_place()].pieces[@pieces_left - 1]
  if outcome is :broke_through(weight) {
    piece.weight += weight
    piece.run_up = 0
  } else {
    piece.run_up += 1
  }

  @pieces_left -= 1
}

fn Sky.stop(edit self, outcome: Outcome, edit events: List<Event>) {
  proved require @has_piece_to_try()

  target = @target()
  cell = Cell { ..target, y: target.y + 1 }
  edit chunk = @chunks[@moving_place()]
  @pieces_left -= 1
  piece = chunk.swap_remove(@pieces_left)
  @block_count -= 1
  debris = Debris { chunk: chunk.id, origin: piece.origin, cell }
  events.push(if outcome is :heaped { :heaped(debris) } else { :shattered(debris) })
  if chunk.pieces.is_empty() {
    events.push(:landed(chunk.id))
    @chunks.pop_back()
  }
}
