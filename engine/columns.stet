// A heaping column lands from the bottom up.
//
// A piece of heaping material has to be tried before the piece on top of it, since the heap that it
// makes is what stops that one. A chunk's pieces are in no such order, and sorting them wouldn't
// fit in a step. So the sky finds the order as it goes:
//
// - Before a piece is tried, `step_down_column` looks beneath it. If an untried piece of heaping
//   material is there, that one becomes the next, and the step ends. So a piece is only ever tried
//   when there's none, which is all that the rule needs.
// - After a piece is tried, `step_up_column` makes the piece of heaping material on top of it the
//   next. That saves going down the column again for each of its pieces, so a fall takes at most
//   two steps for each.

part of sky

// Returns whether it took a step down. If it didn't, the next piece may be tried.
pub inline fn Sky.step_down_column(edit self) -> Bool {
  proved require @has_piece_to_try()

  @has_columns and @bring_forward(@next_piece().origin, :below)
}

// Takes the origin of the piece that has just been tried.
inline fn Sky.step_up_column(edit self, origin: Cell) {
  if @has_columns and @has_piece_to_try() { _ = @bring_forward(origin, :above) }
}

// If the piece on that side of an origin is of heaping material and hasn't been tried, makes it the
// next. Returns whether the next piece is now a different one.
inline fn Sky.bring_forward(edit self, origin: Cell, side: Side) -> Bool {
  proved require @has_piece_to_try()
  claim @threatens_no_more_than(old self) and @has_piece_to_try()
  claim @block_count == old @block_count

  next = @pieces_left - 1
  edit chunk = @chunks[@moving_place()]
  cell = origin.beside(side) else return false
  place = chunk.heaping.get(cell) else return false
  if place >= next { return false }

  chunk.swap(place, next)
  true
}

fn Chunk.has_heaping(self) -> Bool { not @heaping.is_empty() }

// Pieces only come, move and go by the next three methods, which keep `heaping` in step.
pub fn Chunk.add(edit self, piece: Piece, makes_heap: Bool) {
  if makes_heap { @heaping[piece.origin] = @pieces.size }
  @pieces.push(piece)
}

fn Chunk.swap(edit self, first: Size, second: Size) {
  proved require first < @pieces.size and second < @pieces.size

  @pieces.swap(first, second)
  @update_heaping(first)
  @update_heaping(second)
}

// Takes a piece out, and moves the last one into its place.
fn Chunk.swap_remove(edit self, place: Size) -> Piece {
  proved require place < @pieces.size

  piece = @pieces.swap_remove(place)
  if @has_heaping() {
    @heaping.swap_remove(piece.origin)
    @update_heaping(place)
  }

  piece
}

// Records that the piece in this place is there, if it's of heaping material.
fn Chunk.update_heaping(edit self, place: Size) {
  origin = @pieces.get(place)?.origin else return
  if edit @heaping.get(origin) is some(noted) { noted = place }
}
