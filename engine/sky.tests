import ./cause { caused_by_player }

fn chunk_at(id: ChunkId, heights: [i32]) -> Chunk {
  pieces = heights.map(y => Piece { origin: Cell { x: 0, y, z: 0 }, material: 0, weight: 1 })
  Chunk { id, cause: caused_by_player(pieces[0].origin, :placed), pieces }
}

// Runs one round over bare ground.
fn Sky.run_round(edit self, gravity: F64) -> List<Event> {
  require not @has_piece_to_try()

  var events = List<Event>()
  @begin_round()
  loop {
    if @has_piece_to_try() {
      @resolve(if @target().y < 0 { :shattered } else { :clear }, edit events)
    } else if @has_chunk_to_move() {
      @move_chunk(gravity, edit events)
    } else {
      return events
    }
  }
}

test "a chunk speeds up to a cell for each round" {
  var sky = Sky.new()
  sky.release(chunk_at(7, [100]))
  for drop in [0.25, 0.75, 1.5, 2.5, 3.5] {
    expect sky.run_round(0.25) == [:fell(Fall { chunk: 7, drop })]
  }
}

test "chunks shatter from the bottom, and each lands once" {
  var sky = Sky.new(), counts = List<Int>(), landed = List<ChunkId>()
  sky.release(chunk_at(0, [1, 2, 3]))
  sky.release(chunk_at(1, [2]))
  sky.release(chunk_at(2, [5, 4]))
  for _ in 0..6 {
    for event in sky.run_round(1.0) {
      if event is :shattered(debris) { expect debris.cell.y == 0 }
      if event is :landed(chunk) { landed.push(chunk) }
    }

    counts.push(sky.block_count)
  }

  expect counts == [6, 5, 3, 2, 1, 0] and landed == [1, 0, 2]
}
