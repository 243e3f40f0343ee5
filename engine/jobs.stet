// The work of a tick, in steps that each deal with one block or one chunk.
//
// Time moves in *rounds*. A round moves the falling chunks, checks the building, and cracks the
// overloaded blocks. Those that are ready then break one at a time, with a check after each. A
// round takes one tick if the allowance is enough, and otherwise several, so the allowance has no
// effect on the order of the steps.

part of roof

type Job =
  | try_piece
  | move_chunk
  | search
  | loosen
  | sift_stray
  | find_loose
  | weigh
  | crack
  | break_next

// A chunk whose blocks are still being taken out of the building.
type Loosening {
  chunk: Chunk,
  // Cells to look at. They aren't ids, since an edit may give an id to a block somewhere else.
  frontier: List<Cell>,
  // Blocks that were placed since it began. They stay out, or two blocks could share an origin.
  newcomers: Set<Cell> = Set(),
  // The least rank that any of its blocks had. The chunk has that block's cause.
  foot: Rank? = none,
  // The chunk's chain of failures is copied last, a link in each step.
  chain: List<Failure> = [],
  untraced: Cause?,
}
  claim @chunk.is_unmoved()
  claim @frontier.is_empty() or @chain.is_empty()
  claim if @untraced is none {
    leads_to_an_edit(@chain)
  } else {
    every failure in @chain { not is_edit(failure.reason) }
  }

fn World.begin_round(edit self) {
  proved require not @sky.has_piece_to_try()

  @sky.begin_round()
  @building.begin_round()
}

// Returns the most urgent work that's left in this round.
fn World.next_job(self) -> Job? {
  if @sky.has_piece_to_try() { return :try_piece }
  if @sky.has_chunk_to_move() { return :move_chunk }
  if @checking_job() is some(job) { return job }
  if @building.cracks.has_block_to_crack() { return :crack }
  if @building.cracks.has_block_to_break() { return :break_next }
  none
}

fn World.checking_job(self) -> Job? {
  if @building.paths.is_searching() { return :search }
  if @loosening is not none { return :loosen }
  if @building.paths.has_strays() { return :sift_stray }
  if @building.paths.may_have_loose() { return :find_loose }
  if @building.loads.is_weighing() { return :weigh }
  none
}

// Whether a step that began with this building and sky had the right to report an event.
spec fn is_earned(event: Event, building: Building, sky: Sky) -> Bool {
  match event {
    // Only a falling block strikes.
    :broke(failure) => failure.reason is not :struck or sky.threatens(failure.cell)
    // **Nothing falls that's still attached.**
    :loosened(block) => not building.paths.is_connected(block.origin)
    :released(collapse) => leads_to_an_edit(collapse.chain)
    else => true
  }
}

fn World.do_step(edit self, job: Job, edit events: List<Event>) {
  proved require @is_behind and @next_job() == job
  claim @building.is_fair(old @building, events, old events)
  claim @building.is_told(old @building, events, old events)
  claim @sky.threatens_no_more_than(old @sky)
  claim every at in (old events).size..events.size {
    is_earned(events[at], old @building, old @sky)
  }

  match job {
    :try_piece => if not @sky.step_down_column() { @try_piece(edit events) }
    :move_chunk => @sky.move_chunk(@settings.gravity, edit events)
    :search => @building.search()
    :loosen => @loosen(edit events)
    :sift_stray => @building.sift_stray()
    :find_loose => @find_loose()
    :weigh => @building.weigh(edit events)
    :crack => @building.crack(edit events)
    :break_next => if @building.break_next(edit events) { @rubble += 1 }
  }
}

fn World.try_piece(edit self, edit events: List<Event>) {
  proved require @is_behind and @sky.has_piece_to_try()
  claim @sky.threatens_no_more_than(old @sky)
  claim every at in (old events).size..events.size {
    is_earned(events[at], old @building, old @sky)
  }

  claim @building.is_fair(old @building, events, old events)
  claim @building.is_told(old @building, events, old events)

  cause = @sky.moving_chunk().cause
  outcome = @building.strike(@sky.target(), @sky.next_piece(), cause, @settings.impact, edit events)

  if outcome is :shattered | :broke_through(_) { @rubble += 1 }
  @sky.resolve(outcome, edit events)
}

fn World.find_loose(edit self) {
  proved require @loosening is none

  id = @building.find_loose() else return
  frontier: List<Cell> = [@building.paths.grid.cell(id)]
  cause = @building.paths.cause(id)
  @loosening = Loosening { chunk: Chunk { id: @next_chunk, cause }, frontier, untraced: cause }
}

// Takes the next step with the chunk that's coming loose.
fn World.loosen(edit self, edit events: List<Event>) {
  proved require @loosening is not none and not @building.paths.is_searching()
  proved require not @sky.has_chunk_to_move() and not @sky.has_piece_to_try()
  claim @sky.threatens_no_more_than(old @sky)
  claim every at in (old events).size..events.size {
    is_earned(events[at], old @building, old @sky)
  }

  claim @building.is_fair(old @building, events, old events)
  claim @building.is_told(old @building, events, old events)

  edit loosening = @loosening else never
  if loosening.frontier.pop() is some(cell) {
    loosening.gather(cell, edit @building, edit events)
  } else if loosening.untraced is some(link) {
    loosening.chain.push(link.failure)
    loosening.untraced = link.earlier
  } else {
    @release(edit events)
  }
}

fn Loosening.gather(edit self, cell: Cell, edit building: Building, edit events: List<Event>) {
  proved require @chain.is_empty() and not building.paths.is_searching()
  claim building.is_fair(old building, events, old events)
  claim building.is_told(old building, events, old events)
  claim every at in (old events).size..events.size {
    events[at] is :loosened(block) and not (old building).paths.is_connected(block.origin)
  }

  claim @chunk.pieces.size + building.block_count()
    == old @chunk.pieces.size + old building.block_count()

  // A prop that the player has put up in the meantime saves the blocks that are still standing.
  id = building.find(cell) else return
  if building.paths.reach(id) is not none or @newcomers.has(cell) { return }

  for side in Side.all {
    neighbor = building.paths.grid.neighbor(id, side) else continue
    @frontier.push(building.paths.grid.cell(neighbor))
  }

  // Only the block that was nearest the ground is sure to have lost a support that held the whole
  // section up. A block that was placed on a doomed section, or dug out of it, isn't why it falls.
  if building.paths.lost_rank(id) is some(rank) and (@foot is not some(foot) or rank < foot) {
    @foot = rank
    @chunk.cause = building.paths.cause(id)
    @untraced = @chunk.cause
  }

  proof found_means_connected(building.paths, cell)
  makes_heap = building.loads.material(id).makes_heaps()
  @chunk.add(building.loosen(id), makes_heap)
  events.push(:loosened(ChunkBlock { chunk: @chunk.id, origin: cell }))
}

fn World.release(edit self, edit events: List<Event>) {
  proved require @loosening is some(loosening) and loosening.untraced is none
  proved require not @sky.has_chunk_to_move() and not @sky.has_piece_to_try()

  Loosening { chunk, chain, .. } = @loosening.take() else never
  if chunk.pieces.is_empty() { return }
  events.push(:released(Collapse { chunk: chunk.id, block_count: chunk.pieces.size, chain }))
  @sky.release(chunk)
  @next_chunk += 1
}
