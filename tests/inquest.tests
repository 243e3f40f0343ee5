// Works out which chains of failures could explain each collapse, from the edits and the events
// alone. It calls none of the library's code.
//
// Each edit, break and landing leaves a *clue* on every block of the structure that it touches. The
// next finished check has found all that follows from it, so the clues are then forgotten. Only a
// block that has been overloaded in the meantime keeps its own, as its *suspects*.

import ./plain { PlainBlock, around, holders, reaches, supports_of }
import /engine/cell { Cell }
import /engine/events { ChunkBlock, ChunkId, Collapse, Failure }

// A position in `Inquest.stories`.
type Clue = Int

type Story =
  // An edit, or a blow or a landing by a chunk, whose whole chain is known.
  | known(List<Failure>)
  // A break by overload, which has to go on with one of the block's suspects.
  | overload(Failure, Set<Clue>)

data Witness {
  clues: Set<Clue> = Set(),
  suspects: Set<Clue> = Set(),
  // Those of them that the chain may name, were it to break now.
  accused: Set<Clue> = Set(),
  // Its stress now, and at the last check.
  stress: F64 = 0,
  checked_stress: F64 = 0,
  // What held it up at the last check, if it was there.
  supports: List<Cell>? = none,
  // The chain of the fall that brought it, if it has landed as a heap since the last check.
  brought_by: List<Failure>? = none,
  // Whether it has crumbled since then.
  has_crumbled: Bool = false,
}

pub type Inquest {
  stories: List<Story> = [],
  standing: Map<Cell, Witness> = Map(),
  // The blocks of the chunk that's coming loose.
  loosened: Map<Cell, Witness> = Map(),
  chains: Map<ChunkId, List<Failure>> = Map(),
  // The blocks that stood at the last check.
  checked: Map<Cell, PlainBlock> = Map(),
  // Whether the player has made an edit while a check was under way.
  is_interrupted: Bool = false,
  // Whether a burden has been lightened since the last check.
  is_lightened: Bool = false,
}

pub fn Inquest.new() -> Inquest { Inquest {} }

pub fn Inquest.edit_block(edit self, edit_made: Failure, is_mid_check: Bool) {
  if is_mid_check { @is_interrupted = true }
  if edit_made.reason is :placed { @standing[edit_made.cell] = Witness {} }
  @spread(edit_made.cell, :known([edit_made]))
  if edit_made.reason is :removed { @standing.swap_remove(edit_made.cell) }
}

pub fn Inquest.change_burden(edit self, cell: Cell, before: F64, after: F64, is_mid_check: Bool) {
  if is_mid_check and after != before { @is_interrupted = true }
  if after < before { @is_lightened = true }
  if after > before { @spread(cell, :known([Failure { cell, reason: :burdened }])) }
}

pub fn Inquest.change_stress(edit self, cell: Cell, stress: F64) { @standing[cell].stress = stress }

pub fn Inquest.break_by_overload(edit self, failure: Failure) {
  @spread(failure.cell, :overload(failure, @standing[failure.cell].accused))
  @standing.swap_remove(failure.cell)
}

pub fn Inquest.crumble(edit self, cell: Cell) {
  @spread(cell, :overload(Failure { cell, reason: :overloaded }, @standing[cell].accused))
  @standing[cell].has_crumbled = true
}

pub fn Inquest.break_by_blow(edit self, failure: Failure, chunk: ChunkId) {
  @spread(failure.cell, :known([failure] + @chains[chunk]))
  @standing.swap_remove(failure.cell)
}

pub fn Inquest.land_on(edit self, cell: Cell, chunk: ChunkId) {
  @spread(cell, :known(@chains[chunk]))
}

pub fn Inquest.heap(edit self, cell: Cell, chunk: ChunkId) {
  @standing[cell] = Witness { brought_by: @chains[chunk] }
  @land_on(cell, chunk)
}

pub fn Inquest.loosen(edit self, block: ChunkBlock) {
  @loosened[block.origin] = @standing.swap_remove(block.origin) else panic("it wasn't standing")
}

pub fn Inquest.release(edit self, collapse: Collapse) {
  blocks = replace(edit @loosened, Map())
  expect blocks.any((_, block) => block.clues.any(clue => @tells(clue, collapse.chain)))
  @chains[collapse.chunk] = collapse.chain

  // A fall is blamed on a failure that took away one of the chunk's last supports. It's only blamed
  // on a placement, or on the fall that brought a heap, if none of it was there at the last check.
  cut = collapse.chain[0]
  expect cut.reason is not :burdened
  if cut.reason is :placed {
    expect blocks.has(cut.cell) or blocks.any((_, block) => block.brought_by == collapse.chain)
  }

  if @is_interrupted or blocks.all((_, block) => block.supports is none) { return }
  expect cut.reason is not :placed

  // A block that falls as it crumbles is the start of its own chunk's chain.
  for cell, block in blocks {
    if not block.has_crumbled { continue }
    expect cut == Failure { cell, reason: :overloaded }
    return
  }

  expect blocks.any((_, block) => block.supports is some(supports) and supports.has(cut.cell))

  // That support stood without the chunk's help, or its loss can't be what cut the chunk off.
  expect @stood_without(
    cut.cell,
    Set.of(blocks.filter((_, block) => block.supports is not none).keys()),
  )
}

// Whether a block had a path to the ground at the last check, other than through these.
fn Inquest.stood_without(self, start: Cell, others: Set<Cell>) -> Bool {
  var unvisited: List<Cell> = [start], unseen = Set.of(@checked.keys()).difference(others)
  while unvisited.pop() is some(cell) {
    if not unseen.has(cell) { continue }
    if cell.y == 0 or @checked[cell].material.is_ground { return true }
    unseen.swap_remove(cell)
    unvisited.extend(holders(cell, @checked))
  }

  false
}

// Call this when a check has finished, with the standing blocks.
pub fn Inquest.close(edit self, blocks: Map<Cell, PlainBlock>) {
  @is_interrupted = false
  @checked = blocks
  reach = reaches(blocks)
  for cell, _ in blocks {
    supports = supports_of(cell, blocks, reach)
    @standing[cell] = Witness { ..@standing[cell].after_check(@is_lightened), supports }
  }

  @is_lightened = false
}

// An overload is blamed on something that changed the block's stress since it was last within its
// limit. If one thing has just given it most of that overload, it's blamed on that.
fn Witness.after_check(self, is_lightened: Bool) -> Witness {
  var after = Witness { stress: @stress, checked_stress: @stress }
  if @stress <= 1.0 { return after }

  // Two changes may cancel out, as when a cart moves across a beam.
  if @stress == @checked_stress and @clues.size + Int(is_lightened) <= 1 {
    return Witness { ..after, suspects: @suspects, accused: @accused }
  }

  after.suspects = @suspects.union(@clues)
  has_doubled = @stress - @checked_stress > 0.501 * (@stress - 1.0)
  after.accused = if has_doubled and @clues.size == 1 { @clues } else { after.suspects }
  after
}

fn Inquest.tells(self, clue: Clue, chain: [Failure]) -> Bool {
  match @stories[clue] {
    :known(whole) => chain == whole
    :overload(failure, suspects) =>
      chain.first() == failure and suspects.any(suspect => @tells(suspect, chain[1..]))
  }
}

// Gives a new clue to the structure that a block is in. A new block may have joined several
// structures, so they pool the clues that they had.
fn Inquest.spread(edit self, start: Cell, take story: Story) {
  var clues = Set.of([@stories.size]), structure = Set.of([start]), unvisited: List<Cell> = [start]
  @stories.push(story)
  while unvisited.pop() is some(cell) {
    clues.add_all(@standing[cell].clues)
    for next in around(cell) {
      if not @standing.has(next) or structure.has(next) { continue }
      structure.add(next)
      unvisited.push(next)
    }
  }

  for cell in structure { @standing[cell].clues = clues }
}
