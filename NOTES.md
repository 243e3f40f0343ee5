# Notes

## Open questions about the spec
None.

## Rules that must always hold
1. **Nothing floats.** Once checking finishes, every standing block has a connection to the ground. A connection follows the joins, so every heap is on the ground or directly on a standing block, and no block stands by clinging to a heap's side or underside.
2. **Nothing falls that's still attached.** A block comes loose only when it has no connection to the ground.
3. **Nothing breaks by surprise.** An overloaded block gives its whole warning before it breaks or crumbles, unless a falling chunk strikes it. A heap never warns or breaks.
4. **No block goes missing.** Every block that was placed is standing, falling or rubble, and is counted once. A heap is standing.
5. **All the weight reaches the ground.** Sharing a load among supports neither loses weight nor makes any.
6. **A tick keeps to its allowance.** A smaller allowance makes things happen later, and doesn't change what happens.
7. **A collapse can be explained.** Its chain leads back, through failures that really happened, to an edit of the player's. After one edit to a world at rest, every chain ends at that edit.
8. **No cell changes unannounced.** A tick reports each block that it takes out of its cell, and each that crumbles. It fills a cell only with a heap that it reports, and never one that's occupied.
9. **The library doesn't end the game.** No edit or allowance makes it panic, short of what README.md says is checked at run time.
10. **A burden is only weight.** It never fills a cell, turns into rubble or shows in the census.
11. **A burden leaves no load behind.** If it's taken off before anything breaks or crumbles, every load and stress is as if it had never been there. Cracks stay.
12. **Nothing far away matters.** With an ample allowance, a building ends the same way, with the same chains, whatever happens to buildings that it never touches. So no order or tie may depend on a block's id, or on a place in a list that the whole world shares.

## Other rules
These are the ones that neither SPEC.md nor README.md gives.
- A stress, a blow or a block's cracks that come within one part in four million of 1 count as exactly 1. So a block that's loaded to its limit holds, however its numbers round.
- A block that breaks is rubble at once, and if it broke by overload, it weighs on nothing.
- Rubble falls with the block that it lies on, stays on one that crumbles, and is scattered if that block is removed or breaks by overload.
- A blow only breaks the block that it strikes. What's further down feels just the rubble's weight, and warns before it breaks.
- A falling block that breaks through starts its count of cells dropped again.
- A chunk falls at most one cell in a tick.
- Chunks don't tip over or hit each other. A block that's placed, or lands as a heap, in a cell that a falling block has already entered isn't struck by it. So where one chunk falls right on the heels of another, the later one's lowest blocks may find their cells filled, and shatter.
- A falling block of heaping material meets what's beneath it before the block directly above it in its chunk does. So if its cell has been filled, it shatters, even if the next block then smashes what filled it.
- Marking a ground material as heaping does nothing, since such a block never falls or breaks.
- If a prop comes while a chunk is being loosened over several ticks, it saves only the blocks that are still standing.
- A chain is a single line. Load that's sent another way, as when a prop goes, counts as added by what sent it, and so does the stress that comes of losing a block above or below.
- A burden is named at the cell that it was set on, and counts for what it has gained since the last finished check, however many calls that took. A cart that moves is named at a cell that it moved onto.
- A block that loses its support before any check has found it is blamed on what put it there: its placement, or for a heap, the fall that brought it. A game that loads a level can avoid that by waiting for `is_checked`.
