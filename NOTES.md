# Notes

## Open questions about the spec
- **What becomes of a block that the player removes?** The spec allows only standing, falling and rubble, so it's counted as rubble.
- **What is the ground?** Everything below y = 0, and any block of a material that the game marks as ground, such as the rock of a cliff.
- **What becomes of a chunk that lands?** It never stands again. Each of its blocks turns to rubble when something stops it.
- **May a big collapse take minutes?** Blocks break one at a time, with a check after each, and nothing else in the world moves meanwhile. A solid 50 × 50 tower that's one course too tall at 101 takes 171 million steps, which is nearly 10 minutes at an allowance of 5,000 and 60 ticks a second. Breaking all the ready blocks together would need far fewer checks, but one break could no longer save the others.
- **May one player's edits stop time for everyone?** Taking a prop in and out every 10 ticks, under a floor of 200 × 200, keeps a block elsewhere in midair for as long as it goes on, at that allowance. Keeping part of the allowance for falls and cracks would stop that, but they'd be judged by stresses that are out of date.
- **Should blame go by stress, and not by weight?** If 4 is put on a beam's tip and 5 beside its root in one check, the 5 is blamed, though the 4 did the harm. And a weight that gave most of an overload keeps the blame after it's taken off, if the block is still overloaded. Exact blame would need a list of causes on each block.
- **Should a cut be blamed if it comes before the first check?** If a level is loaded and a post is cut before the search gets there, the chain says that what fell was `placed` in the air. A game can avoid that by waiting for `is_checked`.
- **Should a blow wait for the check?** A prop that's put under a groaning beam one tick before something lands on it doesn't save it. Checking first would save it, at the cost of a second check in such ticks.

## Rules that must always hold
1. **Nothing floats.** Once checking finishes, every standing block has a connection to the ground.
2. **Nothing falls that's still attached.** A block comes loose only when it has no connection to the ground.
3. **Nothing breaks by surprise.** An overloaded block gives its whole warning before it breaks, unless a falling chunk strikes it.
4. **No block goes missing.** Every block that was placed is standing, falling or counted as rubble.
5. **All the weight reaches the ground.** Sharing a load among supports neither loses weight nor makes any.
6. **A tick keeps to its allowance.** A smaller allowance makes things happen later, and doesn't change what happens.
7. **A collapse can be explained.** Its chain leads back, through failures that really happened, to an edit of the player's. After one edit to a world at rest, every chain ends at that edit.
8. **No block leaves unannounced.** A tick reports each block that it takes out of its cell.
9. **The library doesn't end the game.** No edit or allowance makes it panic, short of the limits in README.md.

## Other rules
- A stress, a blow or a block's cracks that come within one part in four million of 1 count as exactly 1. So a block that's loaded to its limit holds, however its numbers round.
- Blocks that are ready to break go one at a time, and the building is checked after each, so one break may save the others. The next to go is the ready block that's most stressed at that moment, and not the one that was when the tick began.
- A block that breaks is rubble at once. If it was struck, its weight goes on down with the block that struck it, and otherwise it weighs on nothing.
- A block's overhang is the fewest sideways steps on any path that its weight takes. Hanging steps add none.
- A blow is judged by the stress and the overhang that the last check found. A block that was placed since then has neither.
- A falling block that breaks through starts its count of cells dropped again.
- A blow only breaks the block that it strikes. What's further down feels just the rubble's weight, and warns before it breaks.
- Rubble takes up no room. It falls with the block that it lies on, and is scattered if that block is removed or breaks by overload.
- Chunks don't tip over or hit each other. A block that's placed in a cell that a falling block has already entered isn't struck by it.
- A chunk falls at most one cell in a tick.
- If a prop comes while a chunk is being loosened over several ticks, it saves only the blocks that are still standing.
- A chain is a single line. An overload is blamed on what gave the block most of it, and a fall on a failure that took away one of the chunk's last supports, which had its own way to the ground. Where one check finds several changes to a block's load, the one that added the most weight through any one side takes the blame for them all. Weight that's sent another way, as when a prop goes, counts as added. Clearing rubble is never blamed.
- Edits that need more work than the allowance gives, tick after tick, hold up all cracking and falling until they ease off.
