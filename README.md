# roof

This is a library for C++ building games, in which mines cave in and towers groan before they fall. The game tells it what its blocks are made of, and where the player places and removes them. The library passes each block's weight to the ground, cracks the blocks that are overloaded, and drops those that are cut off. It tells the game what to draw and sound, and which of the player's edits led to each collapse. Fallen rock can pile up for players to dig through, and carts and players can weigh on a floor.

The game keeps its own input, drawing and sound. It calls `tick` once in each frame, and says how much work that call may do.

## A first program
This program builds a beam on two legs, and then takes one leg away. Save it in this folder as beam.cpp.
```cpp
#include <cstdio>
#include "roof.hpp"

int main() {
  enum : uint32_t { wood };
  roof::World world({{.weight = 1, .strength = 100, .bending_strength = 12, .endurance = 120, .is_ground = false, .is_heaping = false}});

  // Build the beam, and wait until the library has worked out how it stands.
  for (int x = 0; x <= 5; x++) world.place({x, 1, 0}, wood);
  for (int x : {0, 5}) world.place({x, 0, 0}, wood);
  while (!world.tick(5000).is_checked()) {}

  // The player removes a leg. Each tick may then take up to 5,000 steps of work.
  if (world.remove({5, 0, 0}) != roof::Edit::done) return 1;
  for (int tick = 0; tick < 200; tick++) {
    for (const roof::Event &event : world.tick(5000)) {
      if (event.kind == roof_Event_warned) std::printf("%d: x = %d groans\n", tick, event.warned.x);
      if (event.kind == roof_Event_broke) std::printf("%d: x = %d breaks\n", tick, event.broke.cell.x);
      if (event.kind == roof_Event_released) {
        const roof_Failure &edit = event.released.chain.data[event.released.chain.size - 1];
        std::printf("%d: %d blocks fall, after the edit at x = %d\n", tick, int(event.released.block_count), edit.cell.x);
      }
    }
  }
}
```
Then build the library and the program, and run it. You need `stet` and a C++20 compiler.
```sh
stet build --lib c roof.stet -o dist/c
c++ -std=c++20 -O2 -Idist/c -Ihosts/cpp beam.cpp dist/c/libroof.a -pthread -o dist/beam
dist/beam
```
It prints each event after the number of its tick:
```text
0: x = 1 groans
93: x = 1 breaks
93: 4 blocks fall, after the edit at x = 5
```
The events are enough to keep the game's picture in step. The game can also ask about one `block`, get all that's `falling`, or take a `census`, which counts the blocks. It can `clear_rubble` from a floor, or `set_burden` on it. The generated dist/c/roof.h documents each type, event and call. To ship the library, write `release` in place of `build`.

For a larger example, build hosts/cpp/demo.cpp in place of beam.cpp. It prints a cave-in, a house whose floors fall through, a sapped tower, a cave-in that blocks its tunnel, and a cart on a bridge.

## The words that this page uses
- A **block** fills one **cell** of a grid, whose y axis points up. Every block that has been placed is standing, falling or rubble.
- An **edit** is a change that the game makes, such as placing or removing a block.
- A **tick** moves the world on by one frame. Its **allowance** is the most **steps** of work that it may take. A step deals with one block, one chunk or one link of a chain.
- A **check** is the work that follows any change. It finds each block's path to the ground, lets go of the blocks that have none, and weighs the rest. It may take several ticks, and a tick says `is_checked` once it has finished.
- The world is **at rest** when the check has finished and nothing is falling or overloaded, so nothing more will happen until the next edit. A tick then says `is_at_rest`.
- A block's **load** is all the weight on it, including its own.
- **Leverage** is what bends a beam. It's each weight times the number of cells that it has been passed sideways.
- A block's **stress** says how near it is to its limit. Over 1, it's **overloaded**.
- A **chunk** is a group of touching blocks that has lost its path to the ground, and falls as one. A **blow** is one of its blocks striking a standing block.
- **Rubble** is what's left of a block that breaks, that the player removes, or that shatters at the end of a fall. It takes up no room, but it weighs on a block that it lands on.
- A **heap** is a block of rock or earth that has fallen or been crushed, and still fills a cell.
- A **burden** is the weight of something that the game has resting on a block, such as a cart.
- A **chain** is the list of failures that led to a chunk's fall. It ends with the edit that's **blamed**.

## How a building behaves
- **Ground.** Blocks join by their faces. The ground is all that's below y = 0, and any block whose material `is_ground`.
- **Paths.** Weight takes the paths to the ground that have the fewest sideways and hanging steps. Where there are several, the supports share it in proportion to their `strength`. A block's *overhang* is the fewest sideways steps on any of those paths, and hanging steps add nothing to it.
- **Stress.** A block's stress is load ÷ `strength`, plus leverage ÷ `bending_strength`. Leverage ends when it gets to a column that stands on the ground. A block with another above or below it bears 4 times the leverage, and one with both bears 9 times.
- **Cracks.** An overloaded block gives a warning, and cracks by stress ÷ `endurance` in each tick. It breaks when its cracks get to 1 and it has warned for `warning_ticks`. If a prop brings it back within its limit, the warning ends, but the cracks stay.
- **Falls.** A chunk drops straight down. Each of its blocks strikes with its weight × (1 + `impact` × cells dropped), and with the leverage of the overhang that it hits. If that overloads the block that it strikes, it breaks through, and takes on that block's weight. Otherwise it turns to rubble, which weighs on that block, or to a heap. It never stands again in any other way.
- **Order.** Within a tick, the chunk that came loose earlier lands or strikes first. Blocks that are ready to break go one at a time, with a check after each, so one break may save the others. The next to go is always the one that's most stressed just then. A tie goes by position: the lowest block is first, then the one with the least z, and then the one with the least x. Chunks that come loose in the same check go by the first of their blocks in that order. So with an ample allowance, a building ends the same way, with the same chains, whatever happens to buildings that it never touches. Only its chunks' numbers differ.
- **Allowance.** If a tick's work doesn't fit in its allowance, later ticks finish it, and meanwhile nothing else falls or cracks.

## Heaps
Set a material's `is_heaping`, and its blocks stay where they end up. **Heaps don't slide sideways or get crushed,** so a column of them stands however tall and thin it is. Mark rock and earth, and not a tower's masonry.
- **Standing.** A heap is a standing block, for which `block` says `is_heap`. It has its material's weight, and the player removes it like any other. What the player places is always solid.
- **Joins.** A heap is held only by the ground or the block directly beneath it, and holds only the block directly on top of it. Without a connection it falls, in one chunk with any loose blocks that it touches.
- **Loads.** It takes its share of a load by its `strength`, and passes all its load and leverage down. It doesn't help the block above or below it to bear leverage. It has no stress or cracks, never warns or breaks, and stops whatever falls on it.
- **Landing.** A falling block of that material strikes like any other. When it's stopped it's reported as `heaped`, and stops the block above it in its chunk, so a column lands whole. Any extra weight that it carried lies on it as rubble. If its cell has been filled in the meantime, it shatters.
- **Crumbling.** Where a solid block of that material would break by overload, it's reported as `crumbled`, and becomes a heap in its own cell. That ends its warning, and its stress and cracks are then 0, with no other event. It appears in chains as `overloaded`. A solid block that's smashed by a blow is still rubble.

## Burdens
A block's burden is the weight of whatever the game has resting on it, such as a cart or a player. Every block starts with none. To move a cart, set two:
```cpp
world.set_burden(from, 0);
world.set_burden(to, cart_weight);
```
- **Setting one** replaces the last, so add up all that rests on one block, and 0 takes it off. Setting the burden that a block already has changes nothing and costs no steps, so the game can do it in every tick. Each change has the blocks that carry it weighed again.
- **Any standing block** can have one, including a heap, a ground block, or a block with another on top. `block` gives its `burden`, apart from its `rubble_weight`, and `clear_rubble` leaves it alone.
- **Loads.** From the next check it adds to the block's load, and is passed on with leverage, like the block's own weight. It arrives with no blow. If it overloads a block, it appears at the end of the chain as `burdened`.
- **It doesn't fall,** since the game moves its own carts. It's gone when its block is removed, breaks or comes loose, and never fills a cell, turns into rubble or shows in the census. A block that crumbles keeps it.
- **Refusals.** It's refused as `no_block` if no block stands in the cell, or else as `bad_weight` if the weight is negative or not finite.

## Blame
A chain leads back from a fall to an edit. The fall is blamed on a failure that took away one of the chunk's last supports, which had its own way to the ground. A blow is blamed on whatever brought down the chunk that struck. For an overload there's one rule:

**Each bit of stress over a block's limit is charged to the change that added it, leverage included, and the change with the largest charge is blamed.**

A change is an edit, a failure or a landing. All the burdens that are set on one cell count as one change, and so does removing a block and placing another in its cell. A weight that's taken off takes its charge with it, and all charges end when the block is back within its limit. If one check finds several changes, the rise is charged first to the one that added the most stress. Only what differs from one finished check to the next counts, so a weight that comes and goes between them is never blamed.

The wrong edit can still be named in these cases.
- **A move counts as a new weight,** since the library can't know that two burdens are one cart. A cart that rolls inward can be blamed for a lighter edit that overloads the beam in the same check. So can several blocks in a row that are replaced at once.
- **Small edits don't add up.** A player who steps on a beam can be blamed ahead of several blocks that each added less, and a cart that lies across several cells counts as several weights.
- **A crowd can hide a cart.** A block follows the three largest changes in each check, and keeps four charges. What doesn't fit goes to the largest. So with five players walking on a beam, or two who move in every tick, a cart that fills slowly may escape.
- **One edit can be charged for two** that change the same load's path in one check, such as a cut and a prop. It's usually the cut.
- **Some relief can't be traced,** as when a prop comes, rubble is cleared or a weight falls off. It comes off the smallest charges first. So a weight that has gone in that way can keep the blame.
- **An edit in the middle of a check can mislead.** Rarely, a fall is then blamed on the removal of a block that only hung from the same section.
- **A load can be too large for a `float`.** Blame is worked out in floats, so beyond their range any of a check's changes may be named.

## Limits
- **Constant edits can hold up the whole world.** Nothing falls or cracks anywhere until a check finishes, so edits that need more work than the allowance gives, tick after tick, stop all that until they ease off. Many players moving on a huge floor can do it, since each move has all that carries it weighed again. At an allowance of 5,000, 32 players did that on a floor of 150 × 150, and not on one of 60 × 60.
- **A tall tower's fall takes many steps,** one for each block in each cell that it drops. A solid 30 × 30 × 400 tower takes over 4 minutes at an allowance of 5,000, in place of 10 seconds, and the rest of the world slows down with it.
- **A large building can take minutes to break.** Nothing else moves while the blocks that are ready break one at a time, and a collapse's steps grow faster than its size. A solid 50 × 50 tower that's one course too tall at 101 takes 171 million steps.
- **A blow goes by the stress and the overhang that the last check found.** So a cart that left since then can still get its floor smashed, and a new prop doesn't help. A block that has only just been placed has neither yet, so it may stop a blow that an old one can't.
- **A weight that keeps hopping or moving restarts its warnings.** A block that's eased even for one tick has to give its whole warning again, so it can bear any weight that never stays for `warning_ticks`.
- **The wrapper needs exceptions.** hosts/cpp/roof.hpp doesn't compile with `-fno-exceptions`, so such a game has to call roof.h directly.

## Speed
`sh slow/bench.sh` times a cube of a million blocks, with an allowance of 5,000. These figures are from six runs on a shared machine with four cores. The time for 99% of ticks is a typical run's, and the worst tick is the worst of them all.

| What happens | Steps | 99% of ticks take at most | Worst tick |
|-|-:|-:|-:|
| The cube is placed and checked | 4 million | 2 ms | 7 ms |
| One block is dug out | 900 | It takes one tick | 1 ms |
| A cavern is dug and caves in, which costs 57,000 blocks | 40 million | 2 ms | 5 ms |
| The same cavern caves in as heaps | 39 million | 2 ms | 5 ms |
| The whole cube is dropped, and turns to rubble | 53 million | 2 ms | 7 ms |
| The whole cube is dropped as heaps | 13 million | 6 ms | 25 ms |
| Every block's burden is changed | 1 million | 3 ms | 4 ms |

The benchmark needs at most 674 MiB of memory.

## What's proved
The compiler proves the rules in this section, so they hold for any edits and allowances, in any order.
- When a tick says that checking has finished, every standing block has a path of touching blocks to y = 0, or to a block whose material `is_ground`. The path only goes into or out of a heap straight down. So every heap is at y = 0 or directly on a standing block, and no block stands by clinging to a heap's side or underside.
- A block only comes loose if it has no such path.
- Following a tick's events in order gives just what each cell then holds: nothing, a solid block or a heap. A heap only lands in an empty cell, and only a solid block breaks or crumbles.
- A heap is of a heaping material, and has no stress or cracks. That a block does become a heap when it should, and in the cell where it came to rest, is only tested.
- `block` says that a block is warning exactly when its stress is over 1. Working out the stress, and the `stressed` and `eased` events, are only tested.
- A block that's reported crumbled, or broken other than by a blow, was reported as warning at least `warning_ticks` ticks earlier.
- A block is only reported struck if, when the tick began, a falling block was entering its cell or the one above. That the blow was hard enough, and that the falling block was where `drop` showed it, are only tested.
- In every census, the blocks that were placed equal those that are standing, falling or rubble.
- Every chain's last link is a placement, a removal or a burden, and the others are overloads or blows. That they really happened, led to each other, and blame the right edit, is only tested.
- A tick takes no more steps than its allowance, and takes fewer only if checking has finished.
- `place` is refused only for an unknown material or a cell that's underground or occupied, and `remove` and `clear_rubble` only for an empty cell. A refusal changes nothing.
- `place` and `remove` fill or empty just the cell that they're given, and a new block is solid and has no burden. `clear_rubble` moves no block and changes no burden. That it takes the rubble's weight off is only tested.
- `set_burden` is refused only for an empty cell, or else for a weight that's negative or not finite, each with its own error. A refusal changes nothing, and nor does setting the burden that a block already has. Otherwise it sets that block's burden, and changes nothing else that `block` or `census` says. What the next check makes of it is only tested.
- When a block comes loose or is smashed, its weight is counted as its own plus its rubble's, without its burden. It's only tested that a smashed block's weight is added to the block that struck it, that the right weight of rubble lands, and that no burden ever gets into the rubble.
- No index in the library's own code is out of range, and none of its integers overflows, short of what's checked at run time, below.

The proofs say what can't happen. That checking ever finishes, and that an overloaded block does break or crumble, are only tested.

## What's checked at run time
The process aborts if memory runs out, if more than 2^32 blocks stand at once, if a path to the ground has 2^31 sideways or hanging steps, or if a count that goes up by one, such as that of ticks, passes 2^56. The proofs don't cover Stet's own lists and maps, the generated C interface or the C++ wrapper.

## What's only tested
The rules in this section are tested on many inputs, but aren't proved. Random games, with and without heaping materials and burdens, are checked against slow models, and against a copy of the world that's kept from the edits and events alone.
- **Loads.** Each load and stress is right, and all the weight reaches the ground.
- **Cracks.** They grow at the right rate, an eased block starts its warning afresh, and every block that's ready breaks, the most stressed first and ties by position.
- **Falls.** Each chunk's drop, each block's weight and run-up, whether each blow breaks through, and the rubble on each floor are right.
- **Heaps.** Just the blocks that should heap or crumble do, each with the right rubble, and no block passes through a heap of its own chunk.
- **Burdens.** Each one stays until it's replaced or its block leaves its cell, and none turns into rubble. Once burdens are taken off, with nothing broken or crumbled, every load and stress is exactly as in a world that never had them.
- **Chains.** A blow leads back to the chunk that struck, an overload to something that happened to the same structure as it went over its limit or since, and a fall to the loss of a support that had its own way to the ground, or to the crumbling of one of its own blocks. If an edit came in the middle of a check, a fall only has to lead back to the same structure. After one edit to a world at rest, every chain ends at that edit.
- **Blame.** Of two edits in a tick that don't affect each other, the one that adds more stress is blamed. Of two burdens that move about, the one that gives most of an overload is. Weights that come and go before a check finishes change no chain, and a speck of dust is never blamed for weight that another edit added.
- **Order.** Chunks move in the order that's given above. A building has the same breaks, falls and chains whatever happens far away, and the same breaks and falls in whatever order a tick's blocks were placed or removed.
- **Time.** A smaller allowance changes only the timing, and the world comes to rest.

Scenes that are built to meet a limit exactly cover columns, beams, shared loads, blows and cracks. Examples cover a cavern that fills with heaps, which of several changes at once gets the blame, the extremes of coordinates and materials, and the C++ wrapper. How long a step takes is only measured.

## Working on the library
roof.stet has the calls that a game makes, and engine/ has the rest. Start at engine/jobs.stet, which lists the steps of a tick, and engine/building.stet. NOTES.md has the rules that must always hold, and some finer ones that this page leaves out. Each file in tests/ begins by saying what belongs in it.

`stet prove` proves the claims, and `stet test --scripts` runs the tests. Those include the C++ tests, a small benchmark, the demo, and the program at the top of this page.
