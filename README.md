# roof

A library for C++ building games, in which mines cave in and towers groan before they fall. The game gives it materials and the player's edits. In each tick, within an allowance of work, it passes weight to the ground, cracks what's overloaded and drops what's cut off. It returns stress, warnings and falling chunks, with the chain of failures behind each collapse.

## Try it
From this folder, build the library and the demo, which prints a cave-in, a house whose floors fall through, and a sapped tower:
```sh
stet build --lib c roof.stet -o dist/c
c++ -std=c++20 -O2 -Idist/c hosts/cpp/demo.cpp dist/c/libroof.a -pthread -o dist/demo
dist/demo
```
To ship, write `release` in place of `build`. `sh test/hosts.sh` runs the C++ tests, the benchmark and the demo.

## Use it
Include hosts/cpp/roof.hpp. The generated dist/c/roof.h documents each type, event and call. Build this as you did the demo, with `-Ihosts/cpp` added:
```cpp
#include <cstdio>
#include "roof.hpp"

int main() {
  enum : uint32_t { wood };
  roof::World world({{.weight = 1, .strength = 100, .bending_strength = 12, .endurance = 120, .is_ground = false}});

  // A beam on two legs, and then the player removes one.
  for (int x = 0; x <= 5; x++) world.place({x, 1, 0}, wood);
  for (int x : {0, 5}) world.place({x, 0, 0}, wood);
  while (!world.tick(5000).is_checked()) {}
  if (world.remove({5, 0, 0}) != roof::Edit::done) return 1;

  for (int tick = 0; tick < 200; tick++) {
    for (const roof::Event &event : world.tick(5000)) {
      if (event.kind == roof_Event_warned) std::printf("%d: x = %d groans\n", tick, event.warned.x);
      if (event.kind == roof_Event_broke) std::printf("%d: x = %d breaks\n", tick, event.broke.cell.x);
      if (event.kind == roof_Event_released) {
        std::printf("%d: %d blocks fall, after %zu failures\n", tick, int(event.released.block_count), event.released.chain.size);
      }
    }
  }
}
```
```text
0: x = 1 groans
93: x = 1 breaks
93: 4 blocks fall, after 2 failures
```
The events are enough to keep the game's picture in step. It can also ask for one `block`, all that's `falling`, or a `census`, and can `clear_rubble` from a floor.

## How a building behaves
- **Ground.** Blocks join by their faces. The y axis points up. The ground is all that's below y = 0, and any block whose material `is_ground`.
- **Paths.** Weight takes the paths to the ground that have the fewest sideways and hanging steps. Where there are several, supports share it in proportion to their `strength`.
- **Stress** is load ÷ `strength`, plus leverage ÷ `bending_strength`. Leverage is each weight times its sideways steps so far, and ends at a column that stands on the ground. A block with another above or below it bears 4 times the leverage, and with both, 9 times.
- **Cracks.** Over a stress of 1, a block warns, and cracks by stress ÷ `endurance` in each tick. It breaks when its cracks get to 1 and it has warned for `warning_ticks`. A prop ends the warning, but the cracks stay.
- **Falls.** A section that's cut off drops straight down. Each of its blocks strikes with its weight × (1 + `impact` × cells dropped), and with the leverage of the overhang that it hits. If that overloads the block that it strikes, it breaks through, and takes on that block's weight. Otherwise it turns to rubble, which weighs on that block.
- **Allowance.** A step deals with one block, one chunk or one link of a chain. If a tick's work doesn't fit, later ticks finish it, and meanwhile nothing else falls or cracks.

With a million blocks and an allowance of 5,000, hosts/cpp/bench.cpp measured under 2 ms for 99% of ticks, up to 10 ms for the worst, and 350 MB of memory. Digging out one block took 900 steps, and a cave-in that took 56,000 blocks took 31 million.

## What's proved
These hold for any edits and allowances, in any order.
- When a tick says that checking has finished, every standing block has a path of touching blocks to the ground.
- A block only comes loose if it has no such path.
- A block that's reported broken, other than by a blow, was reported as warning at least `warning_ticks` ticks earlier.
- In every census, the blocks that were placed equal those that are standing, falling or rubble.
- A tick takes no more steps than its allowance, and takes fewer only if checking has finished.
- `place` is refused only for an unknown material or a cell that's underground or occupied, and `remove` only for an empty cell. A refusal changes nothing, and otherwise they fill or empty just that cell.

## What's only tested
Random games are checked against a slow model, and against a copy of the world that's kept from the events alone. They cover loads and stress, that all the weight reaches the ground, that every overloaded block warns and an eased one starts its warning afresh, that the events tell the whole story, and that a chain has only real failures and begins with an edit. They also check that a smaller allowance changes only the timing, and that the world comes to rest.

Examples cover how fast cracks grow, falls and blows, which failure gets the blame, which materials count as ground, and the C++ wrapper. How long a step takes is only measured.

Indexes and arithmetic are checked at run time. If one fails, which would be a bug, or if memory runs out, the process aborts.
