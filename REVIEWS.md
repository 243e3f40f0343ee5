# Reviews

## 2027-01-09, at 62a929d
Two bugs, both in which edit a chain blames. Nothing was found wrong with what stands, warns, breaks or falls.

Settings are the defaults. A plank has weight 1, strength 200, bending strength 24 and endurance 150. Cells are (x, y), with z = 0. The *jetty* is planks at (0, 0) and from (0, 1) to (3, 1), at rest. Chains are written from the edit onward.

### What was tried
All of it was from C++, through hosts/cpp/roof.hpp.
- 11,000 random games of up to 16 × 14 × 4 cells, with random materials, heaps and burdens, edits in the middle of checks, and coordinates near the largest. Loads and stresses matched a model written for this review, and the events kept a picture in step. The census added up, warnings ran their time, a small allowance gave the same events, and after one edit every chain ended at it.
- Carts that roll, fill up or hop, and up to 32 players walking on floors of up to 200 × 200.
- A chain of a million links, made and freed on a 256 KB stack. A world passed between threads, and four worlds on four threads. No materials, a burden of -0, and the smallest negative one. Valgrind found no leak or bad access in the small scenes.
- README.md's example, the demo, and the gaps below.

### Bugs
**1. A cart whose weight comes on bit by bit escapes the blame, and a passer-by gets it.**
- *Input.* On the jetty, set a cart's burden of 5 on (3, 1), and let it rest. The stress at (1, 1) is 0.915. Set a player's burden of 1.5 on (2, 1), and tick once, which makes it 1.0475. Then fill the cart by 0.25 in each of 40 ticks, up to 15, which makes it 2.3475. Let the world come to rest.
- *Right answer.* `burdened (3, 1) > overloaded (1, 1)`. NOTES.md says that an overload is blamed on what gave the block most of it. The cart gave 1.3 of the 1.3475, by far the most weight too, and no two changes came in one check. That's also the answer if the cart goes from 5 to 15 in one call.
- *What it did.* `burdened (2, 1) > overloaded (1, 1)`, which is the player. It says so even if the player steps off after ten ticks of filling, and the cart breaks the beam alone.
- *A rolling cart does it too.* With a material of 1, 2,000, 240 and 150, build (0, 0) and from (0, 1) to (18, 1). Set a cart of 20 on (1, 1), and let it rest. Set a player of 4 on (18, 1), and tick once, for a stress of 1.117 at (1, 1). Roll the cart out to (17, 1), a cell every 5 ticks, for 2.45. The chain names the player's cell, (18, 1). This isn't the open question in NOTES.md, since the cart moves alone in each of those ticks.

**2. If a tick runs out of allowance, a harmless burden that has come and gone is blamed for a later overload.**
- *Input.* On the jetty, set a burden of 5 on (2, 1), and call `tick(1)`. Set that burden to 0, and place planks from (4, 1) to (7, 1). Let the world come to rest.
- *Right answer.* `placed (7, 1) > overloaded (1, 1)`, as it gives with `tick(5000)`, or with no tick between the two burdens. The burden could only have taken (1, 1) to 0.71, and was gone before the planks took it to 1.2, so it gave none of the overload. NOTES.md says that a smaller allowance doesn't change what happens, and that a burden that's put on and taken off between two checks isn't blamed.
- *What it did.* `burdened (2, 1) > overloaded (1, 1)`. The load at (1, 1) never included that burden.
- It happens at an allowance of 5,000 too, when work on another building uses up the tick at that point. It also happens with a block of weight 5 that's placed at (2, 2) and then removed, in place of the burden, at an allowance of 4 or 5.

### For the owner to decide
README.md or NOTES.md allows each of these, but they could hurt a player.
1. **Walking can stop time for the whole world.** That edits hold up cracking and falling was settled before there were burdens, and now just moving about is an edit. The scene was a strong floor on four corner posts, with players near its middle, at an allowance of 5,000. On 150 × 150, 32 players each moved 5 cells a second. For the whole minute that was tried, a block elsewhere hung in midair, and an overloaded shelf elsewhere never even warned. On 200 × 200, one burden that moves in every tick does the same, and 8 players at 5 cells a second make a fall take 4 times as long. On 60 × 60, 32 players held nothing up.
2. **A cart that has left can still get its floor smashed.** In the ticket's case 5, set the burden to 0 just before the 28th tick of the fall, in which the plank strikes. The floor is smashed, though it would hold without the burden, and does if that's taken off a tick sooner. A prop that's placed just before a blow doesn't help either.
3. **Whoever is moving takes the blame.** The open question in NOTES.md is as it says: a player of 0.01 was blamed for a cart of 7. It also goes the other way. On the jetty, with a cart of 8 on (2, 1), place planks from (4, 1) to (6, 1), and in the same tick roll the cart *back* to (1, 1). The move lowers the stress, but the chain names the cart. If the cart stays put, it names (6, 1).
4. **Hopping holds up any weight.** A lone plank with a burden of a million, taken off for one tick in every 90, still stood after 10,000 ticks, with its cracks at 1. Each easing starts the warning afresh.

These were settled earlier, and are as NOTES.md says: the 50 × 50 × 101 tower takes 171 million steps, a cut before the first check is blamed on a placement, a late prop saves only what's still standing, and rock that falls on the heels of other rock shatters.
