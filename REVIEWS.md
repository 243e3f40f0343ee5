# Reviews
Bugs 1 to 5 and question 5 have since been fixed. README.md gives bug 6 and the other questions as limits.

## 2027-01-09, at 62a929d
Two bugs, both in which edit a chain blames. Nothing was found wrong with what stands, warns, breaks or falls.

Settings are the defaults. A plank has weight 1, strength 200, bending strength 24 and endurance 150. Cells are (x, y), with z = 0. The *jetty* is planks at (0, 0) and from (0, 1) to (3, 1), at rest. Chains are written from the edit onward.

### What was tried
All of it was from C++, through hosts/cpp/roof.hpp.
- 11,000 random games of up to 16 × 14 × 4 cells, with random materials, heaps and burdens, edits in the middle of checks, and coordinates near the largest. Loads and stresses matched a model written for this review, and the events kept a picture in step. The census added up, warnings ran their time, a small allowance gave the same events, and after one edit every chain ended at it.
- Carts that roll, fill up or hop, and up to 32 players walking on floors of up to 200 × 200.
- A chain of a million links, made and freed on a 256 KB stack. A world passed between threads, and four worlds on four threads. No materials, a burden of -0, and the smallest negative one. Valgrind found no leak or bad access in the small scenes.
- README.md's example, the demo, and the gaps below.

### Bugs
**1. A cart whose weight comes on bit by bit escapes the blame, and a passer-by gets it.**
- *Input.* On the jetty, set a cart's burden of 5 on (3, 1), and let it rest. The stress at (1, 1) is 0.915. Set a player's burden of 1.5 on (2, 1), and tick once, which makes it 1.0475. Then fill the cart by 0.25 in each of 40 ticks, up to 15, which makes it 2.3475. Let the world come to rest.
- *Right answer.* `burdened (3, 1) > overloaded (1, 1)`. NOTES.md says that an overload is blamed on what gave the block most of it. The cart gave 1.3 of the 1.3475, by far the most weight too, and no two changes came in one check. That's also the answer if the cart goes from 5 to 15 in one call.
- *What it did.* `burdened (2, 1) > overloaded (1, 1)`, which is the player. It says so even if the player steps off after ten ticks of filling, and the cart breaks the beam alone.
- *A rolling cart does it too.* With a material of 1, 2,000, 240 and 150, build (0, 0) and from (0, 1) to (18, 1). Set a cart of 20 on (1, 1), and let it rest. Set a player of 4 on (18, 1), and tick once, for a stress of 1.117 at (1, 1). Roll the cart out to (17, 1), a cell every 5 ticks, for 2.45. The chain names the player's cell, (18, 1). This isn't the open question in NOTES.md, since the cart moves alone in each of those ticks.

**2. If a tick runs out of allowance, a harmless burden that has come and gone is blamed for a later overload.**
- *Input.* On the jetty, set a burden of 5 on (2, 1), and call `tick(1)`. Set that burden to 0, and place planks from (4, 1) to (7, 1). Let the world come to rest.
- *Right answer.* `placed (7, 1) > overloaded (1, 1)`, as it gives with `tick(5000)`, or with no tick between the two burdens. The burden could only have taken (1, 1) to 0.71, and was gone before the planks took it to 1.2, so it gave none of the overload. NOTES.md says that a smaller allowance doesn't change what happens, and that a burden that's put on and taken off between two checks isn't blamed.
- *What it did.* `burdened (2, 1) > overloaded (1, 1)`. The load at (1, 1) never included that burden.
- It happens at an allowance of 5,000 too, when work on another building uses up the tick at that point. It also happens with a block of weight 5 that's placed at (2, 2) and then removed, in place of the burden, at an allowance of 4 or 5.

### For the owner to decide
README.md or NOTES.md allows each of these, but they could hurt a player.
1. **Walking can stop time for the whole world.** That edits hold up cracking and falling was settled before there were burdens, and now just moving about is an edit. The scene was a strong floor on four corner posts, with players near its middle, at an allowance of 5,000. On 150 × 150, 32 players each moved 5 cells a second. For the whole minute that was tried, a block elsewhere hung in midair, and an overloaded shelf elsewhere never even warned. On 200 × 200, one burden that moves in every tick does the same, and 8 players at 5 cells a second make a fall take 4 times as long. On 60 × 60, 32 players held nothing up.
2. **A cart that has left can still get its floor smashed.** In the ticket's case 5, set the burden to 0 just before the 28th tick of the fall, in which the plank strikes. The floor is smashed, though it would hold without the burden, and does if that's taken off a tick sooner. A prop that's placed just before a blow doesn't help either.
3. **Whoever is moving takes the blame.** The open question in NOTES.md is as it says: a player of 0.01 was blamed for a cart of 7. It also goes the other way. On the jetty, with a cart of 8 on (2, 1), place planks from (4, 1) to (6, 1), and in the same tick roll the cart *back* to (1, 1). The move lowers the stress, but the chain names the cart. If the cart stays put, it names (6, 1).
4. **Hopping holds up any weight.** A lone plank with a burden of a million, taken off for one tick in every 90, still stood after 10,000 ticks, with its cracks at 1. Each easing starts the warning afresh.

These were settled earlier, and are as NOTES.md says: the 50 × 50 × 101 tower takes 171 million steps, a cut before the first check is blamed on a placement, a late prop saves only what's still standing, and rock that falls on the heels of other rock shatters.

## 2027-01-09, second review, at 4cbbaab
Four more bugs, all in which edit a chain blames when one check finds several. Nothing was found wrong with what stands, warns, breaks or falls. The two bugs above are still open.

The settings, the plank, the jetty and the notation are as above. Rock is heaping, with 2, 600, 40 and 100. Each input ends by letting the world come to rest.

### What was tried
All of it was from C++, and the bugs are the same in a build and a release.
- 183,000 overloads that followed two edits in one tick, each compared with what either edit does alone. 449,000 falls that followed edits in the middle of a check, which README.md names as a gap.
- 3,000 random collapses on bedrock. All the weight ended up on the ground, apart from what broke by overload. They ended the same in units 2^90 times larger or smaller, and 2 billion cells away. In units a tenth the size one ended differently, and turned a quarter round 54 did. Those weren't traced, and may just be ties, which the rules leave open.
- The game's process: other rounding modes, flushing to zero, trapping floats, a global world, a fork, and a shared library that's loaded and unloaded. Memory didn't leak over 200,000 ticks that each ran on a new thread, or over 10 million edits.
- Times for mines, towers, islands, viaducts, columns of 16,000 heaps, and cells that are spaced by powers of two. README.md's way to ship, and its benchmark.

### Bugs
**3. A prop that does no harm is blamed for another edit's overload.**
- *Input.* On the jetty, add planks from (0, 2) to (3, 2), set a burden of 14 on (3, 2), and let it rest. Then, in one tick and in either order, remove (2, 2) and place a prop at (1, 0).
- *Right answer.* `removed (2, 2) > overloaded (2, 1)`, as it gives without the prop. The removal takes (2, 1) from a load of 13.75 and a stress of 0.34 to 17 and 1.46. The prop changes neither number, with or without the removal. NOTES.md says that an overload is blamed on what gave the block most of it.
- *What it did.* `placed (1, 0) > overloaded (2, 1)`, so the player who shored the beam up is named, and the one who cut it isn't.

**4. Whoever knocks out a prop escapes the blame, if a lighter weight comes on in the same tick.**
- *Input.* On the jetty, place a prop at (3, 0), set burdens of 6 on (2, 1) and (3, 1), and let it rest. Then, in one tick and in either order, remove the prop and set a burden of 8 on (1, 1).
- *Right answer.* `removed (3, 0) > overloaded (1, 1)`. NOTES.md blames the change that added the most weight through any one side, and counts what a prop was carrying as added. The removal adds 14 to (1, 1), all through one side, and the burden adds 8. Alone, the removal makes a stress of 1.575, and the burden 0.42. So this isn't the open question about weight and leverage, since both point to the removal.
- *What it did.* `burdened (1, 1) > overloaded (1, 1)`.

**5. Replacing a plank with a new one takes the blame from a cart.**
- *Input.* On the jetty, set a burden of 4 on (3, 1), and let it rest. Then, in one tick, remove (2, 1), place a plank there again, and set a burden of 5 on (1, 1). Replacing a block is a game's only way to mend its cracks.
- *Right answer.* `burdened (1, 1) > overloaded (1, 1)`, as it gives without the repair. The burden takes the stress from 0.785 to 1.018. From one check to the next, the repair adds no weight and sends none another way. Alone, it leaves the load at 7 and the stress at 0.785.
- *What it did.* `placed (2, 1) > overloaded (1, 1)`.

**6. If edits come in the middle of a check, a fall can be blamed on a block that never joined it to the ground.** This is rare, and came up once in the 449,000 falls.
- *Input.* Build these 16 planks, a column at a time from the left and from the bottom up, and let them rest. Remove A, call `tick(2)`, remove B, call `tick(19)`, and remove C.
  ```text
  y = 3   # # # . #
  y = 2   # # # C #     A is (1, 0), B is (0, 1) and C is (3, 2).
  y = 1   B # . # #
  y = 0   . A # . #
  ```
- *Right answer.* `removed (3, 2)`, as it gives with ample ticks, or else `removed (1, 0)`. NOTES.md blames a fall on the loss of one of the chunk's last supports, which had its own way to the ground. Only A and C had one. B touched nothing but the seven blocks that fell.
- *What it did.* `removed (0, 1)`.

### For the owner to decide
README.md or NOTES.md allows each of these, but they could hurt a player.

5. **Something that falls far away decides whether rock heaps or vanishes.** Place rock at (4, 0), planks at (4, 1) and (5, 1), rock at (5, 6), a plank at (6, 1), and rock at (6, 2) and (6, 9), in that order and in one tick. Three rocks land as heaps. If a plank is first placed at (1000, 1), in the same tick, only two do, and (6, 1) is left empty. NOTES.md says that rock on the heels of other rock *may* shatter, but not that this depends on the rest of the world. With 60 blocks scattered 1,000 cells away, 980 of the 3,000 random collapses ended differently. That matters if a game plays back or predicts just one part of its world.
6. **A plain fall can take minutes, with nothing breaking.** Take the lowest course from under a solid 30 × 30 × 400 tower that's too strong to crack and doesn't heap. Its fall takes 584 ticks with an ample allowance, and 15,249 at 5,000, which is over 4 minutes in place of 10 seconds. The rest of the world's falls and cracks slow down with it. Twice the height takes four times the steps. The slow collapse that was settled earlier was about blocks that break one at a time.
7. **A new plank stops a blow that a sound old one can't.** A plank that's placed at (3, 6) smashes the jetty's tip in the 55th tick. If the tip is replaced just before that tick, it holds.
8. **hosts/cpp/roof.hpp doesn't compile with `-fno-exceptions`,** which many games use. README.md doesn't say that it needs exceptions.
