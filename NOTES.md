# Notes

## Open questions
None.

## Rules that must always hold
1. My machine forms the moment that its last block is placed or its last cell is loaded, in any orientation and at any allowed size, however its other blocks got there and whatever else the world does or doesn't hold. Nothing forms that doesn't match its blueprint.
2. No block belongs to two machines, and no number is given twice, even across loads, unloads and a resume.
3. When matches compete, the fixed priority decides, whatever order I placed the blocks in. A match whose cells are all loaded only goes without a machine if a better machine, awake or asleep, has one of its blocks.
4. Every machine that formed is reported broken exactly once, by the edit or the load that ends it, and never while it stands. A resize doesn't end it.
5. If I make the changes listed for a near miss, its blueprint is complete.
6. If a placement at my position has one of its blocks, has no unloaded cell, is within my limit and isn't ruled out by a machine, I get a near miss that's at least as close.
7. A machine with fittings forms, breaks and is hinted at by the same rules as any other.
8. Unloading sections, or saving and resuming, and then loading the same blocks back in any order, forms, resizes and breaks nothing.
9. Once everything is loaded, the machines are, but for their numbers, those of a new world with the same blocks.
10. No bytes that I resume from can crash my game, or give two machines one block or number.
11. If the match that replaces my machine, in that same edit or load, has all of its blocks and more, or some of them and no others, it keeps its number and isn't reported broken. In a join only the oldest machine does, and in a cut only the best part.
12. Numbers and resizes have no say in which placements stand, or in the near misses.
13. If a material that a quick blueprint needs is nowhere near, that blueprint doesn't hold up my edits or my loads. It still forms the moment that its last block arrives, whichever that is.
14. A save from an earlier version of this package still resumes.

## Other rules
- A better match may displace a machine that still matches, even a neighbor's. That's how an oven that forms on the way to a kiln gives way to it.
- Required air belongs to no machine, so two machines may need the same air.
- A mirror image only counts if the blueprint says so.
- Machines are numbered from 1 in the order that they form. One that's broken in one edit and mended in a later one gets a new number.
- A machine is resized when one edit or load replaces it with a match of the same blueprint, in any orientation, that has all of its blocks and more, or some of its blocks and no others. That's one event, in place of a broken and a formed. Any other replacement breaks one machine and forms another.
- In a join the oldest machine goes on, even if it's the smallest. In a cut the best part does. A match with exactly the same blocks is no resize.
- Only the match that wins can keep my machine's number. So a second chimney that outranks the first gives a new number, as can a block at the end of a rail near its greatest length, or of a long line of rails.
- A sleeper's fate doesn't wait for its other sections. So changing one can cost its number, and the order of the loads can matter.
- A resize goes by the positions of the blocks. Their materials and the required air don't count.
- A resized machine keeps its number and its place among the oldest, uses up no number, and has its new placement everywhere, in saves too.
- An edit reports its damaged machines first, in the order of the changes that damaged them, then the displaced ones, then the resized, oldest first, and then those that form, best first. A load's woken machines come just before the resized.
- No other order is promised. The displaced machines may come in any order, even in an edit that damages nothing, and so may two that one change damages because they share air. Those orders can differ between versions, and between worlds that have the same blocks.
- Swapping a block for another material that its cell allows reports nothing.
- In `set_all`, the last change to a position is the one that counts, for the order of the events too.
- A placement's box includes the cells that are drawn as spaces, and has to lie wholly inside the world.
- Of orientations that look the same, a machine reports the first: rotations before mirror images, and then by where x, y and z point, in the order east, west, up, down, south, north. The same order breaks ties in the priority, and after it come the fewest repeats, stretch by stretch.
- Only a placement that already has one of its blocks can be a near miss: a cell that doesn't allow air, and holds a material that it allows. One with nothing built is never returned, and never hides another.
- A near miss has at least one change. The priority settles a tie between two with the same number.
- A near miss never needs a block of a machine that outranks it or has the same blueprint.
- A near miss may ask me to dig out any machine's block where it needs air, and nothing marks that change.
- There's no near miss at a block or the required air of a machine that has the same blueprint or a higher `priority`.
- While a hull with up to four fittings is built, `near_misses` within 8 changes has to take under 50 µs at the median and 500 µs at the 99th percentile, and a few microseconds in open air. README.md says which blueprints are quick. The longer times that it gives for frames, open and filled boxes and cages are their limits. Any other may be slow, and is still accepted.
- For a quick blueprint of any size, these times have to hold. README.md gives the longer ones that remain.
  - In ground of its walls' material, with no fitting in it, an edit takes under 1 ms and a load under 30 ms, even under a finished machine.
  - With a room that's drawn at full size, digging out a lone block that no blueprint uses takes under 0.1 ms, and a blast of 200 under 10 ms. Digging a brick off a brick floor takes under 1 ms.
  - With a kiln whose inside is drawn as spaces, and no chimney material near, a section of solid brick loads in under 2 ms, and an edit there takes under 0.1 ms.
  - A hint on bare ground for a box that may hold anything takes under 10 ms.
  - An edit in thick ground that's full of pads or other solids takes under 0.1 s.
- A blueprint is refused if it has no block at its smallest size. None is refused for its cost, even if it can fill the memory.
- A section that's listed twice in one load or unload counts once.
- A load is refused for a block outside its sections even if that block is air.
- A machine that a load forms or resizes isn't also reported as woken. A sleeper that an edit or a load resizes is then awake, and one that's broken isn't asleep.
- A resumed world has nothing loaded. A game that doesn't stream has to load every section where it can build, even the empty ones.
- A save is refused if one of its blueprints has changed at all, even in its name or the order of its legend.
- Loading or unloading one section of the benchmark's world has to take under a millisecond at the median, however much else is loaded or asleep.
- In a world that starts unloaded, memory has to follow the loaded sections and the machines, and not the distance walked.
