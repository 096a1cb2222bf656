# Notes

## Rules that must always hold
These hold for every blueprint, with or without fittings.

1. My machine forms the moment that its last block is placed or its last cell is loaded, in any orientation and at any allowed size, however its other blocks got there and whatever else the world does or doesn't hold. Nothing forms that doesn't match its blueprint.
2. No block belongs to two machines, and no number is given twice, even across loads and unloads, and whatever bytes I resume from.
3. When matches compete, the fixed priority decides. A match whose cells are all loaded only goes without a machine if a better machine, awake or asleep, has one of its blocks. The order that I placed the blocks in, the numbers and the resizes have no say in that, or in the near misses. So once everything is loaded, the machines are, but for their numbers, those of a new world with the same blocks.
4. Every machine that formed is reported broken exactly once, by the edit or the load that ends it, and never while it stands.
5. A resize doesn't end my machine. It's resized when the match that replaces it, in that same edit or load, is of its blueprint, in any orientation, and has all of its blocks and more, or some of them and no others. Only the blocks' positions count, and not their materials or the required air. In a join only the oldest machine is resized, and in a cut it goes on as the best part. It keeps its number and its place among the oldest, uses up no number, and has its new placement everywhere, in saves too.
6. If I make the changes listed for a near miss, its blueprint is complete.
7. If a placement at my position has one of its blocks, has no unloaded cell, is within my limit and isn't ruled out by a machine, I get a near miss that's at least as close.
8. Unloading sections, or saving and resuming, and then loading the same blocks back in any order, forms, resizes and breaks nothing.
9. A save from an earlier version of this package still resumes, and no bytes that I resume from can crash my game.
10. If a material that a quick blueprint needs is nowhere near, that blueprint doesn't hold up my edits or my loads.

## Other rules
### Blueprints and machines
- A blueprint is refused if it has no block at its smallest size.
- Required air belongs to no machine, so two machines may need the same air.
- A placement's box includes the cells that are drawn as spaces, and has to lie wholly inside the world.
- Of orientations that look the same, a machine reports the first: rotations before mirror images, and then by where x, y and z point, in the order east, west, up, down, south, north. The same order breaks ties in the priority, and after it come the fewest repeats, stretch by stretch.
- Machines are numbered from 1 in the order that they form.

### Edits
- Swapping a block for another material that its cell allows reports nothing.
- In `set_all`, the last change to a position is the one that counts, for the order of the events too.
- Among an edit's broken machines, the damaged come first, in the order of the changes that damaged them, and then the displaced. Those that form come best first.
- The displaced machines may come in any order, even in an edit that damages nothing, and so may two that one change damages because they share air. Those orders can differ between versions, and between worlds that have the same blocks.

### Near misses
- A placement has one of its blocks if a cell that doesn't allow air holds a material that it allows. One with nothing built is never returned, and never hides another.
- A near miss has at least one change. The priority settles a tie between two with the same number.
- A near miss never needs a block of a machine that outranks it or has the same blueprint.
- There's no near miss at a block or the required air of a machine that has the same blueprint or a higher `priority`.

### Streaming and saving
- A section that's listed twice in one load or unload counts once.
- A load is refused for a block outside its sections even if that block is air.
- A machine that a load forms isn't also reported as woken, and one that's broken isn't asleep.
- In a world that starts unloaded, memory has to follow the loaded sections and the machines, and not the distance walked.
- Loading or unloading one section of the benchmark's world has to take under a millisecond at the median, however much else is loaded or asleep.

### Times
These have to hold for a quick blueprint of any size. README.md says which are quick, and gives the longer times that remain. Those for frames, open and filled boxes and cages are their limits.
- While a hull with up to four fittings is built, `near_misses` within 8 changes takes under 50 µs at the median and 500 µs at the 99th percentile, and a few microseconds in open air.
- In ground of its walls' material, with no fitting in it, an edit takes under 1 ms and a load under 30 ms, even under a finished machine.
- With a room that's drawn at full size, digging out a lone block that no blueprint uses takes under 0.1 ms, and a blast of 200 under 10 ms. Digging a brick off a brick floor takes under 1 ms.
- With a kiln whose inside is drawn as spaces, and no chimney material near, a section of solid brick loads in under 2 ms, and an edit there takes under 0.1 ms.
- A hint on bare ground for a box that may hold anything takes under 10 ms.
- An edit in thick ground that's full of pads or other solids takes under 0.1 s.
