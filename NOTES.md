# Notes

## Open questions
- **Which machine goes on when an edit joins several into one?** Each fits the rule for a resize, but a machine has one number. For now the oldest is resized, even if it's the smallest, and the others are reported broken.
- **Which part goes on when an edit cuts a machine into several?** For now it's the best by the fixed priority, which is the one with the most blocks. The others form with new numbers.
- **Is a match with exactly the same blocks a resize,** as when a vent turns because its air is blocked? For now it isn't, since "some of its blocks" is read as fewer than all. One machine breaks and another forms.
- **Should a machine keep its number when blocks are only added, but the best match then leaves out some of its old ones?** A rail of 5 that may be 6 long does that if one batch adds two blocks at its low end, and so does a kiln that gets a second, taller chimney. For now those count as "any other replacement", so one machine breaks and another forms.

## Rules that must always hold
1. My machine forms the moment that its last block is placed or its last cell is loaded, in any orientation and at any allowed size, however its other blocks got there and whatever else the world does or doesn't hold. Nothing forms that doesn't match its blueprint.
2. No block belongs to two machines, and no number is given twice, even across loads, unloads and a resume.
3. When matches compete, the fixed priority decides, whatever order I placed the blocks in. A match whose cells are all loaded only goes without a machine if a better machine, awake or asleep, has one of its blocks.
4. Every machine that formed is reported broken exactly once, by the edit or the load that ends it, and never while it stands. A resize doesn't end it.
5. If I make the changes listed for a near miss, its blueprint is complete.
6. If a placement at my position has one of its blocks, has no unloaded cell, is within my limit and isn't ruled out by a machine, I get a near miss that's at least as close.
7. A machine with fittings forms, breaks and is hinted at by the same rules as any other.
8. Unloading sections, or saving and resuming, and then loading the same blocks back in any order, forms, resizes and breaks nothing.
9. Once everything is loaded, the machines are, but for their numbers, those of a new world with the same blocks.
10. No bytes that I resume from can crash my game, or give two machines one block or number.
11. When I only add blocks to my machine, or only take some away, and it then stands at another size, it keeps its number and isn't reported broken. The open questions say where that stops.
12. Numbers and resizes have no say in which placements stand, or in the near misses.

## Other rules
- A better match may displace a machine that still matches, even a neighbor's. That's how an oven that forms on the way to a kiln gives way to it.
- Required air belongs to no machine, so two machines may need the same air.
- A mirror image only counts if the blueprint says so.
- Machines are numbered from 1 in the order that they form. One that's broken in one edit and mended in a later one gets a new number.
- A machine is resized when one edit or load replaces it with a match of the same blueprint, in any orientation, that has all of its blocks and more, or some of its blocks and no others. That's one event, in place of a broken and a formed. Any other replacement breaks one machine and forms another.
- A resize goes by the positions of the blocks. Their materials and the required air don't count.
- A resized machine keeps its number and its place among the oldest, uses up no number, and has its new placement everywhere, in saves too.
- An edit reports its damaged machines first, in the order of the changes that damaged them, then the displaced ones, then the resized, oldest first, and then those that form, best first. A load's woken machines come just before the resized.
- No other order is promised. The displaced machines may come in any order, even in an edit that damages nothing, and so may two that one change damages because they share air. Those orders can differ between versions, and between worlds that have the same blocks.
- Swapping a block for another material that its cell allows reports nothing.
- In `set_all`, the last change to a position is the one that counts, for the order of the events too.
- A placement's box includes the cells that are drawn as spaces, and has to lie wholly inside the world.
- Of orientations that look the same, a machine reports the first: rotations before mirror images, and then by where x, y and z point, in the order east, west, up, down, south, north. The same order breaks ties in the priority, and after it come the fewest repeats, stretch by stretch.
- Only a placement that already has one of its blocks can be a near miss: a cell that doesn't allow air, and holds a material that it allows. One with nothing built is never returned, and never hides another.
- A near miss has at least one change. The priority settles a tie between two with the same number.
- A near miss never needs a block of a machine that outranks it or has the same blueprint.
- A near miss may ask me to dig out any machine's block where it needs air, and nothing marks that change.
- There's no near miss at a block or the required air of a machine that has the same blueprint or a higher `priority`.
- While a hull with up to four fittings is built, `near_misses` within 8 changes has to take under 50 µs at the median and 500 µs at the 99th percentile, and a few microseconds in open air. README.md says which blueprints are quick. The longer times that it gives for frames, open and filled boxes and cages are their limits. Any other may be slow, and is still accepted.
- A blueprint is refused if it has no block at its smallest size.
- A section that's listed twice in one load or unload counts once.
- A load is refused for a block outside its sections even if that block is air.
- A machine that a load forms or resizes isn't also reported as woken. A sleeper that an edit or a load resizes is then awake, and one that's broken isn't asleep.
- A saved blueprint only counts as unchanged if all of it is the same, even its name and the order of its legend.
- Loading or unloading one section of the benchmark's world has to take under a millisecond at the median, however much else is loaded or asleep.
- In a world that starts unloaded, memory has to follow the loaded sections and the machines, and not the distance walked.
