# Notes

## Open questions about the spec
- **May a better match take blocks from a machine that still matches?** The spec gives "a fixed priority", and only speaks of breaking a machine "when it stops matching". Here it may, and the loser is reported broken, as `displaced`. Otherwise an oven that forms on the way to a kiln would keep the kiln from ever forming. The price is that a neighbor who builds against a machine's wall can displace it.
- **Is required air one of a machine's blocks?** Here it isn't, so two machines may need the same air.
- **Is a mirror image an orientation?** Here it's only one if the blueprint says so.
- **Which blueprints have to be matched "in microseconds"?** Here it's the three quick shapes in README.md, up to 24 blocks each way. A kiln with a door takes hundreds of microseconds for a near miss, and a pad that may be 32 wide can take half a second for an edit. The alternatives are more quick searches, or to have `register` refuse what would be slow.
- **May a near miss ask me to dig out a better machine's block?** Here it may, where it needs air, and nothing marks that change. The alternative is to pass over such placements.

## Rules that must always hold
1. My machine forms the moment that its last block is placed, in any orientation and at any allowed size, and nothing forms that doesn't match its blueprint.
2. No block belongs to two machines.
3. When matches compete, the fixed priority decides, whatever order I placed the blocks in. A match only goes without a machine if a better machine has one of its blocks.
4. Every machine that formed is reported broken exactly once, by the edit that ends it, and never while it stands.
5. If I make the changes listed for a near miss, its blueprint is complete.
6. If a placement at my position has one of its blocks, is within my limit and isn't ruled out by a machine, I get a near miss that's at least as close.

## Other rules
- Machines are numbered from 1 in the order that they form. One that's broken and mended gets a new number, and so does one that's replaced by a larger size of itself.
- An edit reports its damaged machines first, in the order of the changes that damaged them, then the displaced ones, and then those that form, best first.
- No other order is promised. The displaced machines may come in any order, even in an edit that damages nothing, and so may two that one change damages because they share air. Those orders can differ between versions, and between worlds that have the same blocks.
- Swapping a block for another material that its cell allows reports nothing.
- In `set_all`, the last change to a position is the one that counts, for the order of the events too.
- A placement's box includes the cells that are drawn as spaces, and has to lie wholly inside the world.
- Of orientations that look the same, a machine reports the first: rotations before mirror images, and then by where x, y and z point, in the order east, west, up, down, south, north. The same order breaks ties in the priority, and after it come the fewest repeats, stretch by stretch.
- Only a placement that already has one of its blocks can be a near miss: a cell that doesn't allow air, and holds a material that it allows. One with nothing built is never returned, and never hides another.
- A near miss has at least one change. The priority settles a tie between two with the same number.
- A near miss never needs a block of a machine that outranks it or has the same blueprint. Its changes may still break a machine, such as one that stands where it needs air.
- There's no near miss at a block or the required air of a machine that has the same blueprint or a higher `priority`.
- A blueprint is refused if it has no block at its smallest size.
