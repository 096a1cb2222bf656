# Notes

## Open questions about the spec
- **May a better match take blocks from a machine that still matches?** The spec gives "a fixed priority", and only speaks of breaking a machine "when it stops matching". Here it may, and the loser is reported broken, as `displaced`. Otherwise an oven that forms on the way to a kiln would keep the kiln from ever forming. The price is that a neighbor who builds against a machine's wall can displace it.
- **Is required air one of a machine's blocks?** Here it isn't, so two machines may need the same air.
- **Is a mirror image an orientation?** Here it's only one if the blueprint says so.

## Rules that must always hold
1. My machine forms the moment that its last block is placed, in any orientation and at any allowed size, and nothing forms that doesn't match its blueprint.
2. No block belongs to two machines.
3. When matches compete, the fixed priority decides, whatever order I placed the blocks in. A match only goes without a machine if a better machine has one of its blocks.
4. Every machine that formed is reported broken exactly once, by the edit that ends it, and never while it stands.
5. If I make the changes listed for a near miss, its blueprint is complete.

## Other rules
