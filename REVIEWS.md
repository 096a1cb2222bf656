# Reviews

## 2027-01-08, after resizing was added (8a41531)
One bug, which is one of speed. I saw no wrong answer, no panic and no lost save.

### What I tried
- About 39,000 random games through an optimized build, against a brute-force model that I wrote for the review. It compared every event, number, machine and near miss, including 128,000 resizes. The games had small, solid, hollow, fitted and irregular blueprints of up to 38 blocks long, catalogs of over 64, the world's edges, batches, loads in any order, and restarts with a longer catalog. The model follows NOTES.md on the open questions. Nothing differed.
- Resizes by hand with the ticket's kiln, rail and lamp: at their greatest sizes, joined, cut, asleep, and loaded in each order.
- Times for long rails, wide pads, large solids, corner markers and large fixed drawings, changing one limit at a time.
- README.md's first example, from a new project that added the package. It works.

### Bugs
**1. With a large room that's drawn at full size and has a door, digging a lone block anywhere takes up to a third of a second.**
- **Input.** Register one blueprint with no stretches: a hollow cube of `B` (material 1), n blocks each way and with `.` inside. One cell is `D` (material 2), at x = n/2, y = 1, z = 0. In an empty `World.new`, call `set(Point(0, 0, 0), 7)` and then `set(Point(0, 0, 0), 0)`. For the batch, put 7 at (3i, 0, 3j) for i in 0..20 and j in 0..10, and clear those 200 blocks with one `set_all`.
- **Right answer.** No events, in microseconds, as SPEC.md promises for typical edits. Material 7 is in no blueprint, and the world has no block of 1 or 2. README.md counts this shape among the quick ones, as a hull with one fitting of up to 24 blocks each way, and warns of slow edits only where many fittings slide. A game meets this with the last leaf of a tree, or a block that falls.
- **What it did.** It reported no events, but took these times:

| Blueprint | One dig | The batch of 200 |
|-|-:|-:|
| n = 11 | 6 ms | 1.4 s |
| n = 16 | 43 ms | 7.8 s |
| n = 24 | 350 ms | 37 s |
| n = 24, `upright` | 70 ms | 6.2 s |
| The same room of 24, drawn small with stretches that have `least` equal to `most` | 0.1 ms | 9 ms |
| n = 24 with no door | under 0.1 ms | 0.2 ms |

Digging out a brick that sits on a floor of bricks takes 17 ms at n = 24, against 0.15 ms with the stretches.

### For the owner to decide
The first five spill a machine's contents. Each follows the ticket's definition of a resize, so I don't count them as bugs. But 1, 2 and 4 go against its first "must hold" as a player would read it, and the examples in NOTES.md only show 4. The blueprints are the ticket's.

1. **Making a sleeper longer can cost it its number.** Paste rail 1 from (14,0,0) to (16,0,0), unload section (1,0,0), and put a 3 at (13,0,0). Rail 1 is displaced, and rail 2 forms from 13 to 15. Loading the section then resizes rail 2. With everything loaded, the same edit resizes rail 1.
2. **So can making it shorter, or just the order of the loads.** Paste the kiln with a chimney of two, unload section (0,0,0), and dig out (16,5,2). Kiln 1 is damaged, and loading the section forms kiln 2. Likewise, save and resume that kiln, and load it with a chimney of one. Section (0,0,0) first, or both together, resizes kiln 1. Section (1,0,0) first breaks it and then forms kiln 2. Should a sleeper's fate wait until its other cells are loaded?
3. **One block beside a machine can replace it with another of the same size.** Paste the kiln, and put a 2 on its roof at (15,4,1), or on its wall at (13,1,2). That wins the tie as the chimney, so kiln 1 is displaced and kiln 2 forms. Taking the block away breaks kiln 2 and forms kiln 3. A rail of 6 is also replaced if it gets a block at its low end, but not at its high end.
4. **A rail near its greatest length can lose its number.** Paste a rail from 0 to 4, and add -2 and -1 in one batch: rail 1 is displaced, and rail 2 forms with 6 blocks. That's the open question in NOTES.md. It happens on digging too, which that doesn't mention. Paste a rail from 0 to 5, put a 3 at 6, and dig out 1: rail 1 is damaged, and rail 2 forms from 2 to 6.
5. **A join breaks the newer machine, even if it's the larger.** Paste rail 1 from 0 to 1 and rail 2 from 3 to 5, and fill 2. Rail 2 is reported as `:displaced`, so a game that follows README.md spills its contents. That's an open question too.
6. **A generous `most` is accepted, and can then freeze a game or fill its memory.** README.md warns of both, with smaller numbers. Should `register` refuse such a blueprint?
   - With a pad of 2 to 64 each way, a 64x64 floor takes 2.3 GB, and digging its corner takes 12 s.
   - With a solid of 2 to 32 each way, a cube of 16 takes 770 MB, and 6 s to load.
   - With a hollow tank whose three stretches have `most: 65535`, one `near_misses` within 2 changes in open air hadn't returned after 3 minutes.

### What's called proved
README.md said that a match that wins is proved to come to stand. It isn't: in a scratch copy, I had `Machines.try_to_form` return true and form nothing whenever a match has no rival, and `stet prove` still passed. Nor does any claim on `World` say that a machine is only resized when its blocks call for it. README.md now lists both as only tested.

## 2027-01-08, a second look, where the first didn't go (2d61dc0)
Three bugs, all of speed, and all in ground that's made of a blueprint's own material. I saw no wrong answer, no panic and no lost save.

### What I tried
- About 46,000 random games that held the quick searches against the plain one, with nearly a million near misses and limits of up to 100 changes. The hulls were up to 24 blocks each way and had missing ends, chimneys of blocks or air on any side, fittings, optional slices, mirrors and overlapping legends. Nothing differed. I cut off 23 slow games, and one of them ran out of memory when I ran it again (question 3).
- About 8,700 games of up to four competing solids, frames and rails on dense ground, with edits between loads and restarts. The events always added up to `machines()`, and rules 8 and 9 of NOTES.md held.
- 660,000 forged saves of eight kinds of machine, with right checksums. I loaded and played the 10,000 that resumed. None panicked, or gave two machines one block or number.
- A million machines saved and resumed, 1,000 blueprints, keys of 26,000 materials, empty and non-ASCII drawings, and stretches at the ends of an `Int`. All were fine.
- Times for 25 everyday blueprints in stone ground, from an optimized build on a shared machine.

### Bugs
B allows material 1 and D allows 2. "The ground" is material 1 from (0,0,0) to (47,31,47).

**1. With a house that has one sliding door and may hold anything, placing a stone takes seconds, and loading a section takes over a minute.**
- **Input.** Register an `upright` blueprint with the layers `["BBBBB", "BBBBB", "BBBBB"]`, `["BBDBB", "B   B", "BBBBB"]`, `["BBBBB", "B   B", "BBBBB"]` and `["BBBBB", "BBBBB", "BBBBB"]`. It stretches on x at 1 and at 3 (0 to 6 times each), on y at 2 (0 to 12) and on z at 1 (1 to 13), so it's at most 15 blocks each way. In a `World.unloaded`, load sections (0,0,0) to (2,2,2) with the ground. For the reload, build a hollow box of 1 from (20,32,20) to (26,36,26) with a 2 at (23,33,20), which forms a house. Then unload section (1,1,1), and load the same blocks back.
- **Right answer.** No events, in microseconds for an edit, as SPEC.md promises. README.md counts this among the quick shapes, as a hull with one fitting. Its worst cases are tens of milliseconds for an edit "with many fittings that slide", and 30 ms for a load in ground of a kiln's own material. Nothing matches in the ground, and until the house is built the world has no door at all.
- **What it did.** It reported no events, but took these times:

| Call | This house | With `...` for its spaces |
|-|-:|-:|
| Putting a 1 back at (24,31,24), on the surface, after digging it out | 0.8 s | 1 ms |
| The same at (24,16,24) | 4 s | under 0.1 ms |
| Reloading the section under the house | 77 s | 13 ms |
| `set_all` of a cube of 1, 16 blocks each way, in an empty `World.new` | 4 s | 1 ms |

At up to 9 blocks each way (0 to 3, 0 to 6 and 1 to 7 times), the reload still takes 8 s. At up to 23 (0 to 10, 0 to 20 and 1 to 21), the two edits take 15 s and 45 s.

**2. With a box that has a controller on its corner and may hold anything, a hint on bare ground takes 0.4 s.**
- **Input.** Register the layers `["DBB", "BBB", "BBB"]`, `["BBB", "B B", "BBB"]` and `["BBB", "BBB", "BBB"]`, with a stretch at 1 on each axis, 1 to 22 times. In a `World.new`, paste the ground, and call `near_misses(Point(24, 31, 24), 1)`.
- **Right answer.** A near miss of one change, in microseconds. It's a quick shape with the smallest limit. README.md names three kinds that can miss 50 µs, and the worst of those takes 30 ms. This closed box is none of them.
- **What it did.** It found a near miss of one change in 430 ms, or 220 ms if it's `upright`. With `B.B` in the middle, it takes 0.1 ms within 2 changes.

**3. With a pad that isn't `upright`, one edit in thick ground takes up to 4 s, and filling a world takes half a minute.**
- **Input.** Register one B, stretched on x and z from 3 to 24 times. In a `World.new`, paste a cube of 1 from (0,0,0) to (47,47,47), dig out (3,3,3) and put it back. Then, with the benchmark's pad of 3 to 9, paste 128x64x128 blocks of its material.
- **Right answer.** Milliseconds for the edit. README.md exempts solids within 24 blocks from the cost of matching inside themselves, and gives 10 ms for an edit inside a large one.
- **What it did.** The dig took 1 s and putting it back 4.4 s, with 192 events each. With `upright`, each takes under 0.2 ms and has 4 events. The paste took 26 s to form 12,936 pads.

### For the owner to decide
1. **A game that doesn't stream can't resume its world as it was.** Paste a rail into a `World.new`, save and resume. A `set_all` of its blocks then reports nothing and stores nothing, and the rail stays asleep, though that call's comment offers it "for loading a saved world". If the game loads just the sections that have blocks, a rail that's later built in an empty one is ignored without any sign. README.md does say that nothing is loaded. Should there be a way to resume with the rest of the world as loaded air?
2. **Any change to a blueprint makes the whole save unusable.** With just a name changed, `resume` fails, as README.md says. So an update that mends a typo or allows one more material has to start a new world, where every machine gets a new number, even those of the other blueprints. Should there be a way to keep the machines that still fit?
3. **A quick hull that matches inside itself can fill the memory.** README.md warns of this with 5 to 9 MB a section, and the first review's question 6 has blueprints beyond the quick limits. This is within them: take bug 2's box with a B for its D. Loading one section of its material takes 7 s and 480 MB. In one random game, pasting a single filled hull of 5,433 blocks passed 14 GB, and the process was killed. Should `register` refuse a hull like that?
4. **One block can spill machines that are far away.** Paste a line from 0 to 599 with the ticket's rail, which makes 100 rails. Adding a block at -1 breaks all 100 and forms 100 others. Digging out 2 breaks 98. That follows the priority. Is it what a player should get?
