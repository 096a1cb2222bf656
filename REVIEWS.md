# Reviews

## 2027-01-08, after resizing was added (8a41531)
One bug, which is one of speed. I saw no wrong answer, no panic and no lost save.

### What I tried
- About 39,000 random games through an optimized build, against a brute-force model that I wrote for the review. It compared every event, number, machine and near miss, including 128,000 resizes. The games had small, solid, hollow, fitted and irregular blueprints of up to 38 blocks long, catalogs of over 64, the world's edges, batches, loads in any order, and restarts with a longer catalog. The model follows NOTES.md on the open questions. Nothing differed.
- Resizes by hand with the ticket's kiln, rail and lamp: at their greatest sizes, joined, cut, asleep, and loaded in each order.
- Times for long rails, wide pads, large solids, corner markers and large fixed drawings, changing one limit at a time.
- README.md's first example, from a new project that added the package. It works.

### Bugs
**1. With a large room that's drawn at full size and has a door, digging a lone block anywhere takes up to a third of a second.**
- **Input.** Register one blueprint with no stretches: a hollow cube of `B` (material 1), n blocks each way and with `.` inside. One cell is `D` (material 2), at x = n/2, y = 1, z = 0. In an empty `World.new`, call `set(Point(0, 0, 0), 7)` and then `set(Point(0, 0, 0), 0)`. For the batch, put 7 at (3i, 0, 3j) for i in 0..20 and j in 0..10, and clear those 200 blocks with one `set_all`.
- **Right answer.** No events, in microseconds, as SPEC.md promises for typical edits. Material 7 is in no blueprint, and the world has no block of 1 or 2. README.md counts this shape among the quick ones, as a hull with one fitting of up to 24 blocks each way, and warns of slow edits only where many fittings slide. A game meets this with the last leaf of a tree, or a block that falls.
- **What it did.** It reported no events, but took these times:

| Blueprint | One dig | The batch of 200 |
|-|-:|-:|
| n = 11 | 6 ms | 1.4 s |
| n = 16 | 43 ms | 7.8 s |
| n = 24 | 350 ms | 37 s |
| n = 24, `upright` | 70 ms | 6.2 s |
| The same room of 24, drawn small with stretches that have `least` equal to `most` | 0.1 ms | 9 ms |
| n = 24 with no door | under 0.1 ms | 0.2 ms |

Digging out a brick that sits on a floor of bricks takes 17 ms at n = 24, against 0.15 ms with the stretches.

### For the owner to decide
The first five spill a machine's contents. Each follows the ticket's definition of a resize, so I don't count them as bugs. But 1, 2 and 4 go against its first "must hold" as a player would read it, and the examples in NOTES.md only show 4. The blueprints are the ticket's.

1. **Making a sleeper longer can cost it its number.** Paste rail 1 from (14,0,0) to (16,0,0), unload section (1,0,0), and put a 3 at (13,0,0). Rail 1 is displaced, and rail 2 forms from 13 to 15. Loading the section then resizes rail 2. With everything loaded, the same edit resizes rail 1.
2. **So can making it shorter, or just the order of the loads.** Paste the kiln with a chimney of two, unload section (0,0,0), and dig out (16,5,2). Kiln 1 is damaged, and loading the section forms kiln 2. Likewise, save and resume that kiln, and load it with a chimney of one. Section (0,0,0) first, or both together, resizes kiln 1. Section (1,0,0) first breaks it and then forms kiln 2. Should a sleeper's fate wait until its other cells are loaded?
3. **One block beside a machine can replace it with another of the same size.** Paste the kiln, and put a 2 on its roof at (15,4,1), or on its wall at (13,1,2). That wins the tie as the chimney, so kiln 1 is displaced and kiln 2 forms. Taking the block away breaks kiln 2 and forms kiln 3. A rail of 6 is also replaced if it gets a block at its low end, but not at its high end.
4. **A rail near its greatest length can lose its number.** Paste a rail from 0 to 4, and add -2 and -1 in one batch: rail 1 is displaced, and rail 2 forms with 6 blocks. That's the open question in NOTES.md. It happens on digging too, which that doesn't mention. Paste a rail from 0 to 5, put a 3 at 6, and dig out 1: rail 1 is damaged, and rail 2 forms from 2 to 6.
5. **A join breaks the newer machine, even if it's the larger.** Paste rail 1 from 0 to 1 and rail 2 from 3 to 5, and fill 2. Rail 2 is reported as `:displaced`, so a game that follows README.md spills its contents. That's an open question too.
6. **A generous `most` is accepted, and can then freeze a game or fill its memory.** README.md warns of both, with smaller numbers. Should `register` refuse such a blueprint?
   - With a pad of 2 to 64 each way, a 64x64 floor takes 2.3 GB, and digging its corner takes 12 s.
   - With a solid of 2 to 32 each way, a cube of 16 takes 770 MB, and 6 s to load.
   - With a hollow tank whose three stretches have `most: 65535`, one `near_misses` within 2 changes in open air hadn't returned after 3 minutes.

### What's called proved
README.md said that a match that wins is proved to come to stand. It isn't: in a scratch copy, I had `Machines.try_to_form` return true and form nothing whenever a match has no rival, and `stet prove` still passed. Nor does any claim on `World` say that a machine is only resized when its blocks call for it. README.md now lists both as only tested.
