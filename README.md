# multiblock
A Stet package for voxel games, which notices when the blocks that a player places complete a kiln, a gate or any other blueprint, in any orientation and at any allowed size. Each edit reports the machines that it formed, resized and broke, and you can ask what a near miss lacks. Machines last while their ground is unloaded, and can be saved.

Add it with `stet add DIR game/multiblock`, where DIR is this folder.

```stet
import game/multiblock { Blueprint, Catalog, Key, Point, Stretch, World }

const obsidian = 1
const basalt = 2

fn main() {
  var catalog = Catalog.new()
  gate = catalog.register(Blueprint {
    name: "gate",
    layers: [["O.O"], [" O "]],  // Two posts with air between them, and then a lintel.
    legend: [Key { symbol: 'O', any_of: [obsidian, basalt] }],
    stretches: [Stretch { axis: :x, at: 1, most: 8 }, Stretch { axis: :y, at: 0, least: 2, most: 8 }],
    upright: true,
  })

  var world = World.new(catalog)
  for y in 0..2 {
    for z in [0, 2] { _ = world.set(Point(0, y, z), obsidian) }
  }

  miss = world.near_miss(gate, Point(0, 0, 0), 3) else return
  for change in miss.changes {
    Console.print("{change.at} needs one of {change.any_of}")
    for event in world.set(change.at, basalt) {
      match event {
        :formed(machine) => Console.print("gate {machine.id} opens")
        :resized(_, now) => Console.print("gate {now.id} stays open, up to {now.placement.high}")
        :broken(machine, _) => Console.print("gate {machine.id} closes")
      }
    }
  }
}
```

demo/main.stet is a longer example, with a kiln. Build it with `stet build demo/main.stet -o tmp/demo`, and run `tmp/demo`.

## Blueprints
- **The drawing.** Layers go from the bottom up (y), a layer's rows from north to south (z), and a row's symbols from west to east (x). `.` is required air, and a space is anything at all.
- **Materials** are your own `u16` numbers, and 0 is air. The legend lists those that each symbol allows. A symbol that allows air too, such as "air or fire", is open space and not one of the machine's blocks.
- **A stretch** lets the `width` slices that start `at` a position be built from `least` to `most` times. Both `width` and `least` are 1 unless you say otherwise, and `least` may be 0. Each stretch is independent of the others, so with one on each side of a chimney, that can stand anywhere between them.
- **Orientations.** All 24 rotations match. `upright` allows only the four that keep the bottom down, and `mirrors` adds the mirror images.

`register` fails with a `Flaw` that says what's wrong with a blueprint. Register them all before you make the World.

**No blueprint is refused for its cost, and two kinds can fill your memory.**
- **One that matches inside itself,** even within the quick limits under Speed. A box of one material that may hold anything, and be up to 24 blocks each way, takes up to 470 MB and 10 s for one solid section of that material. To avoid that, require air inside it, or give it a block of another material, such as a controller.
- **One with a very generous stretch.** With a pad of 2 to 64 blocks each way, a 64x64 floor takes 2.3 GB. With a tank whose stretches have `most: 65535`, a hint can take minutes. Set each `most` to what a player would build, and keep the whole blueprint within 24 blocks each way if you can.

## The World
`World.new` makes one that's all loaded air, and its coordinates are those of an `i32`. Use a `BlueprintId` or a `Placement` only with the catalog that it came from.

| Call | What it does |
|-|-|
| `set(at, material)` | Changes a block. It returns the events, with the `:broken` first, then the `:resized`, oldest first, and then the `:formed`. NOTES.md says what else is promised of their order. |
| `set_all(blocks)` | Changes many blocks as one edit, and reports only the outcome. Use it for a blast, or to paste a building. It loads nothing. |
| `get(at)` | Returns a block's material. |
| `machine_at(at)`, `machines()` | Returns the machine that owns a block, or all of them. |
| `cells(placement)` | Lists a machine's or a near miss's positions, each with its symbol. |
| `near_miss(blueprint, at, max_changes)` | Of the placements that include `at`, have no unloaded cell and already have one of their blocks, finds the one that takes the fewest changes to complete, and lists them. |
| `near_misses(at, max_changes)` | Does that for every blueprint, closest first. |

**A block belongs to at most one machine.** Of two matches that need it, the winner has the higher `priority`, or else more blocks, or else the blueprint that was registered first, or else the lower corner by x, y and z. The orientation and the repeats settle what's left. A machine is broken as `:damaged` if it stops matching, and as `:displaced` if a better match takes one of its blocks, unless it's resized. So once everything is loaded, the machines depend only on the blocks, apart from their ids.

**Making a near miss's changes completes its blueprint.** It's then a machine, unless a better match takes one of its blocks. Where it needs air, a change may be to dig out another machine's block. A game can ask `machine_at` about each change, to warn the player.

## Resizing
**A machine keeps its number when it changes size.** It's resized when one edit or load replaces it with a match of the same blueprint, in any orientation, that has all of its blocks and more, or only some of its blocks and no others. That's reported as `:resized(was, now)`, in place of a `:broken` and a `:formed`. This game, from demo/resizing.stet, files each kiln's fuel under its number:

```stet
fn handle(events: [Event], edit fuel: Map<Int, Int>) {
  for event in events {
    match event {
      :formed(kiln) => fuel[kiln.id] = 10
      // The fuel stays where it is. Only what depends on the placement has to change.
      :resized(was, now) => {
        (before, after) = (was.placement.block_count, now.placement.block_count)
        Console.print("kiln {now.id} goes from {before} blocks to {after}")
      }
      :broken(kiln, _) => {
        spilled = fuel.swap_remove(kiln.id) else panic("a kiln forms before it breaks")
        Console.print("kiln {kiln.id} spills {spilled} coal")
      }
    }
  }
}
```

- Any other replacement breaks one machine and forms another, as when a chimney is moved, or an oven becomes a kiln. So does breaking a machine in one edit and mending it in a later one.
- A match with exactly the same blocks is no resize, as when a vent turns because its air is blocked.
- If several machines are joined into one, the oldest is resized, even if it's the smallest, and the rest are broken. If one is cut into several, it's resized to the best of them by the priority, and the rest form.
- **Only the match that wins counts, so adding a block can cost a machine its number.** A second chimney that outranks the first does that. So can a block at the end of a rail that's near its greatest length, and one at the end of a long line of rails can replace them all.
- **A sleeper's fate doesn't wait for its other sections.** Changing one can cost its number, where the same edit would have resized it if it were awake. If its blocks changed while they were unloaded, the order of the loads can matter.
- A `Machine` holds its placement. If you keep one, replace `was` with `now`, since `is_asleep` only knows a machine as it stands.

## Streaming and saving
A `Section` is a cube of 16 blocks each way. `Section(1, 0, -1)` runs from (16, 0, -16) to (31, 15, -1), and `Section.containing(at)` is the one that has a position. This example is demo/streaming.stet, which `stet run demo/streaming.stet` runs.

```stet
import game/multiblock {
  Block, Blueprint, Catalog, Key, Point, Section, SectionEvent, Stretch, World,
}

const iron = 1

fn blueprints() -> Catalog {
  var catalog = Catalog.new()
  _ = catalog.register(Blueprint {
    name: "rail",
    layers: [["I"]],
    legend: [Key { symbol: 'I', any_of: [iron] }],
    stretches: [Stretch { axis: :x, at: 0, least: 2, most: 6 }],
  })

  catalog
}

// A game would read these from its own files. The rail runs from 14 to 17, so it's in two sections.
fn blocks_in(sections: [Section]) -> List<Block> {
  rail = [14, 15, 16, 17].map(x => Block { at: Point(x, 0, 0), material: iron })
  rail.filter(block => sections.has(Section.containing(block.at)))
}

fn show(events: [SectionEvent]) {
  for event in events {
    Console.print(match event {
      :changed(:formed(machine)) => "rail {machine.id} forms"
      :changed(:resized(_, machine)) => "rail {machine.id} is resized"
      :changed(:broken(machine, _)) => "rail {machine.id} breaks"
      :fell_asleep(machine) => "rail {machine.id} falls asleep"
      :woke(machine) => "rail {machine.id} wakes"
    })
  }
}

fn main() {
  (here, east) = (Section(0, 0, 0), Section(1, 0, 0))
  var world = World.unloaded(blueprints())
  show(world.load([here, east], blocks_in([here, east])))  // rail 1 forms
  show(world.unload([east]))  // rail 1 falls asleep
  saved = world.save()

  // This could be another process.
  var resumed = World.resume(blueprints(), saved)
  show(resumed.load([east], blocks_in([east])))
  show(resumed.load([here], blocks_in([here])))  // rail 1 wakes
}
```

| Call | What it does |
|-|-|
| `World.unloaded(catalog)` | Makes a world with nothing loaded. Use it to stream, since a world from `World.new` has to remember each section that's unloaded. |
| `unload(sections)` | Forgets their blocks, and passes over those that aren't loaded. It reports the machines that fall asleep, oldest first, and forms, resizes and breaks nothing. |
| `load(sections, blocks)` | Loads them as one edit, with air wherever no block is listed. It reports the damaged machines, then the displaced, then the woken, oldest first, then the resized, oldest first, and then the formed. If a section is already loaded, or a block is outside them all, it fails with a `BadLoad` and changes nothing. |
| `is_loaded(at)`, `is_asleep(machine)` | Says whether a position is loaded, or whether a machine stands and has a cell that isn't. |
| `save()` | Returns the machines as bytes, along with the blueprints. You save the blocks yourself. |
| `World.resume(catalog, bytes)` | Makes a world with nothing loaded, where each saved machine is asleep with its old number and placement. Numbering goes on where it stopped. |

`load` and `unload` report `SectionEvent`s. One that's `:changed` holds an `Event`, which you can handle as you do those of `set`.

**An unloaded position** reads as air, but satisfies no cell, not even required air. Changes to it are ignored. A placement with an unloaded cell doesn't form and isn't a near miss. A drawing's spaces aren't cells.

**A sleeper still stands.** It's listed, keeps its number, owns all its blocks and keeps out worse matches. It's damaged as soon as an edit or a load leaves a wrong material in one of its loaded cells, and a better match displaces it as usual. It can be resized too, and is then awake without being reported as woken.

**To resume,** the catalog has to begin with the saved world's blueprints, in order and unchanged, even in their names and the order of their legends. It may have more, whose machines form as sections load. Any other catalog fails with a `BadSave` that names the blueprint, so one changed blueprint makes the whole save unusable. Bytes that are cut short or corrupted fail with `:corrupted`.

**A resumed world has nothing loaded,** even if the saved one came from `World.new`. A game that doesn't stream has to `load` every section where it can build, even the empty ones, since edits anywhere else are ignored.

## Speed
Blocks are kept in sparse chunks, with a bit plane for each set of materials. A call first cuts the 8x8x8 blocks around its position out of the planes, which rules out nearly every blueprint, rotation and offset. What's left is searched in a way that suits the blueprint's shape, so only placements that include the block are ever tried. A large `set_all` writes whole chunks, and then goes through the world once.

| Shape | What counts as one | Search |
|-|-|-|
| Small | No stretches, and at most 4 blocks each way | core/small.stet |
| Solid | One symbol throughout, like a pad or a battery | core/solid.stet |
| Hull | A box or a frame whose ends are at most one slice thick, and whose middle slices are alike and can't all be left out. It may have one column that sticks out of the middle of an end, like a chimney. | core/hull.stet |
| Hull with fittings | A hull but for up to four cells of its walls, floor or roof, like a door, a window or a controller. Each has another symbol, a block or air, and no stretch repeats it. Stretches on both sides let it stand anywhere along its wall. | core/near_fitted.stet for near misses, core/search.stet for edits |
| Any other | | core/search.stet |

Ground of a hull's own walls can look like millions of them, if it may hold anything. Where such a hull has other materials too, its edits use core/narrowing.stet, which rules out whole sets of placements at once. So do those of a large room with fittings that's drawn at full size.

The first four are the quick ones. They may use up to three sets of materials besides plain air and those of the fittings, and up to 12 stretches, each one slice wide, and may be up to 24 blocks each way. **Any other blueprint gets the same answers, but far more slowly.** That includes a hull with five fittings, or with a window that a stretch repeats. While it's built, a `near_misses` can take hundreds of microseconds within 2 changes, and 10 ms within 8. It can add to every `near_misses`, even in open air, by the square of its greatest length. For a room of up to 32 blocks each way that's up to 0.1 ms within 2 changes, and for one of up to 200 it's 3 ms.

bench/play.stet plays a busy game with 50 blueprints. It loads two million blocks and 400 machines in 12 ms. Then 200,000 edits, with an owner asked for before each and 106,000 calls of `near_misses`, take 0.31 s. The world comes to about 6 MB. bench/main.stet times each call in a similar world. These are from one core of a shared AMD EPYC with AVX-512, and with only AVX2 the game takes about a sixth longer:

| Call | Median, µs | 99th percentile, µs |
|-|-:|-:|
| Placing a material that's in no blueprint | 0.06 | 0.07 |
| Placing a block of an unfinished machine | 0.3 | 2 |
| Placing a machine's last block | 3 | 10 |
| Resizing a kiln by its chimney | 3 | 6 |
| Breaking a machine | 1.5 | 12 |
| Digging through ground that a blueprint can use | 0.5 | 4 |
| `near_misses` within 2 changes, while building | 0.7 | 3 |
| `near_misses` at a machine that lacks 2 blocks | 3 | 9 |
| The same with 4 | 7 | 13 |
| The same with 8 | 17 | 31 |

bench/hints.stet builds hulls with fittings from the bottom up, and asks for the near misses within 8 changes after each block. These are from one core of a shared Xeon:

| Hull | Median, µs | 99th percentile, µs | Open air, µs |
|-|-:|-:|-:|
| A kiln with a door, or with a window too | 2 to 3 | 15 | under 1 |
| A hut with a doorway and a window | 3 to 5 | 25 | under 1 |
| The slowest closed box that it generates | 15 to 25 | 120 | 1 |
| The slowest frame or open box | 30 to 55 | 120 | 1 |

An edit of one of those kilns takes under 1 µs at the median, and 100 µs at the 99th percentile. With many fittings that slide, an edit can take tens of milliseconds. Registering a hull with fittings takes from 1 to 40 ms.

bench/streaming.stet streams the 774 sections of bench/play.stet's world in a shuffled order. Loading one takes about 80 µs at the median and 400 µs at the 99th percentile, and unloading one takes 3 and 20. Its 394 machines and 50 blueprints save as 21 KB. On a walk that keeps the last 500 sections loaded, the process has under 4 MB after 2,000 sections and after 100,000. The room that unloaded sections had is kept for later ones.

**A quick blueprint doesn't hold up edits or loads while a material that it needs is nowhere near.** bench/everyday.stet times five everyday blueprints, and bench/kinds.stet generates more of each kind, up to 24 blocks each way. These are from one core of a shared machine:

| Blueprint | Call | The example | The slowest of its kind |
|-|-|-:|-:|
| A house with a sliding door, which may hold anything | An edit in stone ground | 10 µs | 0.4 ms |
| | Loading the section under a house | 0.1 ms | 15 ms |
| A room with a door, drawn at full size | Digging out a lone block | 10 µs | 30 µs |
| | A blast of 200 lone blocks | 0.15 ms | 1 ms |
| | Digging a brick off a brick floor | 10 µs | 20 µs |
| A kiln whose inside is drawn as spaces | Loading a section of solid brick | 0.1 ms | 0.15 ms |
| | An edit there | 10 µs | 0.12 ms |
| A box with a controller, which may hold anything | A hint on bare ground | 0.4 ms | 10 ms |
| A pad that isn't upright | An edit that moves half the pads in a cube of 48 | 7 ms | 70 ms |

Some things cost much more:
- **A fitting or a chimney that's buried in ground of its walls' material,** if the hull may hold anything. Each one there makes a machine, and they compete. With hulls of up to 15 blocks each way, an edit near one takes up to 5 ms, and among a dozen up to 30 ms. At 24 blocks each way those are 0.15 s and 1 s. A doorway of air counts, so for such a house every hole is a door. A solid section of a material that both the walls and the chimney allow takes 0.1 s to load, and up to 0.2 s to edit.
- **A hint for such a hull in ground that isn't bare.** Among scattered ore it takes up to 0.1 s for a hull of 15 blocks each way, and near a buried machine up to 0.6 s. At 24 blocks each way it can take seconds. To avoid both of these, require air inside.
- **A large `max_changes`.** The time rises steeply past 8, to milliseconds at 24. At a finished machine, no limit can take half a second for a quick blueprint, and 100 can take over 10 s for any other. No limit can also take 10 s where a hull of 24 blocks each way has only a few stray blocks in reach, on opposite sides, and seconds where its only blocks are beyond an unloaded section. So keep it small.
- **Fittings where the walls rule out few sizes.** Within 8 changes, the median for those kilns is up to 50 µs when they stand on ground of their walls' material. **Three kinds can miss 50 µs.** A few frames and open boxes take up to 80 µs. A filled box of one material takes up to 0.5 ms, and 10 ms at the 99th percentile. A cage, whose faces are drawn as spaces, often takes 0.5 ms, and up to 30 ms if a fitting or the chimney floats in such a face.
- **A blueprint that matches inside itself.** Every match is kept, even one that loses, unless the blueprint is a solid within the limits above or uses core/narrowing.stet, or the matches only differ in a chimney. With pads of up to 32 blocks each way, a 40x40 floor takes 230 MB, and half a second to edit. If a hull of one material and up to 7 blocks each way requires no air, a solid section of that material takes 5 to 9 MB, and half a second or more to load. Blueprints, above, has larger cases and says how to avoid them.
- **A large solid.** An edit inside one that's 24 blocks each way takes about 0.3 ms, and pasting it into a large world by `set_all` takes 15 ms.
- **A `set_all` that goes through the world,** as one does that has four changes for each 8x8x8 chunk in use. It finds every machine again, however far off.
- **A section near a blueprint whose edits use core/search.stet.** If each material that the blueprint needs is in reach, or it can be over 32 blocks long, the section goes a block at a time. For those kilns in ground of their own materials, a load takes up to 30 ms, and an unload 3 ms.
- **A lone block** that's far from all others takes about 5 KB.

## What's proved, and what's tested
The proofs cover how machines are recorded and reported, and what a near miss lists. **Finding them is only tested:** that a machine forms with its last block, that what forms or is resized matches its blueprint, and that a near miss is found and is the closest. A package that never formed a machine would pass the proofs.

Two more gaps apply to every rule below:
- **Reading a blueprint is only tested.** That's how its drawing is turned and stretched, which symbols count as blocks, a placement's `block_count` and `priority`, and `cells`.
- **It isn't proved that a call returns, or never panics.** Indexes and arithmetic that the compiler can't prove safe are checked at run time.

| Proved | Only tested |
|-|-|
| **No block belongs to two machines, and no two machines have one number.** That holds after any edits, loads and unloads, and whatever bytes the world was resumed from. `machine_at` returns the machine that has a block, and `machines()` lists just those that stand. | That bad bytes are refused, and never crash. |
| **A machine that's gone was reported broken exactly once,** by the edit or the load that removed it. One that still stands, at any size, was never reported broken. A world gives no number twice. Unloading forms, resizes and breaks nothing. | The order of the events, and that no machine forms and breaks in one edit. Which machines sleep and wake. That a resumed world has the saved machines, and doesn't reuse a number from before the save. |
| **A resized machine keeps its number and its blueprint, and either only gains blocks or only loses some.** It uses up no number, and no machine's placement changes without a resize being reported. | When a resize happens: that a machine is resized, and not broken, whenever the rule under Resizing says so, and at no other time. Which machine goes on after a join or a cut. |
| **`set` damages or resizes every machine that doesn't allow the new block, and damages no other.** It damages none if the position isn't loaded. `set_all` only damages a machine that doesn't allow one of the listed changes. | That `set_all` reports every machine that it damages, and that an overridden change damages none. Which machines a load damages. |
| **A machine is only displaced by a better one that needs one of its blocks,** and that forms or is resized in the same edit or load. | That the better match always does take over. |
| **A near miss lists every block that's wrong for its placement, and no other,** each with just the materials that would be right. Once those blocks have such materials, and the rest are as they were, the blueprint allows every block in the placement's box. | That the placement is a whole one of the blueprint that was asked for, at an allowed size, with a block already built and no unloaded cell. That it has from 1 to `max_changes` changes, none listed twice and each with a material to choose. That `set` stores the material and leaves other blocks alone, and that the machine then forms. |
| **A load is refused exactly when** one of its sections is loaded or one of its blocks is in none of them, and then it changes nothing. | Which section has a block, and what an accepted load stores. |
| **The priority goes in the order given above.** Of any two different placements exactly one wins, and there are no cycles. The quick searches compare two placements in the same way. | That the machines that stand are the ones that the priority picks, and that the quick searches skip no winner and get its repeats right. That orientations are in the order that NOTES.md gives. |

The claims on the priority are in core/placement.stet. The rest are in multiblock.stet, and proved.stet extends them from one call to a whole game.

| Tests | What they do |
|-|-|
| tests/random_play.tests | Compares small random blueprints and edits with a plain model that tries every size and orientation everywhere. After each edit it checks the events, their order and which of them are resizes, and it compares the machines and the near misses. It also builds part of a blueprint, and expects a hint that's no worse than finishing it. It only adds blocks to a machine, or only takes some away, and expects the same number. Other games unload, load and restart among their edits. |
| tests/limits.tests | Holds blueprints just inside and just outside each limit of the quick searches against the same model, and checks which search each gets. |
| tests/against_growing.tests | Compares the quick searches with the one that takes any blueprint, on large blueprints, on hulls with fittings, on rooms that are drawn at full size, on hulls and solids in thick ground, on machines that arrive a section at a time and on a short run of the benchmark's game. |
| core/narrowing.tests, core/near_miss.tests | Check that narrowing finds a machine that's built, and the same near miss as a hull's own search. |
| tests/building_site.tests, tests/unfinished.tests | Finish a machine in an empty world after batches, loads, unloads and restarts, often with a material that wasn't there before. The first does that for the generated blueprints of tests/random_play.tests and tests/against_growing.tests, and the second has examples. |
| tests/event_order.tests, tests/extremes.tests, tests/fittings.tests | Have examples of the events' order, the world's edges, a kiln that lacks its door and other cases that random games seldom reach. |
| tests/resizing.tests | Has examples of resizes, joins, cuts and other replacements, and resumes a save from before there were resizes. |
| tests/sleeping.tests, tests/saving.tests, core/saving.tests | Have examples of streaming and saving. They cut a save to every length, change each of its bytes to every other value, and forge saves whose checksums are right. |
| test/streaming.sh | Builds bench/streaming.stet, which holds a load and an unload to 1 ms at the median, and checks their events and the memory on the walk. |
| test/demo.sh | Runs the examples of streaming, saving and resizing. |
| test/hints.sh | Builds bench/hints.stet, which holds hints for three kilns and 240 generated hulls with fittings to 50 µs at the median, 500 µs at the 99th percentile and 5 µs in open air. Open hulls and frames with a chimney get twice the first two, and filled boxes and cages aren't timed. It also compares the kilns' answers with the growing search's. |
| test/everyday.sh | Builds bench/everyday.stet, which checks the five everyday blueprints' events and holds them to the times in NOTES.md, and bench/kinds.stet, which times generated ones. There a kiln gets the house's times, and a hint for a hull with fittings gets 30 ms. |
| test/large.stet | Runs the largest cases through the built package, and unloads, saves and loads them. It resizes a kiln of 200 blocks each way, and 100,000 rails in one edit. |
| test/speed.stet | Holds distant near misses, the spoiling of many matches, batches and sections that go a block at a time to generous times. |
