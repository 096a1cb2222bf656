# multiblock
This is a Stet package for voxel games. It notices when the blocks that a player places complete a kiln, a gate or any other machine, in any orientation and at any allowed size. It can also say what an unfinished machine lacks, so that your game can give the player a hint. Machines last while their ground is unloaded, and they can be saved.

## A first example
Add the package to your project with `stet add DIR game/multiblock`, where DIR is this folder. Using it then takes three steps:
1. Draw a `Blueprint` for each kind of machine, and register it in a `Catalog`.
2. Make a `World` from the catalog.
3. Tell the world of each block that changes, and handle the events that it returns.

Put this in your src/main.stet, and run it with `stet run src/main.stet`.

```stet
import game/multiblock { Blueprint, Catalog, Key, Point, Stretch, World }

const obsidian = 1
const basalt = 2

fn main() {
  var catalog = Catalog.new()
  gate = catalog.register(Blueprint {
    name: "gate",
    layers: [["O.O"], [" O "]],  // Two posts with air between them, and then a lintel.
    legend: [Key { symbol: 'O', any_of: [obsidian, basalt] }],
    stretches: [Stretch { axis: :x, at: 1, most: 8 }, Stretch { axis: :y, at: 0, least: 2, most: 8 }],
    upright: true,
  })

  // The player builds both posts.
  var world = World.new(catalog)
  for y in 0..2 {
    for z in [0, 2] { _ = world.set(Point(0, y, z), obsidian) }
  }

  // This asks what a gate here lacks, within 3 changes, and then makes those changes.
  miss = world.near_miss(gate, Point(0, 0, 0), 3) else return
  for change in miss.changes {
    Point { x, y, z } = change.at
    Console.print("({x}, {y}, {z}) needs one of {change.any_of}")
    for event in world.set(change.at, basalt) {
      match event {
        :formed(machine) => Console.print("gate {machine.id} opens")
        :resized(_, now) => Console.print("gate {now.id} stays open, up to {now.placement.high}")
        :broken(machine, _) => Console.print("gate {machine.id} closes")
      }
    }
  }
}
```

It prints:

```text
(0, 2, 1) needs one of [1, 2]
gate 1 opens
```

There's a longer example with a kiln, which `stet run demo/main.stet` runs in this folder.

## Drawing a blueprint
- **The drawing** is a list of layers, from the bottom up (y). A layer's rows go from north to south (z), and a row's symbols go from west to east (x). A `.` is required air, and a space may be anything at all.
- **Materials** are your own `u16` numbers, and 0 is air. The legend lists those that each symbol allows. A symbol that allows air too, such as "air or fire", is open space and not one of the machine's blocks.
- **A stretch** lets the `width` slices that start `at` a position be built from `least` to `most` times. Both `width` and `least` are 1 unless you say otherwise, and `least` may be 0. Each stretch is independent of the others, so if there's one on each side of a chimney, the chimney can stand anywhere between them.
- **All 24 rotations match.** Set `upright` to allow only the four that keep the bottom down. Mirror images only match if you set `mirrors`.

`register` fails with a `Flaw` that says what's wrong with a blueprint. Register them all before you make the world, and use a `BlueprintId` or a `Placement` only with the catalog that it came from. Some drawings are very slow or can fill your memory, so read [Keeping it quick](#keeping-it-quick) before you ship yours.

## Editing the world
`World.new` makes a world of air that's all loaded. Its coordinates are those of an `i32`.

| Call | What it does |
|-|-|
| `set(at, material)` | Changes a block, and returns the events. The `:broken` come first, then the `:resized`, oldest first, and then the `:formed`. |
| `set_all(blocks)` | Changes many blocks as one edit, and reports only the outcome. Use it for a blast, or to paste a building. It loads nothing. |
| `get(at)` | Returns a block's material. |
| `machine_at(at)`, `machines()` | Returns the machine that owns a block, or all of them. |
| `cells(placement)` | Lists a machine's or a near miss's positions, each with its symbol. |
| `near_miss(blueprint, at, max_changes)` | Of the placements that include `at`, have no unloaded cell and already have one of their blocks, finds the one that takes the fewest changes to complete, and lists them. |
| `near_misses(at, max_changes)` | Does that for every blueprint, closest first. |

A *placement* is a blueprint at some position, orientation and size. It's a *match* if all of its blocks are right, and a *near miss* if a few changes would make them so.

**A block belongs to at most one machine.** If two matches need it, the one with the higher `priority` wins. A tie goes to the one with more blocks, then to the blueprint that was registered first, and then to the lower corner by x, y and z. The orientation and the repeats settle what's left. So once everything is loaded, the machines depend only on the blocks, apart from their numbers.

**A machine breaks in two ways.** It's `:damaged` if it stops matching. It's `:displaced` if a better match takes one of its blocks, even though it still matches and even if that match is a neighbor's. That's how an oven that forms on the way to a kiln gives way to it.

**Making a near miss's changes completes its blueprint.** It's then a machine, unless a better match takes one of its blocks. Where it needs air, a change may be to dig out another machine's block. A game can ask `machine_at` about each change, to warn the player.

## Resizing
**A machine keeps its number when it changes size.** It's resized when one edit or load replaces it with a match of the same blueprint, in any orientation, that has all of its blocks and more, or only some of its blocks and no others. That's reported as `:resized(was, now)`, in place of a `:broken` and a `:formed`. This game, from demo/resizing.stet, files each kiln's fuel under its number:

```stet
fn handle(events: [Event], edit fuel: Map<Int, Int>) {
  for event in events {
    match event {
      :formed(kiln) => fuel[kiln.id] = 10
      // The fuel stays where it is. Only what depends on the placement has to change.
      :resized(was, now) => {
        (before, after) = (was.placement.block_count, now.placement.block_count)
        Console.print("kiln {now.id} goes from {before} blocks to {after}")
      }
      :broken(kiln, _) => {
        spilled = fuel.swap_remove(kiln.id) else panic("a kiln forms before it breaks")
        Console.print("kiln {kiln.id} spills {spilled} coal")
      }
    }
  }
}
```

- Any other replacement breaks one machine and forms another, as when a chimney is moved, or an oven becomes a kiln. So does breaking a machine in one edit and mending it in a later one.
- A match with exactly the same blocks is no resize, as when a vent turns because its air is blocked.
- If several machines are joined into one, the oldest is resized, even if it's the smallest, and the rest are broken. If one is cut into several, it's resized to the best of them by the priority, and the rest form.
- **Only the match that wins counts, so adding a block can cost a machine its number.** A second chimney that outranks the first does that. So can a block at the end of a rail that's near its greatest length, and one at the end of a long line of rails can replace them all.
- **A sleeper's fate doesn't wait for its other sections.** Changing one can cost its number, where the same edit would have resized it if it were awake. If its blocks changed while they were unloaded, the order of the loads can matter.
- A `Machine` holds its number, as `id`, and its placement. If you keep one, replace `was` with `now`, since `is_asleep` only knows a machine as it stands.

## Streaming and saving
A `Section` is a cube of 16 blocks each way. `Section(1, 0, -1)` runs from (16, 0, -16) to (31, 15, -1), and `Section.containing(at)` is the one that has a position. A game loads and unloads whole sections. A machine with a cell that isn't loaded is asleep, and we call it a sleeper. This example is demo/streaming.stet.

```stet
import game/multiblock {
  Block, Blueprint, Catalog, Key, Point, Section, SectionEvent, Stretch, World,
}

const iron = 1

fn blueprints() -> Catalog {
  var catalog = Catalog.new()
  _ = catalog.register(Blueprint {
    name: "rail",
    layers: [["I"]],
    legend: [Key { symbol: 'I', any_of: [iron] }],
    stretches: [Stretch { axis: :x, at: 0, least: 2, most: 6 }],
  })

  catalog
}

// A game would read these from its own files. The rail runs from 14 to 17, so it's in two sections.
fn blocks_in(sections: [Section]) -> List<Block> {
  rail = [14, 15, 16, 17].map(x => Block { at: Point(x, 0, 0), material: iron })
  rail.filter(block => sections.has(Section.containing(block.at)))
}

fn show(events: [SectionEvent]) {
  for event in events {
    Console.print(match event {
      :changed(:formed(machine)) => "rail {machine.id} forms"
      :changed(:resized(_, machine)) => "rail {machine.id} is resized"
      :changed(:broken(machine, _)) => "rail {machine.id} breaks"
      :fell_asleep(machine) => "rail {machine.id} falls asleep"
      :woke(machine) => "rail {machine.id} wakes"
    })
  }
}

fn main() {
  (here, east) = (Section(0, 0, 0), Section(1, 0, 0))
  var world = World.unloaded(blueprints())
  show(world.load([here, east], blocks_in([here, east])))  // rail 1 forms
  show(world.unload([east]))  // rail 1 falls asleep
  saved = world.save()

  // This could be another process.
  var resumed = World.resume(blueprints(), saved)
  show(resumed.load([east], blocks_in([east])))
  show(resumed.load([here], blocks_in([here])))  // rail 1 wakes
}
```

| Call | What it does |
|-|-|
| `World.unloaded(catalog)` | Makes a world with nothing loaded. Use it to stream, since a world from `World.new` has to remember each section that's unloaded. |
| `unload(sections)` | Forgets their blocks, and passes over those that aren't loaded. It reports the machines that fall asleep, oldest first, and forms, resizes and breaks nothing. |
| `load(sections, blocks)` | Loads them as one edit, with air wherever no block is listed. It reports the damaged machines, then the displaced, then the woken, oldest first, then the resized, oldest first, and then the formed. If a section is already loaded, or a block is outside them all, it fails with a `BadLoad` and changes nothing. |
| `is_loaded(at)`, `is_asleep(machine)` | Says whether a position is loaded, or whether a machine stands and has a cell that isn't. |
| `save()` | Returns the machines as bytes, along with the blueprints. You save the blocks yourself. |
| `World.resume(catalog, bytes)` | Makes a world with nothing loaded, where each saved machine is asleep with its old number and placement. Numbering goes on where it stopped. |

`load` and `unload` report `SectionEvent`s. One that's `:changed` holds an `Event`, which you can handle as you do those of `set`.

**An unloaded position** reads as air, but satisfies no cell, not even required air. Changes to it are ignored. A placement with an unloaded cell doesn't form and isn't a near miss. A drawing's spaces aren't cells.

**A sleeper still stands.** It's listed, keeps its number, owns all its blocks and keeps out worse matches. It's damaged as soon as an edit or a load leaves a wrong material in one of its loaded cells, and a better match displaces it as usual. It can be resized too, and is then awake without being reported as woken.

**To resume,** the catalog has to begin with the saved world's blueprints, in order and unchanged, even in their names and the order of their legends. It may have more, whose machines form as sections load. Any other catalog fails with a `BadSave` that names the blueprint, so one changed blueprint makes the whole save unusable. Bytes that are cut short or corrupted fail with `:corrupted`.

**A resumed world has nothing loaded,** even if the saved one came from `World.new`. A game that doesn't stream has to `load` every section where it can build, even the empty ones, since edits anywhere else are ignored.

## Keeping it quick
With 50 quick blueprints, a typical edit or hint takes a few microseconds or less, and a section loads in about 0.1 ms. **No blueprint is refused for its cost,** so it's up to you to draw quick ones.

### Draw one of these shapes
| Shape | What counts as one |
|-|-|
| Small | It has no stretches, and is at most 4 blocks each way. |
| Solid | It has one symbol throughout, like a pad or a battery. |
| Hull | It's a box or a frame whose ends are at most one slice thick, and whose middle slices are alike and can't all be left out. One column may stick out of the middle of an end, like a chimney. |
| Hull with fittings | It's a hull but for up to four cells of its walls, floor or roof, like a door, a window or a controller. Each has another symbol, which is a block or air, and no stretch repeats it. With stretches on both sides, a fitting can stand anywhere along its wall. |

Such a blueprint is *quick* if it also keeps to these limits:
- It's at most 24 blocks each way.
- It has at most 12 stretches, each one slice wide.
- It uses at most three sets of materials, besides air alone and those of its fittings.

A quick blueprint doesn't hold up edits or loads while a material that it needs is nowhere near.

**Any other blueprint gets the same answers, but far more slowly.** That includes a hull with five fittings, or with a window that a stretch repeats. While it's built, a hint can take 10 ms within 8 changes. It can also slow every `near_misses`, even in open air, by the square of its greatest length. For a room of up to 200 blocks each way, that's 3 ms within 2 changes.

### Two things can fill your memory
- **A blueprint that matches inside itself** can, even if it's quick. Take a box of one material that may hold anything. At up to 7 blocks each way, one solid section of that material takes 5 to 9 MB and half a second or more to load. At up to 24 it takes 470 MB and 10 s. To avoid that, require air inside it, or give it a block of another material, such as a controller. A quick solid is safe from this.
- **A very generous stretch** can too. With a pad of 2 to 64 blocks each way, a 64x64 floor takes 2.3 GB. With a tank whose stretches have `most: 65535`, a hint can take minutes. Set each `most` to what a player would build.

### These can be slow
- **A large `max_changes`** is slow, so keep it at 8 or less. A hint takes milliseconds at 24. With no limit, a quick blueprint can take half a second at a finished machine, 10 s among a few stray blocks, and seconds if its only blocks are beyond an unloaded section. Any other can take over 10 s at 100.
- **A hull that may hold anything** is slow in ground of its walls' material, if that has fittings or chimneys buried in it. Each of those makes a machine, and for a doorway of air, so does every hole. An edit there takes from milliseconds up to 1 s. A hint can take seconds there, or among scattered ore. A solid section of a material that both the walls and the chimney allow takes 0.1 s to load, and up to 0.2 s to edit. To avoid all this, require air inside.
- **Three kinds of hull with fittings miss the usual 50 µs for a hint.** A few frames and open boxes take up to 80 µs. A filled box of one material takes up to 0.5 ms, and 10 ms at the 99th percentile. A cage, whose faces are drawn as spaces, often takes 0.5 ms, and up to 30 ms if a fitting or the chimney floats in such a face.
- **Many fittings that slide** can make an edit take tens of milliseconds. Any hull with fittings takes from 1 to 40 ms to register.
- **A section loads slowly near most hulls with fittings, and near any blueprint that isn't quick,** if each material that it needs is in reach or it can be over 32 blocks long. For a kiln with a door, in ground of its own materials, a load takes up to 30 ms, and an unload 3 ms.
- **A large solid** of 24 blocks each way takes about 0.3 ms to edit, and 15 ms to paste into a large world. In thick ground that's full of solids, an edit can take up to 0.1 s.
- **A very large `set_all`** finds every machine again, however far off. That happens once it has four changes for each cube of 8x8x8 blocks that's in use.
- **A lone block** that's far from all others takes about 5 KB.

## What's proved, and what's only tested
The compiler proves how machines are recorded and reported, and what a near miss lists. **Finding them is only tested.** So it isn't proved that a machine forms with its last block, that what forms or is resized matches its blueprint, or that a near miss is found and is the closest. A package that never formed a machine would pass the proofs. The tests check those things by playing random games against a slow model that tries every size and orientation. The times above are only measured.

Two more gaps apply to every rule below:
- **Reading a blueprint is only tested.** That covers how its drawing is turned and stretched, which symbols count as blocks, a placement's `block_count` and `priority`, and `cells`.
- **It isn't proved that a call returns, or never panics.** Indexes and arithmetic that the compiler can't prove safe are checked at run time.

These rules are proved:
- **No block belongs to two machines, and no two machines have one number.** That holds after any edits, loads and unloads, and whatever bytes the world was resumed from. `machine_at` returns the machine that has a block, and `machines()` lists just those that stand. It's only tested that bad bytes are refused and never crash.
- **A machine that's gone was reported broken exactly once,** by the edit or the load that removed it. One that still stands, at any size, was never reported broken. A world gives no number twice, and unloading forms, resizes and breaks nothing. The order of the events is only tested, and so is which machines sleep and wake. It's also only tested that no machine forms and breaks in one edit, and that a resumed world has the saved machines and reuses no number from before the save.
- **A resized machine keeps its number and its blueprint, and either only gains blocks or only loses some.** It uses up no number, and no machine's placement changes without a resize being reported. It's only tested that a machine is resized just when the rule above says so, and which machine goes on after a join or a cut.
- **`set` damages or resizes every machine that doesn't allow the new block, and damages no other.** It damages none if the position isn't loaded. `set_all` only damages a machine that doesn't allow one of the listed changes. It's only tested that `set_all` reports every machine that it damages, that an overridden change damages none, and which machines a load damages.
- **A machine is only displaced by a better one that needs one of its blocks,** and that forms or is resized in the same edit or load. It's only tested that the better match always does take over.
- **A near miss lists every block that's wrong for its placement, and no other,** each with just the materials that would be right. Once those blocks have such materials, and the rest are as they were, the blueprint allows every block in the placement's box. It's only tested that the placement is a whole one of the blueprint that you asked for, at an allowed size, with a block already built and no unloaded cell. It's also only tested that there are from 1 to `max_changes` changes, none listed twice and each with a material to choose, that `set` stores just that material, and that the machine then forms.
- **A load is refused exactly when** one of its sections is loaded or one of its blocks is in none of them, and then it changes nothing. Which section has a block, and what an accepted load stores, are only tested.
- **The priority goes in the order given above.** Of any two different placements exactly one wins, and there are no cycles. The searches for quick blueprints compare two placements in the same way. It's only tested that the machines that stand are the ones that the priority picks, that those searches skip no winner and get its repeats right, and that orientations are in the order that NOTES.md gives.

## Where to read more
[NOTES.md](NOTES.md) has the finer rules, such as the exact order of the events and the times that are promised. [GUIDE.md](GUIDE.md) is for anyone who changes the package, and has a map of the code, the list of tests and the measured times.
