# multiblock
A Stet package for voxel games, which notices when the blocks that a player places complete a kiln, a gate or any other blueprint, in any orientation and at any allowed size. Each edit reports the machines that it formed and broke, and you can ask what a near miss lacks.

Add it with `stet add DIR game/multiblock`, where DIR is this folder.

```stet
import game/multiblock { Blueprint, Catalog, Key, Point, Stretch, World }

const obsidian = 1
const basalt = 2

fn main() {
  var catalog = Catalog.new()
  gate = catalog.register(Blueprint {
    name: "gate",
    layers: [["O.O"], [" O "]],  // Two posts with air between them, and then a lintel.
    legend: [Key { symbol: 'O', any_of: [obsidian, basalt] }],
    stretches: [Stretch { axis: :x, at: 1, most: 8 }, Stretch { axis: :y, at: 0, least: 2, most: 8 }],
    upright: true,
  })

  var world = World.new(catalog)
  for y in 0..2 {
    for z in [0, 2] { _ = world.set(Point(0, y, z), obsidian) }
  }

  miss = world.near_miss(gate, Point(0, 0, 0), 3) else return
  for change in miss.changes {
    Console.print("{change.at} needs one of {change.any_of}")
    for event in world.set(change.at, basalt) {
      match event {
        :formed(machine) => Console.print("gate {machine.id} opens")
        :broken(machine, _) => Console.print("gate {machine.id} closes")
      }
    }
  }
}
```

demo/main.stet is a longer example, with a kiln. Build it with `stet build demo/main.stet -o tmp/demo`, and run `tmp/demo`.

## Blueprints
- **The drawing.** Layers go from the bottom up (y), a layer's rows from north to south (z), and a row's symbols from west to east (x). `.` is required air, and a space is anything at all.
- **Materials** are your own `u16` numbers, and 0 is air. The legend lists those that each symbol allows. A symbol that allows air too, such as "air or fire", is open space and not one of the machine's blocks.
- **A stretch** lets the `width` slices that start `at` a position be built from `least` to `most` times. Both `width` and `least` are 1 unless you say otherwise, and `least` may be 0. Each stretch is independent of the others, so with one on each side of a chimney, that can stand anywhere between them.
- **Orientations.** All 24 rotations match. `upright` allows only the four that keep the bottom down, and `mirrors` adds the mirror images.

`register` fails with a `Flaw` that says what's wrong with a blueprint. Register them all before you make the World.

## The World
It starts as air, and its coordinates are those of an `i32`. Use a `BlueprintId` or a `Placement` only with the catalog that it came from.

| Call | What it does |
|-|-|
| `set(at, material)` | Changes a block. It returns the events, with every `:broken` before any `:formed`. |
| `set_all(blocks)` | Changes many blocks as one edit, and reports only the outcome. Use it to load a world. |
| `get(at)` | Returns a block's material. |
| `machine_at(at)`, `machines()` | Returns the machine that owns a block, or all of them. |
| `cells(placement)` | Lists a machine's or a near miss's positions, each with its symbol. |
| `near_miss(blueprint, at, max_changes)` | Finds the placement that includes `at` and takes the fewest changes to complete, and lists them. |
| `near_misses(at, max_changes)` | Does that for every blueprint, closest first. |

**A block belongs to at most one machine.** Of two matches that need it, the winner has the higher `priority`, or else more blocks, or else the blueprint that was registered first, or else the lower corner by x, y and z. The orientation and the repeats settle what's left. A machine is broken as `:damaged` if it stops matching, and as `:displaced` if a better match takes one of its blocks. So the machines depend only on the blocks, and a saved world gets the same ones back, with new ids.

**Making a near miss's changes completes its blueprint.** It's then a machine, unless a better match takes one of its blocks.

## Speed
Blocks are kept in sparse chunks, with a bit plane for each set of materials. An edit first sieves the blueprints' cells by the block's 26 neighbors, 64 cells at a time. From each cell that's left, it grows a box through the planes, and tests up to 64 blocks of a face at once. So it only ever tries the rotations, sizes and offsets that include the changed block.

bench/main.stet times each call in a world of two million blocks, with 48 blueprints and machines of up to 9 blocks each way. These are from one core of a shared Xeon, where a busy moment can double them:

| Call | Median, µs | 99th percentile, µs |
|-|-:|-:|
| Placing a material that's in no blueprint | 0.06 | 0.2 |
| Placing a block of an unfinished machine | 2 | 35 |
| Placing a machine's last block | 14 | 120 |
| Breaking a machine | 11 | 40 |
| Digging through ground that a blueprint can use | 12 | 90 |
| `near_misses` with `max_changes` of 1 | 75 | 270 |
| The same with 2 | 250 | 1,600 |
| The same with 4 | 1,700 | 5,000 |

Two things cost much more. A near miss's time rises steeply with the changes that it has to consider, so keep `max_changes` small if you ask on every edit. And every match is kept, even one that loses, so a blueprint that matches inside itself is slow: a solid box that stretches three ways has 46,656 matches in a cube of 8 blocks each way, where an edit takes about 30 ms.

## What's proved, and what's tested
It's proved that the priority settles every pair of different placements one way, and has no cycles.

Everything else is only tested. Random blueprints and edits are compared with a plain model that tries every size and orientation everywhere (tests/). That covers which machines form, that no block has two owners, that each machine is reported broken exactly once, and that a near miss is the closest one and is completed by its changes. test/large.stet runs the largest cases. Indexes and arithmetic that the compiler can't prove safe are checked at run time.
