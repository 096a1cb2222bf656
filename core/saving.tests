// Forged saves, whose checksums are right.
import multiblock { Axis, Stretch, World }
import ../fixtures/blocks { row }
import ../fixtures/worlds { catalog_of, world_of }
import ../tests/helpers { here, west }
import ../tests/samples { brick, rail, upright }

// Rail 1 runs from 0 to 2, and rail 2 from 5 to 6.
fn two_rails() -> Save {
  var world = world_of([rail()])
  _ = world.set_all(row([0, 1, 2, 5, 6], brick))
  unsealed(world.save()) else panic("it was just saved")
}

test "a save that no world could have written is refused" {
  var forged = two_rails()
  blueprints = catalog_of([rail(), rail()])
  expect resume(blueprints, sealed(forged)).last_id == 2
  match each(0..9) {
    0 => forged.machines[1].low = Point(2, 0, 0)
    1 => forged.machines[1].id = each(1, 3)
    2 => forged.machines[0].id = 0
    3 => forged.last_id = each(-1, 1, Int.max_value())
    4 => forged.machines[0].blueprint = each(-1, 1, 2)
    5 => forged.machines[1].repeats = each<List<Int>>([], [1], [7], [2, 2], [Int.max_value()])
    6 => forged.machines[0].orientation = Orientation { x: :up, y: :up, z: :up }
    7 => forged.machines[0].ballast = []
    else => {
      forged.machines[1].low = Point(space.max_coordinate, 0, 0)
      forged.machines[1].ballast = [0, 0]
    }
  }

  expect resume(blueprints, sealed(forged)) fails :corrupted
}

test "a few bytes can't ask for a machine that would fill the memory" {
  stretches = Axis.all.map(axis => Stretch { axis, at: 0, most: u16.max_value() })
  heap = Blueprint { ..upright("heap", [["B"]]), stretches }
  vast = SavedMachine { ..two_rails().machines[0], repeats: [65535, 65535, 65535] }
  forged = Save { blueprints: [heap], machines: [vast], last_id: 1 }
  expect resume(catalog_of([heap]), sealed(forged)) fails :corrupted
}

test "whatever is made of any one byte, a world that resumes can be played" {
  set_time_limit(120s)
  (body, blueprints) = (bytes.encode(two_rails()), catalog_of([rail()]))
  for at in 0..body.size {
    for byte in 0..256 {
      var forged = copy body
      forged[at] = u8(byte)
      forged.put_le32(crc.crc32(0, forged))
      var world = World.resume(blueprints, forged) catch _ { continue }
      _ = world.load([here, west], row([-9, -8, 0, 1, 2, 5, 6], brick))

      standing = world.machines()
      blocks = standing.flat_map(machine => world.cells(machine.placement))
      expect Set.of(blocks.map(cell => cell.at)).size == blocks.size
      expect Set.of(standing.map(machine => machine.id)).size == standing.size
    }
  }
}
