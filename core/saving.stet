// Writes a world's machines as bytes, and reads them back without trusting the bytes.
//
// The checksum catches accidents. Anyone can forge one, so all that it covers is checked as well.
import bytes { Bytes }
import crc
import ./blueprint { Blueprint }
import ./catalog { BlueprintId, Catalog }
import ./machines { Machine, Machines }
import ./placement
import ./space { Bounds, Orientation, Point, by_axis, vector_of }

// Why a world can't be resumed. A blueprint is named by its position among the saved ones.
pub type BadSave = corrupted | blueprint_missing(Int) | blueprint_differs(Int)

BadSave is Shown {
  fn text(self) -> Text {
    match self {
      :corrupted => "the saved machines are cut short or corrupted"
      :blueprint_missing(n) => "the catalog ends before the saved world's blueprint {n}"
      :blueprint_differs(n) => "blueprint {n} isn't the one that the world was saved with"
    }
  }
}

// The machines are oldest first.
data Save is Bytes { blueprints: List<Blueprint>, machines: List<SavedMachine>, last_id: Int }

data SavedMachine {
  id: Int,
  blueprint: Int,
  orientation: Orientation,
  low: Point,
  repeats: List<Int>,
  // A byte for each chunk that its box reaches. A machine takes memory for each of those, so
  // without this a few forged bytes could ask for more than there is.
  ballast: List<u8>,
}

// No game gets this far, and one that's resumed from here can't run out of numbers.
const highest_last_id = 1 << 62

pub fn save(catalog: Catalog, machines: Machines) -> List<u8> {
  sealed(Save {
    blueprints: catalog.entries.map(entry => entry.drawing),
    machines: machines.oldest_first().map(saved_form),
    last_id: machines.last_id,
  })
}

fn saved_form(machine: Machine) -> SavedMachine {
  built = machine.placement
  SavedMachine {
    id: machine.id,
    blueprint: Int(built.blueprint),
    orientation: built.orientation,
    low: built.low,
    repeats: built.repeats,
    ballast: List.filled(Int(chunks_reached(built.bounds())), 0),
  }
}

fn chunks_reached(box: Bounds) -> i128 {
  [x, y, z] = by_axis(axis => i128((box.high[axis] >> 3) - (box.low[axis] >> 3) + 1))
  x * y * z
}

fn sealed(contents: Save) -> List<u8> {
  var out = bytes.encode(contents)
  out.put_le32(crc.crc32(0, out))
  out
}

fn unsealed(saved: [u8]) -> Save? {
  body = try saved.slice(0, saved.size - 4)
  if saved.le32(body.size) != crc.crc32(0, body) { return none }
  bytes.try_decode<Save>(body)
}

pub fn resume(catalog: Catalog, saved: [u8]) -> Machines fails BadSave {
  claim if succeeds { result.are_apart(catalog) }

  contents = unsealed(saved) else fail :corrupted
  for index, drawing in contents.blueprints {
    entry = catalog.entries.get(index) else fail :blueprint_missing(index)
    if entry.drawing != drawing { fail :blueprint_differs(index) }
  }

  if not 0 <= contents.last_id <= highest_last_id { fail :corrupted }
  ids = catalog.ids()
  var sleepers = List<Machine>()
  for record in contents.machines {
    id = ids.first_items(contents.blueprints.size).get(record.blueprint) else fail :corrupted
    sleepers.push(record.machine(catalog, id) else fail :corrupted)
  }

  Machines.restored(catalog, sleepers, contents.last_id) else fail :corrupted
}

// Returns none unless the blueprint can be built that way, inside the world.
fn SavedMachine.machine(self, catalog: Catalog, id: BlueprintId) -> Machine? {
  (patterns, stretches) = (catalog.entries[id].patterns.value, catalog.blueprint(id).stretches)
  pattern_index = try patterns.find_where(pattern => pattern.orientation == @orientation)
  if @repeats.size != stretches.size { return none }
  for index, stretch in stretches {
    if not stretch.least <= @repeats[index] <= stretch.most { return none }
  }

  (low, tracks) = (vector_of(@low), patterns[pattern_index].tracks)
  box = Bounds { low, high: by_axis(axis => low[axis] + tracks[axis].length(@repeats) - 1) }
  if not space.whole_world.contains(box) or chunks_reached(box) != @ballast.size { return none }
  Machine { id: @id, placement: placement.place(catalog, id, pattern_index, low, @repeats) }
}
