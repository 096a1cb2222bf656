// These fall on both sides of two borders between chunks.
type Near = Int where -2 <= it <= 9
type Few = u16 where it <= 4

const sets: List<List<Material>> = [[1], [2, 1, 2], [air], [3, air]]

fn is_misfit(grid: Grid, plane: Plane, axis: AxisIndex, at: Vector) -> Bool {
  tile = grid.misfits(grid.chunk(chunk_of(at)), plane, axis, at[axis])
  bit = at[row_axis(axis)].floor_mod(8) * 8 + at[column_axis(axis)].floor_mod(8)
  ((tile >> bit) & 1) == 1
}

test "every cut of every plane agrees with a plain map" (edits: List<(Near, Near, Near, Few)>) {
  var planes = Planes.new()
  handles = sets.map(set => planes.plane_for(set))
  var grid = Grid.new(planes), model = Map<Vector, Material>()
  for (x, y, z, material) in edits {
    expect grid.replace([x, y, z], material) == (model.get([x, y, z]) else air)
    model[[x, y, z]] = material
  }

  for edited, _ in model {
    around = grid.around(edited)
    space.each_between([-1; 3], [1; 3], offset => {
      at = by_axis(axis => edited[axis] + offset[axis])
      expect around[around_index(offset)] == (model.get(at) else air)
    })

    space.each_between(edited, by_axis(axis => edited[axis] + 1), at => {
      material = model.get(at) else air
      expect grid.get(at) == material
      for index, set in sets {
        for axis in 0..3 {
          expect is_misfit(grid, handles[index], axis, at) != set.has(material)
        }
      }
    })
  }
}

test "equal sets share a plane" {
  var planes = Planes.new()
  expect planes.plane_for([1, 2]) == planes.plane_for([2, 1, 2])
  expect planes.plane_for([1, 2]) != planes.plane_for([1])
}

test "a chunk is freed with its last block" {
  var grid = Grid.new(Planes.new())
  _ = grid.replace([0, 0, 0], 65535)
  _ = grid.replace([7, 7, 7], 1)
  _ = grid.replace([8, 0, 0], air)
  _ = grid.replace([0, 0, 0], air)
  expect grid.cells.size - grid.vacant_chunks.size == 2  // One of them stands for open air.
  _ = grid.replace([7, 7, 7], air)
  expect grid.atlas.is_empty() and grid.pages.count() == 0
}

test "setting a whole chunk leaves what setting its blocks one by one does" {
  (before, variety) = (each(air, 1, 2), each(1, 3, 9, 20))
  var planes = Planes.new(), cells = Cells.uniform(air)
  handles = sets.map(set => planes.plane_for(set))
  var whole = Grid.new(planes), plain = Grid.new(planes)
  whole.replace_chunk([-1, 0, 2], :uniform(before))
  space.each_between([-8, 0, 16], [-1, 7, 23], at => {
    material = Material((at[0] * at[0] + 5 * at[1] + at[2] * at[1] + Int(before)) % variety)
    cells.set(cell_index(at), material)
    _ = plain.replace(at, material)
  })

  whole.replace_chunk([-1, 0, 2], cells)
  expect whole.chunk_count() == plain.chunk_count()

  // Chunks that are alike share their pages, which an edit has to leave alone.
  for position in [[0, 0, 0], [1, 0, 0]] { whole.replace_chunk(position, :uniform(1)) }
  shared = whole.pages.count()
  whole.replace_chunk([2, 0, 0], :uniform(1))
  expect whole.pages.count() == shared
  _ = whole.replace([0, 0, 0], 2)
  expect is_misfit(whole, handles[0], 0, [0, 0, 0])
    and not is_misfit(whole, handles[0], 0, [8, 0, 0])

  (a, b) = (whole.chunk([-1, 0, 2]), plain.chunk([-1, 0, 2]))
  expect whole.presence_in(a) == plain.presence_in(b)
  for plane in handles {
    for axis in 0..3 {
      expect whole.marks(a, plane, axis) == plain.marks(b, plane, axis)
    }
  }
}

test "planes that share a presence bit keep it while either has marks" {
  var planes = Planes.new()
  handles = List.filled_by(65, n => planes.plane_for([Material(n + 1)]))
  var grid = Grid.new(planes)
  for x, material in [Material(1), 65, 2] { _ = grid.replace([x, 0, 0], material) }
  for x in 0..2 {
    expect grid.presence_in(grid.chunk([0, 0, 0])) & handles[0].presence_bit() != 0
    _ = grid.replace([x, 0, 0], air)
  }

  expect grid.presence_in(grid.chunk([0, 0, 0])) & handles[0].presence_bit() == 0
}
