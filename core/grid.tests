// These fall on both sides of two borders between chunks.
type Near = Int where -2 <= it <= 9
type Few = u16 where it <= 4

const sets: List<List<Material>> = [[1], [2, 1, 2], [air], [3, air]]

fn is_misfit(grid: Grid, plane: Plane, axis: AxisIndex, at: Vector) -> Bool {
  tile = grid.misfits(grid.chunk(chunk_of(at)), plane, axis, at[axis])
  bit = at[row_axis(axis)].floor_mod(8) * 8 + at[column_axis(axis)].floor_mod(8)
  ((tile >> bit) & 1) == 1
}

test "every cut of every plane agrees with a plain map" (edits: List<(Near, Near, Near, Few)>) {
  var planes = Planes.new()
  handles = sets.map(set => planes.plane_for(set))
  var grid = Grid.new(planes), model = Map<Vector, Material>()
  for (x, y, z, material) in edits {
    expect grid.replace([x, y, z], material) == (model.get([x, y, z]) else air)
    model[[x, y, z]] = material
  }

  for edited, _ in model {
    around = grid.around(edited)
    space.each_between([-1; 3], [1; 3], offset => {
      at = by_axis(axis => edited[axis] + offset[axis])
      expect around[around_index(offset)] == (model.get(at) else air)
    })

    space.each_between(edited, by_axis(axis => edited[axis] + 1), at => {
      material = model.get(at) else air
      expect grid.get(at) == material
      for index, set in sets {
        for axis in 0..3 {
          expect is_misfit(grid, handles[index], axis, at) != set.has(material)
        }
      }
    })
  }
}

test "equal sets share a plane" {
  var planes = Planes.new()
  expect planes.plane_for([1, 2]) == planes.plane_for([2, 1, 2])
  expect planes.plane_for([1, 2]) != planes.plane_for([1])
}

test "a chunk is freed with its last block" {
  var grid = Grid.new(Planes.new())
  _ = grid.replace([0, 0, 0], 65535)
  _ = grid.replace([7, 7, 7], 1)
  _ = grid.replace([8, 0, 0], air)
  _ = grid.replace([0, 0, 0], air)
  expect grid.cells.size - grid.vacant_chunks.size == 2  // One of them stands for open air.
  _ = grid.replace([7, 7, 7], air)
  expect grid.atlas.is_empty() and grid.vacant_pages.size == grid.pages.size - 1
}
