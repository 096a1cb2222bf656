import random
import ./blueprint { Material }
import ./grid { Planes }

test "a survey agrees with the blocks, wherever the chunks' borders cut it" {
  at = [each(-8..0), each(27, 32, 36), each(-1, 0, 3, 4)]
  var planes = Planes.new(), rng = random.new(at.sum())
  sets: List<List<Material>> = [[0], [1], [1, 2], [0, 2]]
  handles = sets.map(set => planes.plane_for(set))
  inks = Inks { planes: [handles[0], handles[1], handles[2], handles[3]], count: 4, presence: 0 }
  var grid = Grid.new(planes)
  space.each_between(by_axis(axis => at[axis] - 4), by_axis(axis => at[axis] + 5), block => {
    _ = grid.replace(block, Material(rng.below(3)))
  })

  var survey = Survey.new(grid, grid.view(at), at)
  survey.load(grid, inks)
  space.each_between([-3; 3], [4; 3], offset => {
    material = grid.get(by_axis(axis => at[axis] + offset[axis]))
    for ink, set in sets {
      bit = (survey.cubes[ink][offset[2] + 3] >> ((offset[1] + 3) * 8 + offset[0] + 3)) & 1
      expect (bit == 0) == set.has(material)
      for axis in 0..3 {
        if offset[axis] != 0 { continue }
        expect (survey.glimpse.sheets[axis][ink] & sheet_bit(axis, offset) == 0)
          == set.has(material)
      }

      if offset.all(n => n.abs() <= 1) {
        expect (survey.glimpse.nearby[ink] & nearby_bit(offset) == 0) == set.has(material)
      }
    }
  })
}
