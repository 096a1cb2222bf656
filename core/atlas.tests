// These fall on both sides of the borders between sectors, and between views.
type Near = Int where -9 <= it <= 9

test "a view agrees with a plain map, as far as it reaches" (toggled: List<(Near, Near, Near)>) {
  var atlas = Atlas.new(), model = Map<Vector, u32>()
  for index, (x, y, z) in toggled {
    if model.swap_remove([x, y, z]) is not none {
      atlas.remove([x, y, z])
    } else {
      model[[x, y, z]] = u32(index + 1)
      atlas.add([x, y, z], u32(index + 1))
    }
  }

  for (x, y, z) in toggled {
    expected = model.get([x, y, z]) else unlisted
    space.each_between([-1; 3], [1; 3], step => {
      center = by_axis(axis => [x, y, z][axis] + step[axis] * view_reach / 8)
      expect atlas.look_up(atlas.view(center), address_of([x, y, z])) == expected
    })
  }

  for chunk, _ in model { atlas.remove(chunk) }
  expect atlas.is_empty() and atlas.vacant.size == atlas.sectors.size - 1
}
