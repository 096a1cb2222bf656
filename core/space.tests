fn unit(direction: Direction) -> Vector {
  var vector = [0, 0, 0]
  vector[Int(direction.axis)] = direction.sign
  vector
}

fn cross(a: Vector, b: Vector) -> Vector {
  [a[1] * b[2] - a[2] * b[1], a[2] * b[0] - a[0] * b[2], a[0] * b[1] - a[1] * b[0]]
}

test "there are 24 rotations and then 24 mirror images, all different" {
  orientations = all_orientations()
  expect orientations.size == 48 and Set.of(orientations).size == 48
  expect orientations[0] == Orientation { x: :east, y: :up, z: :south }
  for index, turn in orientations {
    is_right_handed = cross(unit(turn.x), unit(turn.y)) == unit(turn.z)
    expect is_right_handed == (index < 24)
    expect turn.is_mirrored() == not is_right_handed
  }
}

test "a box is visited from the bottom up" {
  var seen = List<Vector>()
  each_between([0, -1, 5], [1, 0, 5], at => seen.push(at))
  expect seen == [[0, -1, 5], [1, -1, 5], [0, 0, 5], [1, 0, 5]]
}
