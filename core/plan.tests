import ../tests/samples { kiln }

fn kiln_plan() -> Plan {
  var planes = Planes.new()
  plan_for(kiln(), pattern.patterns_of(kiln())[0], edit planes)
}

test "a slice is covered by few rectangles, and ignored cells by none" {
  expect kiln_plan().slices[1].map(layer => layer.patches.size) == [1, 5, 1, 1]
}

test "a band can repeat, be skipped or end the machine" {
  plan = kiln_plan()
  expect plan.slices[0].map(slice => slice.neighbors[1]) == [[1, 2], [2, 1], [3, 4], [4, 3], [5]]
  expect plan.slices[1].map(slice => slice.neighbors[0]) == [[-1], [0, 1], [1], [2, 3]]
}

test "a wide band repeats only from its last slice" {
  band = Band { first: 0, width: 3, least: 1, most: 2, stretch: 0 }
  track = Track { slice_count: 3, bands: [band] }
  expect [0, 1, 2].map(slice => neighbors_of(track, slice, 1)) == [[1], [2], [3, 0]]
  expect [0, 1, 2].map(slice => neighbors_of(track, slice, -1)) == [[-1, 2], [0], [1]]
}
