import random

test "the table agrees with a Map as it grows and empties" (seed: u32) {
  var rng = random.new(seed), views = Views.new(), model = Map<Vector, View>()
  corners = List.filled_by(1 + rng.below(60), _ => space.by_axis(_ => rng.below(9) - 4))
  for step in 0..400 {
    corner = corners[rng.below(corners.size)]
    view = if rng.below(400) < step { empty_view } else { View { sectors: [u32(step + 1); 8] } }
    views.set(corner, view)
    if view == empty_view { _ = model.swap_remove(corner) } else { model[corner] = view }
    expect corners.all(other => views.get(other) == (model.get(other) else empty_view))
    expect views.used == model.size
  }
}
