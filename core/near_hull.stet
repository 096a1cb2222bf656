// Finds the closest near miss of a blueprint that has hulls.
import ./catalog { BlueprintId }
import ./closest { Closest, Scene }
import ./gauge { Gauge, Tip }
import ./hull_search { Probe }
import ./inks { Inks }
import ./shell { Shell }
import ./space { Vector, each_bit, outward }
import ./survey { Survey }
import ./hull

// The survey has to have the blueprint's inks loaded.
pub simd fn search(
  scene: Scene,
  survey: Survey,
  id: BlueprintId,
  gauges: [Gauge],
  inks: Inks,
  edit closest: Closest,
) {
  for hull_index, gauge in gauges {
    each_bit(gauge.likely_seeds(survey.nearby, closest.limit), seed => {
      probe =
        hull_search.probe_for(scene.grid, gauge, inks, survey.view, survey.at, hull.parts_of(seed))
      offer_all(scene, probe, id, hull_index, none, edit closest)
    })

    gauge.each_likely_tip(survey, closest.limit, tip => {
      var wall = survey.at, parts = [1; 3]
      wall[tip.side / 2] -= tip.depth * outward(tip.side)
      parts[tip.side / 2] = (tip.side & 1) * 2

      // A block beside a finished machine would often be a spur of it, but that's no near miss.
      is_owned = gauge.has_block_in(parts)
        and scene.machines.owner_of(scene.catalog, wall)?.placement.blueprint == id
      if is_owned { return }
      probe = hull_search.probe_for(scene.grid, gauge, inks, survey.view, wall, parts)
      offer_all(scene, probe, id, hull_index, survey.at, edit closest)
    })
  }
}

fn offer_all(
  scene: Scene,
  probe: Probe,
  id: BlueprintId,
  hull_index: Size,
  spur_cell: Vector?,
  edit closest: Closest,
) {
  _ = probe.each_hull(closest.limit, (middle, misfits) => {
    found = Shell { blueprint: id, hull_index, middle }
    found.each_fit(scene.catalog, scene.grid, misfits, spur_cell, closest.limit, (fit, count) => {
      closest.offer(scene, fit, count)
      closest.limit
    })
  })
}
