// Finds the closest near miss of any blueprint, with the growing search.
import ./catalog { BlueprintId }
import ./closest { Closest }
import ./finder
import ./foothold
import ./methods { Growing }
import ./placement { Placement }
import ./scene { Scene }
import ./search { Search }
import ./space { Vector }

pub fn search(
  scene: Scene,
  at: Vector,
  id: BlueprintId,
  growing: Growing,
  edit closest: Closest<Placement>,
) {
  patterns = scene.catalog.entries[id].patterns.value
  var growth = Search.new(closest.footholds, keeps_to_loaded: not scene.grid.loaded.is_everything())
  growing.sieve.each_near_fit(scene.grid.around(at), closest.limit, anchor => {
    size = patterns[growing.routes[anchor.route_index].pattern_index].largest_size()
    if not foothold.reach_from(at, size).meets(closest.footholds) { return }
    finder.each_placement(
      scene.catalog,
      scene.grid,
      edit growth,
      id,
      growing,
      anchor,
      at,
      closest.limit,
      (take found, misfits) => {
        closest.offer(scene, found, misfits)
        closest.limit
      },
    )
  })
}
