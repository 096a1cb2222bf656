// Finds the built blocks that a near miss could have.
//
// It needs at least one. Without this, a search with a large budget would go through every
// placement in the open air around a position.
import ./atlas { view_reach }
import ./catalog { BlueprintId }
import ./placement { Rank }
import ./scene { Scene }
import ./space { Bounds, Vector, by_axis }
import ./survey { Survey }

// Returns the box that has every placement of up to this size that has a position.
pub fn reach_from(at: Vector, size: Vector) -> Bounds {
  Bounds {
    low: by_axis(axis => at[axis] - size[axis] + 1),
    high: by_axis(axis => at[axis] + size[axis] - 1),
  }
}

// A quick test, by whole chunks, of whether a placement at the survey's center may have a mark of
// one of the planes that have these presence bits.
pub fn may_reach(scene: Scene, survey: Survey, id: BlueprintId, presence: u64) -> Bool {
  if survey.presence & presence != 0 { return true }
  longest = scene.catalog.entries[id].longest()
  longest > view_reach
    or scene.grid.presence_within(reach_from(survey.at, [longest; 3])) & presence != 0
}

// Returns a box that every near miss at `at` meets, or none if there can't be one. A block is of no
// use if a machine has it that has the same blueprint, or outranks even the largest placement.
pub fn box_of_all(scene: Scene, id: BlueprintId, at: Vector) -> Bounds? {
  entry = scene.catalog.entries[id]
  best = Rank { ..scene.catalog.base_rank(id), block_count: entry.most_blocks }
  var found: Bounds? = none
  for plane in entry.planes {
    if plane.allows_air { continue }
    for size in entry.largest_sizes {
      scene.grid.each_mark(reach_from(at, size), plane, block => {
        if found is some(box) and box.has(block) { return }
        owner = scene.machines.owner_of(scene.catalog, block)
        if owner is some(machine) and machine.placement.keeps_blocks_from_hint(best) { return }
        alone = Bounds { low: block, high: block }
        found = (found else alone).joined_with(alone)
      })
    }
  }

  found
}
