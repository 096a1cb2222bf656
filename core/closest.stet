// Keeps the closest near miss that a quick search has offered so far.
import ./catalog { Catalog }
import ./grid { Grid }
import ./machines { Machines }
import ./placement { Fit, Placement }
import ./space

// All that a search may read.
pub data Scene { catalog: read Catalog, grid: read Grid, machines: read Machines }

// Nothing with more misfits than `limit` is of interest. Once there's a best, it has that many.
pub type Closest { pub readonly limit: Int, pub readonly best: Fit? = none }

pub fn Closest.new(budget: Int) -> Closest { Closest { limit: budget } }

// A quick test of whether a placement is worth offering.
pub inline fn Closest.may_want(self, misfits: Int, block_count: Int) -> Bool {
  0 < misfits <= @limit and (misfits < @limit or block_count >= (@best?.rank.block_count else 0))
}

pub fn Closest.offer(edit self, scene: Scene, fit: Fit, misfits: Int) {
  if not 0 < misfits <= @limit { return }
  if misfits == @limit and @best is some(other) and not fit.beats(other) { return }
  if is_available(scene, fit) { (@best, @limit) = (fit, misfits) }
}

fn is_available(scene: Scene, fit: Fit) -> Bool {
  space.whole_world.contains(fit.bounds)
    and not scene.machines.has_rival_of(scene.catalog, fit, machine => {
      machine.blueprint == fit.rank.blueprint or not fit.outranks(machine)
    })
}

// Whether a machine has one of these blocks, and either would keep it or is of the same kind.
pub fn is_blocked(scene: Scene, candidate: Placement) -> Bool {
  scene.machines.has_rival(scene.catalog, candidate, machine => {
    machine.blueprint == candidate.blueprint or machine.outranks(candidate)
  })
}
