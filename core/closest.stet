// Keeps the closest near miss that a quick search has offered so far.
import ./placement { Fit, Placement }
import ./scene { Scene }
import ./space { Bounds }

// Nothing with more misfits than `limit` is of interest. Once there's a best, it has that many.
// A search may also pass over what doesn't meet `footholds`, since that has no block.
pub type Closest {
  pub readonly limit: Int,
  pub readonly footholds: Bounds,
  pub readonly best: Fit? = none,
}

pub fn Closest.new(budget: Int, footholds: Bounds) -> Closest {
  Closest { limit: budget, footholds }
}

// A quick test of whether a placement is worth offering.
pub inline fn Closest.may_want(self, misfits: Int, block_count: Int) -> Bool {
  0 < misfits <= @limit and (misfits < @limit or block_count >= (@best?.rank.block_count else 0))
}

// Whether a fit with this many misfits is within the limit, and closer than the best so far.
pub inline fn Closest.would_take(self, fit: Fit, misfits: Int) -> Bool {
  misfits < @limit or (misfits == @limit and not (@best is some(other) and not fit.beats(other)))
}

pub fn Closest.offer(edit self, scene: Scene, fit: Fit, misfits: Int) {
  if misfits == 0 or not @would_take(fit, misfits) { return }
  if is_available(scene, fit) and is_begun(scene, fit, misfits) { (@best, @limit) = (fit, misfits) }
}

// A placement that has more blocks than misfits can't lack them all.
pub fn is_begun(scene: Scene, fit: Fit, misfits: Int) -> Bool {
  misfits < fit.rank.block_count or fit.placement(scene.catalog).is_begun(scene.catalog, scene.grid)
}

fn is_available(scene: Scene, fit: Fit) -> Bool {
  space.whole_world.contains(fit.bounds)
    and fit.is_loaded(scene.catalog, scene.grid)
    and not scene.machines.has_rival_of(scene.catalog, fit, machine => {
      machine.blueprint == fit.rank.blueprint or not fit.outranks(machine)
    })
}

// Whether a machine has one of these blocks, and either would keep it or is of the same kind.
pub fn is_blocked(scene: Scene, candidate: Placement) -> Bool {
  scene.machines.has_rival(scene.catalog, candidate, machine => {
    machine.blueprint == candidate.blueprint or machine.outranks(candidate)
  })
}
