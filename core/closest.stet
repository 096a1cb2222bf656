// Says which placements can be near misses, and keeps the closest that a search has offered so far.
import ./placement { Fit, Placement, Rank }
import ./scene { Scene }
import ./space { Bounds }

// What a search offers. The quick ones have a Fit, and the growing search has a Placement.
pub trait Candidate: Copy + Owned {
  standing(self) -> Rank
  wins_over(self, other: Self) -> Bool

  // Whether it lies inside the world, and all of its cells are loaded.
  is_in_play(self, scene: Scene) -> Bool

  // Whether a machine that `counts` has one of its blocks.
  has_rival(self, scene: Scene, counts: fn(Placement) -> Bool) -> Bool
  has_block_built(self, scene: Scene) -> Bool
}

pub Fit is Candidate {
  fn standing(self) -> Rank { @rank }
  fn wins_over(self, other: Fit) -> Bool { @beats(other) }

  fn is_in_play(self, scene: Scene) -> Bool {
    space.whole_world.contains(@bounds) and @is_loaded(scene.catalog, scene.grid)
  }

  fn has_rival(self, scene: Scene, counts: fn(Placement) -> Bool) -> Bool {
    scene.machines.has_rival_of(scene.catalog, self, counts)
  }

  fn has_block_built(self, scene: Scene) -> Bool {
    @placement(scene.catalog).is_begun(scene.catalog, scene.grid)
  }
}

pub Placement is Candidate {
  fn standing(self) -> Rank { @rank() }
  fn wins_over(self, other: Placement) -> Bool { @outranks(other) }
  fn is_in_play(self, scene: Scene) -> Bool { placement.is_loaded(scene.catalog, scene.grid, self) }

  fn has_rival(self, scene: Scene, counts: fn(Placement) -> Bool) -> Bool {
    scene.machines.has_rival(scene.catalog, self, counts)
  }

  fn has_block_built(self, scene: Scene) -> Bool { @is_begun(scene.catalog, scene.grid) }
}

// Nothing with more misfits than `limit` is of interest. Once there's a best, it has that many.
// A search may also pass over what doesn't meet `footholds`, since that has no block.
pub type Closest<Found: Candidate> {
  pub readonly limit: Int,
  pub readonly footholds: Bounds,
  pub readonly best: Found? = none,
}

pub fn Closest.new(budget: Int, footholds: Bounds) -> Closest<Found> {
  Closest { limit: budget, footholds }
}

// A quick test of whether a placement is worth offering.
pub inline fn Closest.may_want(self, misfits: Int, block_count: Int) -> Bool {
  0 < misfits <= @limit
    and (misfits < @limit or block_count >= (@best?.standing().block_count else 0))
}

// Whether a placement with this many misfits is within the limit, and closer than the best so far.
pub inline fn Closest.would_take(self, found: Found, misfits: Int) -> Bool {
  misfits < @limit
    or (misfits == @limit and not (@best is some(other) and not found.wins_over(other)))
}

pub fn Closest.offer(edit self, scene: Scene, found: Found, misfits: Int) {
  if misfits == 0 or not @would_take(found, misfits) or not found.is_in_play(scene) { return }
  rank = found.standing()
  if found.has_rival(scene, machine => machine.keeps_blocks_from_hint(rank)) { return }

  // A placement that has more blocks than misfits can't lack them all.
  if misfits < rank.block_count or found.has_block_built(scene) {
    (@best, @limit) = (found, misfits)
  }
}
