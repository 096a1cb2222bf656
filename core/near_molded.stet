// Tries to find a molded hull's closest near miss by narrowing, ahead of the hull's own search.
//
// Narrowing is far quicker than going through a great many hulls that are about as close, as bare
// ground has, and can be far slower where stray blocks tell them apart. So it only gets a share of
// the time that those would take. The answer is the same either way.
import ./catalog { BlueprintId, Entry }
import ./closest { Closest }
import ./foothold
import ./inks { Inks }
import ./methods { Molded }
import ./mold { Molds }
import ./narrowing { Narrowing }
import ./near_miss { cheap_budget }
import ./placement { Fit }
import ./scene { Scene }
import ./sounding { Sounder }
import ./space { Bounds, Vector }
import ./survey { Survey, within_reach }

// A search that has finished has offered the closest near miss, if there is one. One that gives up
// has left its Closest as it was.
pub type Outcome = finished | gave_up

// The survey has to have the sounder's inks loaded.
pub inline fn search(
  scene: Scene,
  survey: Survey,
  id: BlueprintId,
  molded: Molded?,
  edit closest: Closest<Fit>,
) -> Outcome {
  own = molded else return :gave_up
  steps = steps_to_spend(scene, survey, id, own.sounder, closest.limit) else return :gave_up
  search_within(scene, survey.at, id, own.molds, steps, edit closest)
}

// Narrowing finds the placements with each number of misfits best first, so the first that's taken
// is the closest.
pub fn search_within(
  scene: Scene,
  at: Vector,
  id: BlueprintId,
  molds: Molds,
  steps: Int,
  edit closest: Closest<Fit>,
) -> Outcome {
  var steps_left = steps
  for misfits in 1..=closest.limit {
    var narrowing = Narrowing.new(scene, id, molds, Bounds { low: at, high: at }, misfits)
    while not narrowing.is_over() {
      if steps_left == 0 { return :gave_up }
      steps_left -= 1
      if narrowing.step(scene) is some(fit) { closest.offer(scene, fit, misfits) }
      if closest.best is not none { return :finished }
    }
  }

  :finished
}

// With fewer hulls than this, narrowing would get under 64 steps. That's seldom enough to halve
// every range down to one placement, and the hull's own search doesn't take long there.
const many_hulls = 4000

// Returns none if narrowing isn't worth a try.
fn steps_to_spend(
  scene: Scene,
  survey: Survey,
  id: BlueprintId,
  sounder: Sounder,
  budget: Int,
) -> Int? {
  entry = scene.catalog.entries[id]
  if budget > cheap_budget or not is_by_ground(scene, survey, entry, sounder.inks) { return none }

  hulls = sounder.count_hulls(scene.grid, survey.at, min(budget, 2))
  if hulls < many_hulls { return none }

  // The hull's own search rules most of these out in bulk, so its time grows far more slowly than
  // their number. The square root is a rough share of that time, and keeps a try that fails cheap.
  hulls.isqrt()
}

// Whether a hull's material fills two layers of the survey, and there's more than one hull needs.
fn is_by_ground(scene: Scene, survey: Survey, entry: Entry, inks: Inks) -> Bool {
  for ink in 1..inks.count {
    plane = inks.planes[ink]
    if plane.allows_air or survey.count_fits(ink, within_reach) < 2 * 7 * 7 { continue }
    reach = foothold.reach_from(survey.at, [entry.longest(); 3])
    if scene.grid.count_marks(reach, plane) > entry.most_blocks { return true }
  }

  false
}
