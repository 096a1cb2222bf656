import random { Rng }
import ../fixtures/hulls { Style }
import ./blueprint { Blueprint, Key }
import ./census
import ./machines { Event }
import ./roster { Roster }
import ./sections { Section }

fn random_hull(edit rng: Rng) -> Blueprint {
  style = [Style.furnished, :solid, :cage, :open][rng.below(4)]
  if rng.below(2) == 0 { return hulls.random_hull(edit rng, style, 6) }
  hulls.random_unfitted_hull(edit rng, style, 6, "FFD."[rng.below(4)])
}

// A world only narrows where there are many hulls, and then not for long. This always does.
test "narrowing finds the same near miss as the hull's own search" (seed: u32) {
  set_time_limit(120s)
  var rng = random.new(seed), blueprints = Catalog.new()
  id = blueprints.register(random_hull(edit rng))
  :narrowing(molded, _) = copy blueprints.entries[id].for_edits else return
  legend: List<Key> = [Key { symbol: 'L', any_of: [u16(2 + rng.below(3))] }]
  _ = blueprints.register(Blueprint {
    name: "lamp",
    layers: [["L"]],
    legend,
    priority: rng.below(3) - 1,
  })

  var grid = catalog.empty_grid(blueprints), roster = Roster.new(), events = List<Event>()
  if rng.below(3) == 0 { grid.loaded.toggle(Section(0, -1, 0)) }
  rarity = 10 + rng.below(100)
  space.each_between([-4; 3], [3; 3], at => {
    material = if rng.below(rarity) == 0 { u16(rng.below(6)) } else { 1 }
    if grid.loaded.has(at) { _ = grid.replace(at, material) }
  })

  census.report_all(blueprints, grid, edit roster)
  roster.settle(blueprints, grid, edit events)
  var without_molds = copy blueprints
  if edit without_molds.entries[id].for_hints is :hulls(_, _, own) | :fitted(_, own) { own = none }

  (at, budget) = (by_axis(_ => rng.between(-5, 4)), 1 + rng.below(4))
  var survey = Survey.new(grid, grid.view(at), at)
  survey.load(grid, molded.sounder.inks)
  scene = Scene { catalog: blueprints, grid, machines: roster.machines }
  var found = Closest<Fit>.new(budget, space.whole_world)
  expect near_molded.search_within(scene, at, id, molded.molds, Int.max_value(), edit found)
    == :finished
  expect found.best?.placement(blueprints) == closest_within(
    Scene { ..scene, catalog: without_molds },
    survey,
    id,
    budget,
    space.whole_world,
  )
}
