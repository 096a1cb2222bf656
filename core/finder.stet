// Finds the matches that an edit makes, each blueprint's by its own method.
import ./blueprint { Material }
import ./catalog { BlueprintId, Catalog, Entry }
import ./grid { Around, Grid }
import ./hull
import ./hull_search { Probe }
import ./hunt { Hunt }
import ./methods { Growing }
import ./placement { Placement }
import ./roster { Roster }
import ./scouts { Request }
import ./search { Search }
import ./shell { Shell }
import ./shortlist { Shortlist }
import ./sieve { Anchor }
import ./small { Small }
import ./sounding { Sounder }
import ./space { Bounds, Vector, each_bit }
import ./survey { Survey }

// A block that has just changed.
pub data Edit { at: Vector, previous: Material, material: Material }

// Tells the roster of each placement that matches now, and didn't before. It has a cell at the
// block that allows the new material and not the previous one.
pub simd fn report_new_matches(
  catalog: Catalog,
  shortlist: Shortlist,
  grid: Grid,
  edit search: Search,
  edit roster: Roster,
  change: Edit,
) {
  users = catalog.users.get(change.material) else return
  if users.is_empty() { return }

  var survey = Survey.new(grid, grid.view(change.at), change.at), around: Around? = none

  // Nearly every blueprint has a use for air, but few are anywhere near.
  if change.material == blueprint.air {
    return shortlist.each_candidate(grid, edit survey, 0, (id, loaded) => {
      if not catalog.entries[id].is_solid() {
        report(catalog, grid, loaded, edit search, edit around, edit roster, id, change)
      }
    })
  }

  for id in users {
    if catalog.entries[id].for_edits is :solid(_, inks) | :small(_, inks) | :hulls(_, inks) {
      survey.load(grid, inks)
    }

    report(catalog, grid, survey, edit search, edit around, edit roster, id, change)
  }
}

// The same for just the blueprints whose edits use the growing search.
pub fn report_grown_matches(
  catalog: Catalog,
  grid: Grid,
  edit search: Search,
  edit roster: Roster,
  change: Edit,
) {
  var around: Around? = none
  for id in catalog.users[change.material] {
    if catalog.entries[id].for_edits is :growing(growing, sounder) {
      report_by_growing(
        catalog,
        grid,
        edit search,
        edit around,
        edit roster,
        id,
        growing.value,
        sounder,
        change,
      )
    }
  }
}

simd fn report(
  catalog: Catalog,
  grid: Grid,
  survey: Survey,
  edit search: Search,
  edit around: Around?,
  edit roster: Roster,
  id: BlueprintId,
  change: Edit,
) {
  focus = Bounds { low: change.at, high: change.at }
  match catalog.entries[id].for_edits {
    :solid(shape, _) => {
      patterns = shape.value.likely_matches(survey)
      if patterns != 0 {
        roster.scouts.add_hunt(Hunt { blueprint: id, focus, patterns })
      }
    }
    :small(shape, _) => if shape.value.may_fit(survey, 0) {
      report_small(catalog, survey, id, shape.value, edit roster, change.previous)
    }
    :hulls(shape, inks) => for hull_index, gauge in shape.value.gauges {
      each_bit(shape.value.looks[hull_index].likely_seeds(survey.glimpse, 0), seed => {
        was_allowed =
          blueprint.allows(catalog.blueprint(id), gauge.hull.symbols[seed], change.previous)
        if was_allowed or not gauge.has_likely_nest(survey, seed, 0) { return }
        probe =
          hull_search.probe_for(grid, gauge, inks, survey.view, change.at, hull.parts_of(seed))
        report_shells(catalog, probe, id, hull_index, space.whole_world, edit roster)
      })
    }
    :narrowing(molded, _) => if molded.sounder.may_match(catalog.blueprint(id), grid, change.at) {
      roster.scouts.add_request(Request { blueprint: id, molds: molded.molds, focus })
    }
    :growing(growing, sounder) => report_by_growing(
      catalog,
      grid,
      edit search,
      edit around,
      edit roster,
      id,
      growing.value,
      sounder,
      change,
    )
  }
}

// Reports the matches that have a cell at the survey's center, and don't allow `previous` there.
fn report_small(
  catalog: Catalog,
  survey: Survey,
  id: BlueprintId,
  shape: Small,
  edit roster: Roster,
  previous: Material,
) {
  shape.each_fit(survey, catalog.base_rank(id), 0, (fit, _) => {
    if not space.whole_world.contains(fit.bounds) { return 0 }
    found = fit.placement(catalog)
    if not found.allows(catalog, survey.at, previous) { roster.add(found) }
    0
  })
}

// Reports a probe's hulls, if they reach `goal`.
pub fn report_shells(
  catalog: Catalog,
  probe: Probe,
  id: BlueprintId,
  hull_index: Size,
  goal: Bounds,
  edit roster: Roster,
) {
  _ = probe.each_hull(goal, 0, (middle, _) => {
    roster.add_shell(catalog, Shell { blueprint: id, hull_index, middle }, goal)
    0
  })
}

fn report_by_growing(
  catalog: Catalog,
  grid: Grid,
  edit search: Search,
  edit around: Around?,
  edit roster: Roster,
  id: BlueprintId,
  growing: Growing,
  sounder: Sounder?,
  change: Edit,
) {
  // The first blueprint that needs these looks them up for the rest.
  materials = around else grid.around(change.at)
  around = materials
  var is_worth_it: Bool? = none
  growing.sieve.each_new_fit(materials, change.previous, anchor => {
    if is_worth_it is none {
      is_worth_it = is_worth_growing(catalog.entries[id], sounder, grid, change.at)
    }

    if is_worth_it == false { return }
    each_placement(
      catalog,
      grid,
      edit search,
      id,
      growing,
      anchor,
      change.at,
      0,
      (take found, _) => {
        roster.add(found)
        0
      },
    )
  })
}

// Growing goes a long way before it finds that a door is missing, or that air has no walls around
// it.
fn is_worth_growing(entry: Entry, sounder: Sounder?, grid: Grid, at: Vector) -> Bool {
  own = sounder else return true
  own.may_match(entry.drawing, grid, at) and entry.may_reach(grid, Bounds { low: at, high: at })
}

// Visits each placement that has an anchor's cell at `at` and at most `budget` misfits, and says
// how many it has. `visit` returns the budget for the rest of the search.
pub fn each_placement(
  catalog: Catalog,
  grid: Grid,
  edit search: Search,
  id: BlueprintId,
  growing: Growing,
  anchor: Anchor,
  at: Vector,
  budget: Int,
  visit: fn(take Placement, Int) -> Int,
) {
  entry = catalog.entries[id]
  route = growing.routes[anchor.route_index]
  full = entry.patterns[route.pattern_index]
  var limit = budget
  search.run(grid, route.plan, anchor, at, budget, (take rough) => {
    limit = route.outline.fill_in(entry.drawing, full, grid, rough, limit, (take found) => {
      visit(
        placement.place(catalog, id, route.pattern_index, found.low, found.repeats),
        found.misfits,
      )
    })

    limit
  })
}
