// The ways to search for a blueprint's patterns.
import ./blueprint { Blueprint }
import ./grid { Planes }
import ./outline { Outline }
import ./pattern { Pattern }
import ./plan { Plan }
import ./space { Vector }

// A search for an outline, which can start from any of the cells in `starts`.
pub data Route { pattern_index: Size, outline: Outline, plan: Plan, starts: List<Vector> }

// Each cell that a pattern asks something of is the start of just one route, so no placement is
// found twice. The outline doesn't have the details, so those start a search of the whole pattern.
pub fn routes_for(drawing: Blueprint, patterns: [Pattern], edit planes: Planes) -> List<Route> {
  var routes = List<Route>()
  for pattern_index, full in patterns {
    rough = outline.outline_of(full)
    var tested = List<Vector>()
    rough.pattern.each_cell(cell => {
      if rough.pattern.symbol_at(cell) != blueprint.ignored_symbol { tested.push(cell) }
    })

    for (outline, starts) in [(rough, tested), (outline.whole(full), rough.details)] {
      if starts.is_empty() { continue }
      plan = plan.plan_for(drawing, outline.pattern, edit planes)
      routes.push(Route { pattern_index, outline, plan, starts })
    }
  }

  routes
}
