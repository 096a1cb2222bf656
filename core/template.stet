// What's worked out from a drawing apart from its materials. Blueprints that only differ in those,
// as tiers do, share one template.
import ./blueprint { Blueprint, Stretch }
import ./gauge { Gauge }
import ./horizon { Floors }
import ./hull { Hull }
import ./inks { Inking }
import ./looks { Looks }
import ./pattern { Pattern }
import ./run { Runs }
import ./small { Small }
import ./solid

// The tables for a blueprint's hulls. There are looks for each gauge.
pub data Hulls {
  gauges: List<Gauge>,
  looks: List<Looks>,
  floors: Floors,
  tip_floor: Int,
  // The most that any gauge has, which is 0 without fittings.
  slack: Int,
}

pub fn Hulls.new(hulls: [Hull], inking: Inking) -> Hulls {
  gauges = hulls.map(found => gauge.gauge_for(found, inking))
  (floors, tip_floor) = (horizon.floors_for(gauges), horizon.tip_floor(gauges))
  slack = gauges.map(each => each.slack).max() else panic("there's a hull")
  Hulls { gauges, looks: gauges.map(Looks.new), floors, tip_floor, slack }
}

// The first of these that a drawing is. A hull with fittings has tables that depend on its
// materials, so it counts as `other` here.
pub type Shape = small(Frozen<Small>) | solid(List<Runs>) | hull(Frozen<Hulls>) | other

pub data Template { patterns: Frozen<List<Pattern>>, shape: Shape }

// A drawing that uses too many sets of materials has no inking.
pub fn Template.new(drawing: Blueprint, inking: Inking?) -> Template {
  patterns = pattern.patterns_of(drawing)
  shape = shape_of(patterns, inking) else :other
  Template { patterns: Frozen.of(patterns), shape }
}

fn shape_of(patterns: [Pattern], inking: Inking?) -> Shape? {
  known = try inking
  if small.small_of(patterns, known) is some(shape) { return :small(Frozen.of(shape)) }
  if solid.runs_of(patterns) is some(runs) { return :solid(runs) }
  :hull(Frozen.of(Hulls(try hull.hulls_of(patterns, known), known)))
}

// All that a template depends on.
data Form {
  layers: List<List<Text>>,
  stretches: List<Stretch>,
  upright: Bool,
  mirrors: Bool,
  inking: Inking?,
}

pub type Templates { by_form: Map<Form, Template> = Map() }

pub fn Templates.new() -> Templates { Templates {} }

// Makes a drawing's template, unless an earlier drawing had the same one.
pub fn Templates.template_for(edit self, drawing: Blueprint, inking: Inking?) -> Template {
  Blueprint { layers, stretches, upright, mirrors, .. } = drawing
  form = Form { layers, stretches, upright, mirrors, inking }
  @by_form.get_or_insert_by(form, () => Template(drawing, inking))
}
