// Chooses the search that serves a blueprint's edits, and the one that serves its hints. Every
// choice gives the same answers, so this is only about speed.
import ./blueprint { Blueprint }
import ./fitout
import ./grid { Plane, Planes }
import ./inks { Inks }
import ./mold { Molds }
import ./pattern { Pattern }
import ./route { Route }
import ./sieve { Sieve }
import ./small { Small }
import ./solid { Solid }
import ./sounding { Sounder }
import ./template { Hulls, Template }

// How the matches that an edit or a load makes are found.
pub type EditMethod =
  | small(Frozen<Small>, Inks)
  | solid(Frozen<Solid>, Inks)
  | hulls(Frozen<Hulls>, Inks)
  // A hull without fittings keeps its screen. With them, sounding is about as quick as that.
  | narrowing(Molded, Screen)
  // A hull with fittings has a sounder, which says whether growing is worth a try.
  | growing(Frozen<Growing>, Sounder?)

// How a near miss is found. A hull that's molded tries narrowing first, if it's in the ground.
pub type HintMethod =
  | small(Frozen<Small>, Inks)
  | solid(Frozen<Solid>, Inks)
  | hulls(Frozen<Hulls>, Inks, Molded?)
  | fitted(Fitted, Molded?)
  | growing(Frozen<Growing>)

pub data Methods { for_edits: EditMethod, for_hints: HintMethod }

// What narrowing needs: the molds, and a sounder that says whether it's worth a try.
pub data Molded { molds: Molds, sounder: Sounder }

pub data Growing { routes: List<Route>, sieve: Sieve }

// A hull with fittings. The shape and the inks are those of its bare hull.
pub data Fitted {
  shape: Frozen<Hulls>,
  inks: Inks,
  lenient_inks: Inks,
  // The plane and the least height of a spur that's made of blocks.
  shortest_spur: (Plane, Int)?,
}

fn Fitted.sounder(self) -> Sounder { Sounder { shape: @shape, inks: @lenient_inks } }

pub fn choose(
  drawing: Blueprint,
  template: Template,
  all_inks: Inks?,
  edit planes: Planes,
) -> Methods {
  patterns = template.patterns.value
  match (template.shape, all_inks) {
    (:small(shape), some(inks)) => Methods {
      for_edits: :small(shape, inks),
      for_hints: :small(shape, inks),
    }
    (:solid(runs), some(inks)) => {
      shape = Frozen.of(Solid(runs, inks))
      Methods { for_edits: :solid(shape, inks), for_hints: :solid(shape, inks) }
    }
    (:hull(shape), some(inks)) => for_hull(drawing, patterns, shape, inks, edit planes)
    (:other, _) | (_, none) => match fitted_of(drawing, patterns, edit planes) {
      some(fitted) => for_fitted_hull(drawing, patterns, fitted, edit planes)
      none => growing_for_both(drawing, patterns, edit planes)
    }
  }
}

fn for_hull(
  drawing: Blueprint,
  patterns: [Pattern],
  shape: Frozen<Hulls>,
  inks: Inks,
  edit planes: Planes,
) -> Methods {
  fitted = better_as_fitted(drawing, patterns, shape.value, edit planes)
  var molded: Molded? = none
  if is_misled_by_ground(drawing, shape.value) {
    sounder = fitted?.sounder() else Sounder { shape, inks }
    molded = Molded { molds: mold.molds_of(drawing, patterns, edit planes), sounder }
  }

  Methods {
    for_edits: if molded is some(own) {
      :narrowing(own, :hulls(shape, inks))
    } else {
      :hulls(shape, inks)
    },
    for_hints: if fitted is some(own) { :fitted(own, molded) } else { :hulls(shape, inks, molded) },
  }
}

// Growing starts from each cell of each pattern, so it's slow for more than this, as a room that's
// drawn at full size has.
const most_cells_to_grow_from = 8192

fn for_fitted_hull(
  drawing: Blueprint,
  patterns: [Pattern],
  take fitted: Fitted,
  edit planes: Planes,
) -> Methods {
  sounder = fitted.sounder()
  is_large = patterns.size * patterns[0].symbols.size > most_cells_to_grow_from
  if is_large or is_misled_by_ground(drawing, fitted.shape.value) {
    molded = Molded { molds: mold.molds_of(drawing, patterns, edit planes), sounder }
    return Methods { for_edits: :narrowing(molded, :open), for_hints: :fitted(fitted, molded) }
  }

  growing = growing_of(drawing, patterns, edit planes)
  Methods { for_edits: :growing(growing, sounder), for_hints: :fitted(fitted, none) }
}

// Any blueprint can be found this way.
pub fn growing_for_both(drawing: Blueprint, patterns: [Pattern], edit planes: Planes) -> Methods {
  growing = growing_of(drawing, patterns, edit planes)
  Methods { for_edits: :growing(growing, none), for_hints: :growing(growing) }
}

fn growing_of(drawing: Blueprint, patterns: [Pattern], edit planes: Planes) -> Frozen<Growing> {
  routes = route.routes_for(drawing, patterns, edit planes)
  Frozen.of(Growing { sieve: Sieve.new(drawing, routes), routes })
}

fn is_misled_by_ground(drawing: Blueprint, shape: Hulls) -> Bool {
  shape.gauges.any(each => each.is_misled_by_ground(drawing))
}

fn fitted_of(drawing: Blueprint, patterns: [Pattern], edit planes: Planes) -> Fitted? {
  found = try fitout.hulls_of(drawing, patterns, edit planes)
  Fitted {
    shape: Frozen.of(Hulls(found.hulls, found.inking)),
    inks: found.inks,
    lenient_inks: found.lenient_inks,
    shortest_spur: fitout.shortest_spur(found.hulls),
  }
}

// With more hulls than this to search for, a near miss may take too long.
const most_unfitted_hulls = 8

// A box with odd corners is a hull as it is, but one that few orientations share. If the corners
// are taken for fittings, many do. It only gains from that if its walls rule out most sizes.
fn better_as_fitted(
  drawing: Blueprint,
  patterns: [Pattern],
  unfitted: Hulls,
  edit planes: Planes,
) -> Fitted? {
  if unfitted.gauges.size <= most_unfitted_hulls { return none }
  fitted = try fitted_of(drawing, patterns, edit planes)
  gauges = fitted.shape.gauges
  if 4 * gauges.size <= unfitted.gauges.size and gauges[0].is_enclosed() { fitted } else { none }
}

// What a survey is held against, to tell whether a method is worth a try. A survey can't rule out
// one that's `open`.
pub type Screen =
  | small(Frozen<Small>, Inks)
  | solid(Frozen<Solid>, Inks)
  | hulls(Frozen<Hulls>, Inks)
  | open

pub fn EditMethod.screen(self) -> Screen {
  match self {
    :small(shape, inks) => :small(shape, inks)
    :solid(shape, inks) => :solid(shape, inks)
    :hulls(shape, inks) => :hulls(shape, inks)
    :narrowing(_, screen) => screen
    :growing(_, _) => :open
  }
}

pub fn HintMethod.screen(self) -> Screen {
  match self {
    :small(shape, inks) => :small(shape, inks)
    :solid(shape, inks) => :solid(shape, inks)
    :hulls(shape, inks, _) => :hulls(shape, inks)
    :fitted(fitted, _) => :hulls(fitted.shape, fitted.lenient_inks)
    :growing(_) => :open
  }
}

// The inks that the method needs a survey to have loaded.
pub inline fn Screen.inks(self) -> read Inks? {
  if self is :small(_, inks) | :solid(_, inks) | :hulls(_, inks) { inks } else { none }
}
