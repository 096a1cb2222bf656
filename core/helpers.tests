import ./blueprint { Blueprint }
import ./catalog { Catalog }

pub type SearchKind = small | solid | hull | fitted | growing

// Returns the search that a blueprint gets.
pub fn search_for(drawing: Blueprint) -> SearchKind {
  var catalog = Catalog.new()
  id = catalog.register(drawing)
  if catalog.entries[id].fitted is not none { return :fitted }
  match catalog.entries[id].method {
    :small(_, _) => :small
    :solid(_, _) => :solid
    :hulls(_, _) => :hull
    :fitted => :fitted
    :growing(_) => :growing
  }
}
