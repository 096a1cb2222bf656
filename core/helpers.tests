import ./blueprint { Blueprint }
import ./catalog { Catalog }

pub type SearchKind = small | solid | hull | fitted | growing

// Returns the search that a blueprint's hints get.
pub fn search_for(drawing: Blueprint) -> SearchKind {
  var catalog = Catalog.new()
  id = catalog.register(drawing)
  match catalog.entries[id].for_hints {
    :small(_, _) => :small
    :solid(_, _) => :solid
    :hulls(_, _, _) => :hull
    :fitted(_, _) => :fitted
    :growing(_) => :growing
  }
}
