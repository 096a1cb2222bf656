// Picks out the few blueprints that are worth a search around a position.
import ./catalog { BlueprintId, Catalog, Family, Hulls }
import ./grid { Grid }
import ./horizon { Horizon }
import ./space { each_bit }
import ./survey { Survey }
import ./solid

// Visits the blueprints that may have a placement with a cell at the survey's center, at most
// `budget` misfits and some block that's there. The survey then has that blueprint's inks loaded.
pub inline fn each_candidate(
  catalog: Catalog,
  grid: Grid,
  edit survey: Survey,
  budget: Int,
  visit: fn(BlueprintId, Survey),
) {
  survey.load_air(grid)
  var horizon: Horizon? = none
  for family in catalog.families {
    // Most members have no block anywhere near, and what's left of the test is the same for them
    // all.
    first = catalog.entries[family.ids[0]].method
    from_afar = match first {
      :solid(shape) => shape.may_be_unseen(budget)
      :small(_, _) => false
      :hulls(shape, _) => may_surround(shape.value, survey, budget)
      :growing(_) => true
    }

    var reachable: u64 = 0
    if from_afar and first is :hulls(shape, _) {
      seen = horizon else Horizon.new(grid, survey.view, survey.at)
      horizon = seen
      for n, presence in family.presences {
        reachable |= u64(shape.value.floors[seen.sides_with(presence)] <= budget) << n
      }
    } else if from_afar {
      reachable = solid.span(0, family.ids.size - 1)
    }

    each_bit(reachable | family.members_in(survey.presence), n => {
      id = family.ids[n]
      is_worthwhile = match catalog.entries[id].method {
        :small(shape, inks) => {
          survey.load(grid, inks)
          shape.value.may_fit(survey, budget)
        }
        :hulls(_, inks) => {
          survey.load(grid, inks)
          (reachable >> n) & 1 == 1 or survey.has_block_of(inks)
        }
        :solid(_) | :growing(_) => true
      }

      if is_worthwhile { visit(id, survey) }
    })
  }
}

// Whether the nearest blocks leave room for a hull that has none of its blocks in the cube.
inline fn may_surround(shape: Hulls, survey: Survey, budget: Int) -> Bool {
  if shape.floors[63] > budget { return false }
  var bare = survey.glimpse
  for ink in 1..4 {
    lacking = if shape.gauges[0].is_block[ink] { u64.max_value() } else { 0 }
    bare.nearby[ink] = u32.wrap(lacking)
    for axis in 0..3 { bare.sheets[axis][ink] = lacking }
  }

  shape.tip_floor <= budget or shape.gauges.any(gauge => gauge.likely_seeds(bare, budget) != 0)
}
