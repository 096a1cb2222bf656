// Picks out the few blueprints that are worth a search around a position.
import ./catalog { BlueprintId, Catalog, Hulls }
import ./grid { Grid }
import ./horizon { Horizon }
import ./space { each_bit }
import ./survey { Survey }

// The blueprints of a group that have one shape, and one of them that stands for the rest.
data Family { sample: BlueprintId, members: u64 }

// Up to 64 blueprints, each with a bit in a word, and the presence bits of each one's blocks.
// `fitted` has those whose near misses have a search of their own.
data Group { ids: List<BlueprintId>, presences: [u64; 64], families: List<Family>, fitted: u64 = 0 }

pub type Shortlist { groups: List<Group> }

pub fn Shortlist.new(catalog: Catalog) -> Shortlist {
  // Those with the same materials go together, so that they can share a survey's cubes.
  ids = catalog.ids().sorted_by(id => catalog.entries[id].inks()?.planes[1].index else 0)
  Shortlist { groups: ids.chunks(64).map(part => group_of(catalog, part)) }
}

fn group_of(catalog: Catalog, ids: [BlueprintId]) -> Group {
  var group = Group { ids: copy ids, presences: [0; 64], families: [] }
  for n, id in ids {
    entry = catalog.entries[id]
    group.presences[n] =
      (entry.inks()?.presence else 0) | (entry.fitted?.lenient_inks.presence else 0)
    group.fitted |= u64(entry.fitted is not none) << n
    if edit group.families.first_where(
      family => catalog.entries[family.sample].is_twin_of(entry.drawing, entry.inking)
    ) is some(family) {
      family.members |= u64(1) << n
    } else {
      group.families.push(Family { sample: id, members: u64(1) << n })
    }
  }

  group
}

// Returns the members that have one of these presence bits.
inline fn Group.members_in(self, presence: u64) -> u64 {
  var members: u64 = 0
  for row in 0..8 {
    var found: u64 = 0
    for k in 0..8 {
      found |= if @presences[row * 8 + k] & presence != 0 { u64(1) << k } else { 0 }
    }

    members |= found <<% (row * 8)
  }

  members
}

// Visits the blueprints that may have a placement with a cell at the survey's center, at most
// `budget` misfits and some block that's there. The survey then has that blueprint's inks loaded.
pub inline fn Shortlist.each_candidate(
  self,
  catalog: Catalog,
  grid: Grid,
  edit survey: Survey,
  budget: Int,
  visit: fn(BlueprintId, Survey),
) {
  survey.load_air(grid)
  var horizon: Horizon? = none
  for group in @groups {
    // Most have no block anywhere near, and what's left of the test is much the same for a family.
    var from_afar: u64 = 0
    for family in group.families {
      match catalog.entries[family.sample].method {
        :solid(shape, _) => if shape.may_be_unseen(budget) { from_afar |= family.members }
        :small(_, _) => {}
        :hulls(shape, _) => if may_surround(shape.value, survey, budget) {
          seen = horizon else Horizon.new(grid, survey.view, survey.at)
          horizon = seen
          each_bit(family.members, n => {
            from_afar |= u64(shape.value.floors[seen.sides_with(group.presences[n])] <= budget) << n
          })
        }
        :fitted | :growing(_) => from_afar |= family.members
      }
    }

    each_bit(if budget > 0 { group.fitted } else { 0 }, n => {
      fitted = catalog.entries[group.ids[n]].fitted else panic("these are the fitted ones")
      from_afar &= ~(u64(1) << n)
      if not may_surround(fitted.shape, survey, budget + fitted.slack) { return }
      seen = horizon else Horizon.new(grid, survey.view, survey.at)
      horizon = seen
      floor = fitted.shape.floors[seen.sides_with(group.presences[n])]
      from_afar |= u64(floor <= budget + fitted.slack) << n
    })

    each_bit(from_afar | group.members_in(survey.presence), n => {
      id = group.ids[n]
      method = catalog.entries[id].method
      if catalog.entries[id].inks_within(budget) is some(inks) {
        survey.load(grid, inks)
        if (from_afar >> n) & 1 == 0 and not survey.has_block_of(inks) { return }
      }

      if method is :small(shape, _) and not shape.value.may_fit(survey, budget) { return }
      visit(id, survey)
    })
  }
}

// Whether the nearest blocks leave room for a hull that has none of its blocks in the cube.
inline fn may_surround(shape: Hulls, survey: Survey, budget: Int) -> Bool {
  if shape.floors[63] > budget { return false }
  shape.tip_floor <= budget or shape.looks.any(looks => looks.may_surround(survey.glimpse, budget))
}
