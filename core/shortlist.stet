// Picks out the few blueprints that are worth a search around a position.
import ./catalog { BlueprintId, Catalog }
import ./grid { Grid }
import ./horizon { Horizon }
import ./methods { Screen }
import ./space { each_bit }
import ./survey { Survey }
import ./template { Hulls }

// What's asked of a blueprint that has no block in the survey's cube.
type Unseen =
  // It has at least this many misfits then.
  | lacks(Int)
  // These hulls may lie all around the cube.
  | surrounds(Frozen<Hulls>)

// Returns none if every placement has a block in the cube.
fn unseen_of(screen: Screen) -> Unseen? {
  match screen {
    :small(_, _) => none
    :solid(shape, _) => :lacks(shape.value.least_if_unseen())
    :hulls(shape, _) => :surrounds(shape)
    :open => :lacks(0)
  }
}

// The blueprints of a group that one such test serves.
data Family { unseen: Unseen, members: u64 }

data Member { id: BlueprintId, screen: Screen }

// Up to 64 blueprints, each with a bit in a word, and the presence bits of each one's blocks.
data Group { members: List<Member>, presences: [u64; 64], families: List<Family> }

pub type Shortlist { groups: List<Group> }

pub fn Shortlist.for_edits(catalog: Catalog) -> Shortlist {
  shortlist_of(catalog.ids()
    .map(id => Member { id, screen: catalog.entries[id].for_edits.screen() }))
}

pub fn Shortlist.for_hints(catalog: Catalog) -> Shortlist {
  shortlist_of(catalog.ids()
    .map(id => Member { id, screen: catalog.entries[id].for_hints.screen() }))
}

fn shortlist_of(take members: List<Member>) -> Shortlist {
  // Those with the same materials go together, so that they can share a survey's cubes.
  members.sort_by(member => member.screen.inks()?.planes[1].index else 0)
  Shortlist { groups: members.chunks(64).map(group_of) }
}

fn group_of(members: [Member]) -> Group {
  var group = Group { members: copy members, presences: [0; 64], families: [] }
  for n, member in members {
    group.presences[n] = member.screen.inks()?.presence else 0
    unseen = unseen_of(member.screen) else continue
    if edit group.families.first_where(family => family.unseen == unseen) is some(family) {
      family.members |= u64(1) << n
    } else {
      group.families.push(Family { unseen, members: u64(1) << n })
    }
  }

  group
}

// Returns the members that have one of these presence bits.
inline fn Group.members_in(self, presence: u64) -> u64 {
  var members: u64 = 0
  for row in 0..8 {
    var found: u64 = 0
    for k in 0..8 {
      found |= if @presences[row * 8 + k] & presence != 0 { u64(1) << k } else { 0 }
    }

    members |= found <<% (row * 8)
  }

  members
}

// Visits the blueprints that may have a placement with a cell at the survey's center, at most
// `budget` misfits and some block that's there. The survey then has that blueprint's inks loaded.
pub inline fn Shortlist.each_candidate(
  self,
  grid: Grid,
  edit survey: Survey,
  budget: Int,
  visit: fn(BlueprintId, Survey),
) {
  survey.load_air(grid)
  var horizon: Horizon? = none
  for group in @groups {
    // Most have no block anywhere near, and what's left of the test is much the same for a family.
    var from_afar: u64 = 0
    for family in group.families {
      match family.unseen {
        :lacks(least) => if least <= budget { from_afar |= family.members }
        :surrounds(shape) => {
          limit = budget + shape.slack
          if not may_surround(shape.value, survey, limit) { continue }
          seen = horizon else Horizon.new(grid, survey.view, survey.at)
          horizon = seen
          each_bit(family.members, n => {
            from_afar |= u64(shape.floors[seen.sides_with(group.presences[n])] <= limit) << n
          })
        }
      }
    }

    each_bit(from_afar | group.members_in(survey.presence), n => {
      Member { id, screen } = group.members[n]
      if screen.inks() is some(inks) {
        survey.load(grid, inks)
        if (from_afar >> n) & 1 == 0 and not survey.has_block_of(inks) { return }
      }

      if screen is :small(shape, _) and not shape.value.may_fit(survey, budget) { return }
      visit(id, survey)
    })
  }
}

// Whether the nearest blocks leave room for a hull that has none of its blocks in the cube.
inline fn may_surround(shape: Hulls, survey: Survey, budget: Int) -> Bool {
  if shape.floors[63] > budget { return false }
  shape.tip_floor <= budget or shape.looks.any(looks => looks.may_surround(survey.glimpse, budget))
}
