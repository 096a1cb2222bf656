// Shares out the work of a great many hunts for solids.
//
// Hunts that are near each other find the same best match. All but one then lose, look again, and
// find the same next best. So they're regrouped by where a match's low corner is, which leaves each
// match to just one of them.
import ./catalog { BlueprintId, Catalog }
import ./hunt { Hunt }
import ./placement { Fit, Placement, Rank }
import ./scene { Scene }
import ./solid { Window }
import ./space { Bounds, Vector, by_axis }

// The placements of one pattern that have their low corners in one section.
pub data Plot { blueprint: BlueprintId, pattern_index: Size, section: Vector }

fn Plot.corners(self) -> Bounds {
  Bounds {
    low: by_axis(axis => @section[axis] * 16),
    high: by_axis(axis => @section[axis] * 16 + 15),
  }
}

// A plot's hunt has either bid with its best match, or is due to look for one up to a ceiling.
type Stage = bidding(Fit) | due(Rank)

data Task { hunt: Hunt, stage: Stage }

// A plot that's due needn't look until the bids are down to its ceiling, and by then more hunts may
// have joined it. `reminders` has the highest ceiling first.
pub type Plots { tasks: Map<Plot, Task> = Map(), reminders: Heap<(Plot, Rank)> = Heap() }

pub fn Plots.new() -> Plots { Plots {} }

// Adds a hunt, whose focus may be of any size, to those of its plots.
pub fn Plots.add(edit self, catalog: Catalog, whole: Hunt, ceiling: Rank?) {
  whole.each_pattern(catalog, (pattern_index, corners) => {
    for x in corners.low[0] >> 4..=corners.high[0] >> 4 {
      for y in corners.low[1] >> 4..=corners.high[1] >> 4 {
        for z in corners.low[2] >> 4..=corners.high[2] >> 4 {
          plot = Plot { blueprint: whole.blueprint, pattern_index, section: [x, y, z] }
          part = Hunt {
            ..whole,
            patterns: u64(1) << pattern_index,
            corners: corners.common_with(plot.corners()),
          }

          @add_part(plot, part, part.best_rank(catalog, pattern_index, ceiling))
        }
      }
    }
  })
}

fn Plots.add_part(edit self, plot: Plot, part: Hunt, ceiling: Rank) {
  if not @tasks.has(plot) { return @make_due(plot, part, ceiling) }
  edit task = @tasks[plot]
  task.hunt.focus = task.hunt.focus.joined_with(part.focus)
  task.hunt.corners = task.hunt.corners.joined_with(part.corners)
  looks_in_time = match task.stage {
    :bidding(best) => best.rank.outranks(ceiling)
    :due(earlier) => not ceiling.outranks(earlier)
  }

  if not looks_in_time { @make_due(plot, copy task.hunt, ceiling) }
}

fn Plots.make_due(edit self, plot: Plot, hunt: Hunt, ceiling: Rank) {
  @tasks[plot] = Task { hunt, stage: :due(ceiling) }
  @reminders.push((plot, ceiling), (a, b) => a.1.outranks(b.1))
}

// Has a plot look again, now that its bid has had its turn, unless it has moved on since.
pub fn Plots.go_on(edit self, plot: Plot, bid: Placement, has_won: Bool) {
  task = copy @tasks.get(plot) else return
  :bidding(best) = task.stage else return
  if best.rank != bid.rank() or best.bounds != bid.bounds() { return }
  if has_won and best.bounds.contains(task.hunt.focus) {
    _ = @tasks.swap_remove(plot)
  } else {
    @make_due(plot, task.hunt, best.rank.left_after(has_won))
  }
}

// Returns the next bid of a plot that's due, or none if no such plot could beat `best_bid`.
pub fn Plots.next_bid(
  edit self,
  scene: Scene,
  edit window: Window,
  best_bid: Rank?,
) -> (Plot, Fit)? {
  while @reminders.peek() is some(first)
      and not (best_bid is some(rank) and rank.outranks(first.1)) {
    (plot, _) = try @reminders.pop((a, b) => a.1.outranks(b.1))
    task = @tasks.get(plot) else continue
    :due(ceiling) = task.stage else continue
    if task.hunt.best_match(scene, edit window, ceiling) is some(best) {
      @tasks[plot].stage = :bidding(best)
      return (plot, best)
    }

    _ = @tasks.swap_remove(plot)
  }

  none
}
