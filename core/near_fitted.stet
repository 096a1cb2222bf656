// Finds the best places for the fittings and the spur of a shell that a search has found.
//
// There can be millions of ways to place them. So this settles one gap at a time, and gives up as
// soon as it would lose even with each of them in the best place that it has left.
import ./atlas { address_of }
import ./catalog { BlueprintId }
import ./closest { Closest }
import ./fitout { Fitout, Fitting, Spacing }
import ./foothold
import ./gauge { Gauge, no_ink }
import ./grid { air_plane, column_axis, row_axis, tile_of }
import ./hull { Layout, part_index }
import ./hull_search
import ./methods { Fitted }
import ./placement { Fit, Rank }
import ./scene { Scene }
import ./shell { Shell }
import ./space { AxisIndex, Bounds, Side, Vector, by_axis, each_bit, outward }
import ./survey { Survey }
import ./views { View }

// More misfits than any hull has.
const out_of_the_question = 1 << 58

// Returns the fewest misfits that the spur has in any placement at the survey's center. While a
// machine is built, there's often nothing in reach that its chimney could be made of.
pub fn least_in_spur(scene: Scene, survey: Survey, id: BlueprintId, fitted: Fitted) -> Int {
  (plane, height) = fitted.shortest_spur else return 0
  if foothold.may_reach(scene, survey, id, plane.presence_bit()) { 0 } else { height }
}

// A shell, and what's the same for all of its layouts.
data Site {
  scene: Scene,
  view: View,
  fitted: read Fitted,
  shell: Shell,
  // The block in question, if the bare hull asks nothing of it.
  loose_cell: Vector?,
  // The bare hull has at least this many misfits. Once `is_begun` is known, it has just that many.
  misfits: Int,
  is_begun: Bool? = none,
}

inline fn Site.gauge(self) -> read Gauge { @fitted.shape.gauges[@shell.hull_index] }

// Offers the placements of a shell that ask something of the survey's center. Its bare hull has at
// least this many misfits.
pub simd fn offer_all(
  scene: Scene,
  survey: Survey,
  fitted: Fitted,
  shell: Shell,
  misfits: Int,
  edit closest: Closest<Fit>,
) {
  gauge = fitted.shape.gauges[shell.hull_index]
  body = shell.body(gauge)
  if misfits >= shell.block_count(gauge) and not has_block_near(scene, shell, body, gauge) {
    return
  }

  is_asked = body.has(survey.at) and gauge.inks[part_index(shell.parts_at(survey.at))] != no_ink
  loose_cell: Vector? = if is_asked { none } else { survey.at }
  var site = Site { scene, view: survey.view, fitted, shell, loose_cell, misfits }

  rank = Rank { ..scene.catalog.base_rank(shell.blueprint), block_count: shell.block_count(gauge) }
  for layout in gauge.hull.layouts {
    if not layout.allows(shell.middle) { continue }
    (side, tallest) = (layout.spur?.side else 0, layout.spur?.heights.most else 0)
    if not is_asked and not body.grown(side, tallest).has(survey.at) { continue }
    site.offer_layout(layout, body, rank, edit closest)
  }
}

// A quick test for a shell that may have none of its blocks, as most have in a large budget.
fn has_block_near(scene: Scene, shell: Shell, body: Bounds, gauge: Gauge) -> Bool {
  var reach = body
  for side in 0..6 { reach = reach.grown(side, gauge.longest_spur) }
  scene.catalog.entries[shell.blueprint].planes.any(
    plane => not plane.allows_air and scene.grid.count_marks(reach, plane) > 0
  )
}

inline fn Site.offer_layout(
  edit self,
  layout: Layout,
  body: Bounds,
  rank: Rank,
  edit closest: Closest<Fit>,
) {
  fitout = (layout.fitout else panic("each layout of this hull has one")).value
  lengths = by_axis(axis => @shell.middle.length(axis) - layout.middles[axis].least)
  (x, y, z) =
    (fitout.spacings[0][lengths[0]], fitout.spacings[1][lengths[1]], fitout.spacings[2][lengths[2]])

  // Most layouts are ruled out here, before their rank is worked out.
  var least = @misfits - fitout.fittings.size
  for fitting in fitout.fittings {
    least += 1 + @best_in(@room_of(fitting, x, y, z), fitting, none).change
    if least > closest.limit { return }
  }

  side = layout.spur?.side else 0
  for height in 0..=(layout.spur?.heights.most else 0) {
    if height > 0 and fitout.spur is some(spur) {
      least += @best_in(@room_of(spur, x, y, z).shifted(side, height), spur, none).change
      if least > closest.limit { return }
    }

    if height < (layout.spur?.heights.least else 0) { continue }
    bounds = body.grown(side, height)
    spur_blocks = if fitout.spur is some(spur) and spur.is_block() { height } else { 0 }
    fit = Fit {
      rank: Rank {
        ..rank,
        block_count: rank.block_count + fitout.extra_blocks + spur_blocks,
        low: bounds.low,
        pattern_index: layout.pattern_index,
      },
      bounds,
      repeats: layout.end_repeats
        | fitout.post_repeats
        | (layout.spur?.heights.repeats_for(height) else 0),
    }

    if closest.would_take(fit, least) and space.whole_world.contains(bounds) {
      if @is_begun is none { @count_exactly() }
      @try_out(fitout, fit, side, height, [x, y, z], edit closest)
    }
  }
}

fn Site.count_exactly(edit self) {
  (grid, middle) = (@scene.grid, @shell.middle)
  probe = hull_search.probe_for(grid, @gauge(), @fitted.inks, @view, middle.low, [1; 3])
  misfits = probe.misfits_of(middle)
  (@misfits, @is_begun) = (misfits, @shell.is_begun(@scene.catalog, @gauge(), grid, misfits))
}

// Returns the positions that a fitting may still be at.
inline fn Site.room_of(self, fitting: Fitting, x: Spacing, y: Spacing, z: Spacing) -> Bounds {
  (start, [i, j, k]) = (@shell.middle.low, fitting.posts)
  Bounds {
    low: [start[0] + x.first[i], start[1] + y.first[j], start[2] + z.first[k]],
    high: [start[0] + x.last[i], start[1] + y.last[j], start[2] + z.last[k]],
  }
}

// The least that a fitting adds to the misfits anywhere in a room, and whether it's right anywhere.
data Best { change: Int, may_be_right: Bool }

// This passes over what isn't loaded, and if there's a `rank`, over the blocks that a placement of
// that rank can't have.
inline fn Site.best_in(self, room: Bounds, fitting: Fitting, rank: Rank?) -> Best {
  grid = @scene.grid
  axis: AxisIndex = if room.length(1) == 1 { 1 } else if room.length(0) == 1 { 0 } else { 2 }
  var open: u64 = 0, right: u64 = 0, better: u64 = 0, no_worse: u64 = 0
  atlas.each_chunk(room, position => {
    if not grid.loaded.has_chunk(position) { return }
    chunk = grid.chunk_in(@view, address_of(position))
    face = tile_of(room, position, axis)
    for slice in max(room.low[axis], position[axis] * 8)..=min(
      room.high[axis],
      position[axis] * 8 + 7,
    ) {
      var places = face
      if rank is some(own) {
        each_bit(face & grid.misfits(chunk, air_plane, axis, slice), bit => {
          var at = [slice; 3]
          at[column_axis(axis)] = position[column_axis(axis)] * 8 + (bit & 7)
          at[row_axis(axis)] = position[row_axis(axis)] * 8 + (bit >> 3)
          owner = @scene.machines.owner_of(@scene.catalog, at)
          if owner is some(machine) and machine.placement.keeps_blocks_from_hint(own) {
            places ^= u64(1) << bit
          }
        })
      }

      fits = places & ~grid.misfits(chunk, fitting.plane, axis, slice)
      unmet = if fitting.wall is some(wall) {
        places & grid.misfits(chunk, wall, axis, slice)
      } else {
        0
      }

      open |= places
      right |= fits
      better |= fits & unmet
      no_worse |= fits | unmet
    }
  })

  Best {
    change: if open == 0 { out_of_the_question } else { Int(no_worse == 0) - Int(better != 0) },
    may_be_right: right != 0,
  }
}

// The placements of one layout whose spur is `height` high. They only differ from `fit` in the
// repeats of their gaps.
data Trial {
  site: read Site,
  fitout: read Fitout,
  fit: Fit,
  side: Side,
  height: Int,
  // Whether a machine that would keep its blocks is in the box, and those that it has of the hull.
  is_crowded: Bool,
  taken: List<Vector>,
}

fn Site.try_out(
  self,
  fitout: Fitout,
  fit: Fit,
  side: Side,
  height: Int,
  take spacings: [Spacing; 3],
  edit closest: Closest<Fit>,
) {
  var is_crowded = false, taken = List<Vector>()
  @scene.machines.each_meeting(fit.bounds, (_, machine) => {
    if not machine.keeps_blocks_from_hint(fit.rank) { return }
    is_crowded = true
    @shell.each_block_of(@scene.catalog, @gauge(), machine, at => {
      taken.push(at)
      taken.size <= fitout.fittings.size
    })
  })

  Trial { site: self, fitout, fit, side, height, is_crowded, taken }.narrow(
    edit spacings,
    0,
    edit closest,
  )
}

// Offers the best placement that these spacings allow. The choices before `step` have been made.
// allow(deep-input): each call settles a gap, and a hull has at most 12 stretches.
simd fn Trial.narrow(self, edit spacings: [Spacing; 3], step: Int, edit closest: Closest<Fit>) {
  decreases @fitout.choices.size - step

  misfits = @least_misfits(spacings[0], spacings[1], spacings[2]) else return
  repeats = @fit.repeats | spacings[0].repeats | spacings[1].repeats | spacings[2].repeats
  fit = Fit { ..@fit, repeats }
  for next in step..@fitout.choices.size {
    (axis, gap) = @fitout.choices[next]
    if spacings[axis].least[gap] == spacings[axis].most[gap] { continue }

    open = copy spacings[axis]
    for length in open.least[gap]..=open.most[gap] {
      if not closest.would_take(fit, misfits) { return }
      (spacings[axis].least[gap], spacings[axis].most[gap]) = (length, length)
      spacings[axis].settle(@fitout.gaps[axis], @site.shell.middle.length(axis))
      @narrow(edit spacings, next + 1, edit closest)
      spacings[axis] = open
    }

    return
  }

  closest.offer(@site.scene, fit, misfits)
}

// Returns the fewest misfits that a near miss with these spacings can have, or none if there can't
// be one. Once every gap is settled, it's exact.
inline fn Trial.least_misfits(self, x: Spacing, y: Spacing, z: Spacing) -> Int? {
  // Only an opening can do without a block that a machine keeps.
  for at in @taken {
    if not @fitout.fittings.any(
      fitting => not fitting.is_block() and @site.room_of(fitting, x, y, z).has(at)
    ) {
      return none
    }
  }

  var misfits = @site.misfits
  var is_begun = @site.is_begun == true
  var has_cell = @site.loose_cell is none
  for n in 0..@fitout.fittings.size + @height {
    fitting = @fitout.fittings.get(n) else (@fitout.spur else panic("only a spur has a height"))
    room = @site.room_of(fitting, x, y, z).shifted(@side, max(n + 1 - @fitout.fittings.size, 0))
    may_be_taken = @is_crowded and fitting.is_block() and not fitting.replaces_block()
    best = @site.best_in(room, fitting, if may_be_taken { @fit.rank } else { none })
    if best.change == out_of_the_question { return none }
    misfits += best.change
    is_begun |= fitting.is_block() and best.may_be_right
    has_cell |= @site.loose_cell is some(at) and room.has(at)
  }

  if is_begun and has_cell { misfits } else { none }
}
