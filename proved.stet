// What the claims on single calls add up to over a whole game.
import ./core/machines { times_begun, times_broken, times_ended, times_numbered }
import ./core/space { vector_of }
import ./multiblock { Event, Machine, NearMiss, Point, World }

// Every edit, load and unload claims `is_told_since` of its own events. So it holds of a whole
// game's, too.
pub proof fn edits_add_up(
  start: World,
  middle: World,
  end: World,
  first: [Event],
  second: [Event],
) {
  require middle.is_told_since(start, first) and end.is_told_since(middle, second)
  claim end.is_told_since(start, first + second)
}

// Since the world was new, a number has been given at most once. However often its machine has been
// resized, that's been reported broken exactly once if it has formed and is gone, and otherwise
// never.
pub proof fn broken_exactly_once(new: World, now: World, events: [Event], id: Int) {
  require every machine: Machine { not (new.stands(machine) and machine.id == id) }
  require now.is_told_since(new, events)

  spec has_formed = times_numbered(events, id) > 0
  spec stands = any machine: Machine { now.stands(machine) and machine.id == id }
  claim times_numbered(events, id) <= 1
  claim if stands { has_formed }
  claim times_broken(events, id) == Int(has_formed and not stands)
}

// A machine still stands, at some size and under its number, unless it's been reported broken. That
// goes for those that a world was resumed with, too.
pub proof fn number_is_kept(start: World, now: World, events: [Event], was: Machine) {
  require start.stands(was) and now.is_told_since(start, events)

  spec stands = any machine: Machine { now.stands(machine) and machine.id == was.id }
  claim times_numbered(events, was.id) == 0
  claim times_broken(events, was.id) == Int(not stands)
}

// The events give each size that a machine has had: it has left that size, by a resize or by
// breaking, as often as it has come to it, unless it stands at that size now.
pub proof fn sizes_are_told(new: World, now: World, events: [Event], machine: Machine) {
  require not new.stands(machine) and now.is_told_since(new, events)
  claim times_begun(events, machine) == times_ended(events, machine) + Int(now.stands(machine))
}

// No world has two machines with one number or one block, whatever bytes it was resumed from.
pub proof fn machines_are_apart(world: World, one: Machine, other: Machine, at: Point) {
  require world.stands(one) and world.stands(other) and one != other
  claim one.id != other.id
  claim not (one.placement.owns(world.catalog, vector_of(at))
    and other.placement.owns(world.catalog, vector_of(at)))
}

// Once each listed block has a listed material, and the rest are as they were, every block is one
// that the near miss's blueprint allows there.
pub proof fn changes_complete_a_near_miss(before: World, miss: NearMiss, after: World) {
  require before.lacks_just(miss)
  require every change in miss.changes { change.any_of.has(after.material_at(change.at)) }
  require every at: Point {
    miss.changes.any(change => change.at == at) or after.material_at(at) == before.material_at(at)
  }

  claim every at: Point {
    miss.placement.accepts(before.catalog, vector_of(at), after.material_at(at))
  }
}
