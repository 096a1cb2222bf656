// What the claims on single calls add up to over a whole game.
import ./core/machines { times_broken, times_numbered }
import ./core/space { vector_of }
import ./multiblock { Event, Machine, NearMiss, Point, World }

// Every edit, load and unload claims `is_told_since` of its own events. So it holds of a whole
// game's, too.
pub proof fn edits_add_up(
  start: World,
  middle: World,
  end: World,
  first: [Event],
  second: [Event],
) {
  require middle.is_told_since(start, first) and end.is_told_since(middle, second)
  claim end.is_told_since(start, first + second)
}

// Since the world was new, a machine has formed at most once. It's been reported broken exactly
// once if it has formed and is gone, and otherwise never.
pub proof fn broken_exactly_once(new: World, now: World, events: [Event], machine: Machine) {
  require not new.stands(machine) and now.is_told_since(new, events)

  spec has_formed = events.has(:formed(machine))
  claim events.count_of(:formed(machine)) <= times_numbered(events, machine.id) <= 1
  claim if now.stands(machine) { has_formed }
  claim times_broken(events, machine) == Int(has_formed and not now.stands(machine))
}

// No world has two machines with one number or one block, whatever bytes it was resumed from.
pub proof fn machines_are_apart(world: World, one: Machine, other: Machine, at: Point) {
  require world.stands(one) and world.stands(other) and one != other
  claim one.id != other.id
  claim not (one.placement.owns(world.catalog, vector_of(at))
    and other.placement.owns(world.catalog, vector_of(at)))
}

// Once each listed block has a listed material, and the rest are as they were, every block is one
// that the near miss's blueprint allows there.
pub proof fn changes_complete_a_near_miss(before: World, miss: NearMiss, after: World) {
  require before.lacks_just(miss)
  require every change in miss.changes { change.any_of.has(after.material_at(change.at)) }
  require every at: Point {
    miss.changes.any(change => change.at == at) or after.material_at(at) == before.material_at(at)
  }

  claim every at: Point {
    miss.placement.accepts(before.catalog, vector_of(at), after.material_at(at))
  }
}
