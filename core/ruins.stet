// Finds the machines that an edit has broken by where they stood, since it may break and form a
// great many.
import ./catalog { Catalog }
import ./machines { Event, Machine }
import ./placement { Placement }
import ./shelf { Shelf, Slot }

// The shelf has positions in the edit's events, of which the first `seen` have been looked at.
pub type Ruins { shelf: Shelf<Size>, slots: List<Slot> = [], seen: Size = 0 }

pub fn Ruins.new() -> Ruins { Ruins { shelf: Shelf.new() } }

// Finds the event that broke the oldest machine that a placement is another size of. Until the
// next `clear`, each machine has to keep its position in `events`.
pub fn Ruins.find_predecessor(
  edit self,
  catalog: Catalog,
  events: [Event],
  placement: Placement,
) -> Size? {
  claim if result is some(at) {
    events.get(at) is some(:broken(was, _)) and placement.is_another_size_of(catalog, was.placement)
  }

  // A blueprint without stretches has just one size.
  if placement.repeats.is_empty() { return none }

  @catch_up(events)
  var found: Size? = none, oldest = 0
  @shelf.each_meeting(placement.bounds(), slot => {
    at = @shelf.item(slot)
    if events[at] is :broken(was, _)
        and (found is none or was.id < oldest)
        and was.placement.can_resize_to(catalog, placement) {
      (found, oldest) = (at, was.id)
    }
  })

  found
}

fn Ruins.catch_up(edit self, events: [Event]) {
  for at in @seen..events.size {
    if events[at] is :broken(machine, _) { @slots.push(@shelf.add(machine.placement.bounds(), at)) }
  }

  @seen = events.size
}

// Ends an edit.
pub fn Ruins.clear(edit self) {
  if not @slots.is_empty() { @shelf.remove_all(@slots) }
  @slots.clear()
  @seen = 0
}
