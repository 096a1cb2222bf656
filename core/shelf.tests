type Near = Int where -20 <= it <= 20

test "a shelf finds each item that's there once" (corners: List<([Near; 3], [Near; 3])>) {
  var shelf = Shelf<Int>.new(), model = Map<Slot, Bounds>()
  for index, (a, b) in corners {
    // Some boxes are too wide for one view.
    far = [b[0] * (1 + index % 2 * 4), b[1], b[2]]
    box = Bounds {
      low: space.by_axis(axis => min(a[axis], far[axis])),
      high: space.by_axis(axis => max(a[axis], far[axis])),
    }

    var meeting = List<Slot>(), having = List<Slot>()
    shelf.each_meeting(box, slot => meeting.push(slot))
    shelf.each_at(far, slot => having.push(slot))
    slots = model.keys().sorted()
    expect meeting.sorted() == slots.filter(slot => model.get(slot)?.meets(box) == true)
    expect having.sorted() == slots.filter(slot => model.get(slot)?.has(far) == true)

    var listed = List<Slot>()
    shelf.list_meeting(box, edit listed)
    expect listed.sorted() == meeting.sorted()

    model[shelf.add(box, index)] = box
    if index % 3 == 2 {
      expect shelf.remove(slots[0]) < index
      _ = model.swap_remove(slots[0])
    } else if index % 6 == 4 {
      spoiled = meeting.filter(slot => slot != slots[0])
      shelf.remove_all(spoiled)
      model.retain((slot, _) => not spoiled.has(slot))
    }
  }

  var other = copy shelf
  for slot, _ in model { _ = shelf.remove(slot) }
  other.remove_all(model.keys())
  expect shelf.is_empty() and other.is_empty()
}
