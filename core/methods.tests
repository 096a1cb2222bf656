import ../fixtures/house { house }
import ../fixtures/hulls { door_kiln, full_size_room }
import ../fixtures/worlds { catalog_of }
import ../tests/samples { flat, flue_kiln, kiln, rail }
import ./blueprint { Stretch }
import ./space { Axis }

// Names the searches for a blueprint's edits, and then for its hints.
fn methods_of(drawing: Blueprint) -> (Text, Text) {
  entry = copy catalog_of([drawing]).entries[0]
  for_edits = match entry.for_edits {
    :small(_, _) => "small"
    :solid(_, _) => "solid"
    :hulls(_, _) => "hulls"
    :narrowing(_, _) => "narrowing"
    :growing(_, none) => "growing"
    :growing(_, some(_)) => "sounding, growing"
  }

  for_hints = match entry.for_hints {
    :small(_, _) => "small"
    :solid(_, _) => "solid"
    :hulls(_, _, none) => "hulls"
    :hulls(_, _, some(_)) => "narrowing, hulls"
    :fitted(_, none) => "fitted"
    :fitted(_, some(_)) => "narrowing, fitted"
    :growing(_) => "growing"
  }

  (for_edits, for_hints)
}

fn holding_anything(take drawing: Blueprint) -> Blueprint {
  drawing.layers = drawing.layers.map(rows => rows.map(row => row.replace(".", " ")))
  drawing
}

fn box_with_odd_corners() -> Blueprint {
  Blueprint {
    ..flat("box", []),
    layers: [["IBI", "BBB", "BBB"], ["BBB", "B.B", "BBB"], ["BBB", "BBB", "BBB"]],
    stretches: Axis.all.map(axis => Stretch { axis, at: 1, most: 5 }),
  }
}

test methods_of {
  flat("anvil", ["BI"])                    => ("small", "small")
  rail()                                   => ("solid", "solid")
  kiln()                                   => ("hulls", "hulls")
  holding_anything(flue_kiln())            => ("narrowing", "narrowing, hulls")
  box_with_odd_corners()                   => ("hulls", "fitted")
  holding_anything(box_with_odd_corners()) => ("narrowing", "narrowing, fitted")
  door_kiln()                              => ("sounding, growing", "fitted")
  house()                                  => ("narrowing", "narrowing, fitted")
  full_size_room([10, 10, 10], [([4, 1, 0], 'D')]) => ("narrowing", "narrowing, fitted")
  rail(30)                                 => ("growing", "growing")
}
