import ../tests/samples { flat }
import ./blueprint { air }

// Pairs of bricks along x, which chain: each competes with the ones that start next to it.
type Pairs { catalog: Catalog, roster: Roster, events: List<Event> = [] }

fn pairs_at(starts: [Int]) -> Pairs {
  var pairs = Pairs { catalog: Catalog.new(), roster: Roster.new() }
  _ = pairs.catalog.register(flat("pair", ["BB"]))
  for x in starts { pairs.add(x) }
  pairs
}

fn Pairs.add(edit self, x: Int) {
  @roster.add(
    placement.place(@catalog, catalog.BlueprintId.at(@catalog.entries, 0), 0, [x, 0, 0], [])
  )
}

fn Pairs.dig(edit self, x: Int) { @roster.drop_spoiled(@catalog, [x, 0, 0], air, edit @events) }

fn Pairs.settle(edit self) -> List<Text> {
  @roster.settle(@catalog, catalog.empty_grid(@catalog), edit @events)
  @events.take().map(event => match event {
    :formed(machine) => "{machine.id} formed at {machine.placement.low.x}"
    :resized(_, _) => panic("a pair has just one size")
    :broken(machine, cause) => "{machine.id} {cause.name}"
  })
}

test "a match loses only to a machine, and not to a match that has lost" {
  var pairs = pairs_at([8, 7, 6])
  expect pairs.settle() == ["1 formed at 6", "2 formed at 8"]
  expect pairs.settle() == []
  expect pairs.roster.machines.owner_of(pairs.catalog, [9, 0, 0])?.id == 2
  expect pairs.roster.machines.owner_of(pairs.catalog, [10, 0, 0]) is none
}

test "displacing a machine frees the match that it kept out, all along a chain" {
  var pairs = pairs_at([6, 7, 8, 9])
  _ = pairs.settle()
  pairs.add(5)
  expect pairs.settle()
    == ["1 displaced", "2 displaced", "3 formed at 5", "4 formed at 7", "5 formed at 9"]
  expect pairs.roster.machines.oldest_first().map(machine => machine.id) == [3, 4, 5]
}

test "a damaged machine is reported once, and hands its blocks on" {
  var pairs = pairs_at([6, 7])
  _ = pairs.settle()
  pairs.dig(6)
  expect pairs.settle() == ["1 damaged", "2 formed at 7"]
  pairs.dig(7)
  pairs.dig(8)
  expect pairs.settle() == ["2 damaged"]
  expect pairs.roster.kept.is_empty() and pairs.roster.machines.oldest_first() == []
}

test "a match that's gone before it's settled is never reported, even if its slot is reused" {
  var pairs = pairs_at([0, 20])
  pairs.dig(0)
  pairs.dig(20)
  pairs.add(10)
  expect pairs.settle() == ["1 formed at 10"]
}
