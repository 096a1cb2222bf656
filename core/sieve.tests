import ../tests/samples { brick, dirt, firebrick, flat, iron, kiln }
import ./blueprint { air }
import ./grid { Planes }
import ./pattern

fn sieve_for(drawing: Blueprint) -> Sieve {
  var planes = Planes.new()
  Sieve.new(drawing, route.routes_for(drawing, pattern.patterns_of(drawing), edit planes))
}

fn around_of(blocks: [(Vector, Material)]) -> Around {
  var around = [air; 27]
  for (offset, material) in blocks { around[around_index(offset)] = material }
  around
}

fn new_fits(sieve: Sieve, around: Around, previous: Material) -> Int {
  var count = 0
  sieve.each_new_fit(around, previous, _ => count += 1)
  count
}

test "only the orientation that fits the neighbors is searched" {
  sieve = sieve_for(flat("torch", ["BI"]))
  expect new_fits(sieve, around_of([([0, 0, 0], brick)]), air) == 0
  expect new_fits(sieve, around_of([([0, 0, 0], brick), ([0, 1, 0], iron)]), air) == 1
}

test "a swap between allowed materials starts no search" {
  roof = around_of(probes.filter(at => at[1] == 0).map(at => (at, brick)))
  expect new_fits(sieve_for(kiln()), roof, dirt) > 0
  expect new_fits(sieve_for(kiln()), roof, firebrick) == 0
}

test "a budget lets through the anchors with that many wrong neighbors" {
  (budget, expected) = each((0, 0), (1, 6), (2, 12), (1000, 12))
  var count = 0
  sieve_for(flat("torch", ["BI"]))
    .each_near_fit(around_of([([0, 0, 0], brick)]), budget, _ => count += 1)
  expect count == expected
}
