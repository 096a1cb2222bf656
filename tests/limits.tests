// Blueprints just inside and just outside each limit of the quick searches. Those outside get the
// growing search, so both sides are held against the model.
import multiblock { Axis, Blueprint, Key, Material, Point, Stretch, air }
import random { Rng }
import ../core/helpers { SearchKind, search_for }
import ../fixtures/blocks { wholesale }
import ./game { Game }
import ./model { Need, Shape }

// 'A' has the same set as 'a', and '_' the same as plain air, so neither counts as another.
const legend: List<Key> = [
  Key { symbol: 'a', any_of: [1, 2] },
  Key { symbol: 'b', any_of: [2] },
  Key { symbol: 'c', any_of: [3] },
  Key { symbol: 'd', any_of: [4] },
  Key { symbol: 'o', any_of: [4, air] },
  Key { symbol: 'A', any_of: [2, 1] },
  Key { symbol: '_', any_of: [air] },
]

const in_no_legend: Material = 5

fn blueprint_of(take layers: List<List<Text>>, take stretches: List<Stretch> = []) -> Blueprint {
  Blueprint { name: "limit", layers, legend, stretches }
}

// A stretch that's built `most` times, or one fewer.
fn up_to(most: Int, at: Int, axis: Axis = :x) -> Stretch {
  Stretch { axis, at, least: u16(most - 1), most: u16(most) }
}

// A stretch for each of `count` slices. Only the first and the last two vary, and they tie.
fn many_stretches(count: Int, first_at: Int) -> List<Stretch> {
  List.filled_by(count, n => {
    Stretch { axis: :x, at: first_at + n, most: if 0 < n < count - 2 { 1 } else { 2 } }
  })
}

// What's built from here is on both sides of the borders between chunks, sectors and views.
fn random_corner(edit rng: Rng) -> Point {
  [x, y, z] =
    [0; 3].map(_ => [-24, 8, 32, 40][rng.below(4)] + rng.below(9) - 1) else panic("there are three")
  Point(x, y, z)
}

fn blocks_for(needs: [Need], edit rng: Rng) -> List<(Point, Material)> {
  needs.map(need => (need.at, need.any_of[rng.below(need.any_of.size)]))
}

// Builds a blueprint at its largest, and spoils and mends it at its two ends, which are as far
// apart as a search ever has to look.
fn play_largest(edit game: Game, largest: Shape, edit rng: Rng) {
  blocks = blocks_for(largest.needs, edit rng)
  game.set_all(blocks)
  game.expect_the_models_machines()
  expect not game.standing.is_empty()

  ends = [blocks[0], blocks[blocks.size - 1]]
  (near, far) = if rng.below(2) == 0 { (ends[0], ends[1]) } else { (ends[1], ends[0]) }
  gaps = [far] + List.filled_by(rng.below(4), _ => blocks[rng.below(blocks.size)])
  for (at, _) in gaps { game.set(at, in_no_legend) }
  game.expect_the_models_machines()
  misses = game.checked_near_misses([near.0, far.0][rng.below(2)], gaps.size)
  if misses.first() is some(miss) { game.complete(miss, edit rng) }
  game.expect_the_models_machines()

  for (at, material) in reverse gaps { game.set(at, material) }
  game.expect_the_models_machines()
}

fn check_limit(blueprint: Blueprint, search: SearchKind, seed: u32) {
  expect search_for(blueprint) == search
  var rng = random.new(seed), game = Game.new([blueprint])
  turn = game.model.shapes[rng.below(game.model.shapes.size)].turn
  var repeats = blueprint.stretches.map(stretch => Int(stretch.most))
  largest = model.shape_of(0, blueprint, turn, repeats).moved(random_corner(edit rng))
  play_largest(edit game, largest, edit rng)

  // One block too long is no match, though a part of it may be. This goes in as one batch.
  if not repeats.is_empty() { repeats[0] += 1 }
  too_long = model.shape_of(0, blueprint, turn, repeats).moved(random_corner(edit rng))
  game.set_all(wholesale(blocks_for(too_long.needs, edit rng)))
  game.expect_the_models_machines()
}

test "4 blocks each way, and 5" (seed: u32) {
  set_time_limit(120s)
  (layers, search): (List<List<Text>>, SearchKind) = each(
    (
      [["ab  ", "    ", "    ", "   c"], blank(4), blank(4), [" .  ", "    ", "a   ", "  cb"]],
      :small,
    ),
    ([["ab.c", "c  a"]], :small),
    ([["ab.ca", "c   a"]], :fitted),
    ([["ab.ca", "c b.a", "b. cb"]], :growing),
    ([["a"], ["b"], ["."], ["c"]], :small),
    ([["a"], ["b"], ["."], ["c"], ["a"]], :fitted),
    ([["a", "b", ".", "c"]], :small),
    ([["a", "b", ".", "c", " "]], :fitted),
    ([["aaaa", "aaaa"]], :small),
    ([["aaaaa", "aaaaa"]], :solid),
    ([["aaaa", "b..b", "aaaa"]], :small),
    ([["aaaaa", "b...b", "aaaaa"]], :hull),
  )
  check_limit(Blueprint { ..blueprint_of(layers), mirrors: seed % 2 == 0 }, search, seed)
}

fn blank(side: Int) -> List<Text> { List.filled(side, " ".repeat(side)) }

test "a solid of 24 blocks, and of 25" (seed: u32) {
  set_time_limit(120s)
  length = each(24, 25)
  blueprint = each(blueprint_of([["a"]], [up_to(length, 0)]), blueprint_of([["a".repeat(length)]]))
  check_limit(blueprint, if length == 24 { :solid } else { :growing }, seed)
}

test "a hull of 24 blocks, and of 25" (seed: u32) {
  set_time_limit(120s)
  length = each(24, 25)
  blueprint = each(
    blueprint_of([["bac"]], [up_to(length - 2, 1)]),
    blueprint_of([["ba"]], [up_to(length - 1, 1)]),
    blueprint_of([["a", "b"]], [up_to(length, 0)]),
    blueprint_of([["b.c"]], [up_to(length - 2, 1)]),
    blueprint_of([["a.b", "c.c"], ["b.b", "b.b"]], [up_to(length - 2, 1)]),
  )
  check_limit(blueprint, if length == 24 { :hull } else { :growing }, seed)
}

test "a hull that comes to 24 blocks with its spur, and to 25" (seed: u32) {
  set_time_limit(120s)
  length = each(24, 25)
  blueprint = each(
    blueprint_of([["aaa"], ["b.b"], ["aaa"], [" c "]], [up_to(length - 3, 3, :y)]),
    blueprint_of([["aaa"], ["b.b"], ["aaa"], [" c "]], [up_to(length - 3, 1, :y)]),
    blueprint_of([["aaaa"], ["b..b"], ["aaaa"], ["  c "]], [up_to(length - 3, 1)]),
  )
  check_limit(blueprint, if length == 24 { :hull } else { :growing }, seed)
}

test "a spur on a body of two slices, and of one" (seed: u32) {
  set_time_limit(120s)
  (layers, search): (List<List<Text>>, SearchKind) = each(
    ([["aaa"], ["bbb"], [" c "]], :hull),
    ([["aaa"], ["aaa"], [" c "]], :hull),
    ([["ab"], ["b."], ["ab"], [" c"]], :hull),
    ([["aaaaa"], ["  c  "]], :fitted),
    ([["aaaaaaaaaaa"], ["     c     "]], :growing),
  )
  check_limit(blueprint_of(layers, [up_to(3, layers.size - 1, :y)]), search, seed)
}

test "12 stretches, and 13" (seed: u32) {
  set_time_limit(120s)
  count = each(12, 13)
  (blueprint, quick) = each<(Blueprint, SearchKind)>(
    (blueprint_of([["a".repeat(count)]], many_stretches(count, 0)), :solid),
    (blueprint_of([["b{"a".repeat(count)}c"]], many_stretches(count, 1)), :hull),
  )
  check_limit(blueprint, if count == 12 { quick } else { :growing }, seed)
}

test "a stretch of one slice, and of two" (seed: u32) {
  set_time_limit(120s)
  width = each(1, 2)
  (row, quick) = each<(Str, SearchKind)>(("aaaa", :solid), ("baac", :hull))
  blueprint = blueprint_of([[row]], [Stretch { axis: :x, at: 1, width, most: 3 }])
  check_limit(blueprint, if width == 1 { quick } else { :growing }, seed)
}

test "three sets of materials, and four" (seed: u32) {
  set_time_limit(120s)
  (last, is_quick) = each(("A", true), ("_", true), ("d", false), ("o", false))
  (stretches, quick): (List<Stretch>, SearchKind) = each(([], :small), ([up_to(3, 1)], :hull))
  blueprint = blueprint_of([["abc", "c.{last}"]], stretches)
  check_limit(blueprint, if is_quick { quick } else { :fitted }, seed)
}

test "three sets of materials beside the fittings', and four" (seed: u32) {
  set_time_limit(120s)
  (last, search) = each<(Str, SearchKind)>(("A", :fitted), ("d", :growing), ("o", :growing))
  blueprint = blueprint_of([["aada", "b..{last}", "ccoc"]], [up_to(2, 1), up_to(2, 1, :z)])
  check_limit(blueprint, search, seed)
}

test "four fittings, and five" (seed: u32) {
  set_time_limit(120s)
  (fifth, search) = each<(Str, SearchKind)>(("a", :fitted), ("c", :growing))
  blueprint = blueprint_of([["aabcaa", "a....a", "aad.{fifth}a"]], [up_to(3, 1)])
  check_limit(blueprint, search, seed)
}

test "a fitting that's built once or left out, and one that's repeated" (seed: u32) {
  set_time_limit(120s)
  most = each(1, 2)
  blueprint = blueprint_of([["aacaa", "a...a", "aaaaa"]], [up_to(most, 2), up_to(2, 1)])
  check_limit(blueprint, if most == 1 { :fitted } else { :growing }, seed)
}

test "a hull with a fitting of 24 blocks, and of 25" (seed: u32) {
  set_time_limit(120s)
  length = each(24, 25)
  blueprint = blueprint_of([["aacaa", "a...a", "aa.aa"]], [up_to(length - 5, 1), up_to(2, 3)])
  check_limit(blueprint, if length == 24 { :fitted } else { :growing }, seed)
}
