// Plays a busy game several times over, and prints where the time went and a digest of the answers.
//
// Its arguments are the number of rounds and the seed. Two versions of the package agree if their
// digests do.
import multiblock { Event, NearMiss, Placement, Point, World }
import ../fixtures/worlds { world_of }
import ./blueprints { all_blueprints }
import ./script { Scale, Script, edits_per_blast }

type Digest { value: u64 = 0, events: Int = 0, misses: Int = 0 }

fn Digest.add(edit self, n: Int) {
  @value = (@value.rotate_left(23) ^ u64.wrap(n)) *% 0x9e37_79b9_7f4a_7c15
}

fn Digest.add_point(edit self, at: Point) { @add(at.x + (at.y << 10) + (at.z << 20)) }

fn Digest.add_placement(edit self, placement: Placement) {
  turn = placement.orientation
  @add(Int(placement.blueprint) + (Int(turn.x) << 8) + (Int(turn.y) << 12) + (Int(turn.z) << 16))
  @add_point(placement.low)
  @add_point(placement.high)
  @add(placement.block_count)
  for count in placement.repeats { @add(count) }
}

fn Digest.add_events(edit self, events: [Event]) {
  @events += events.size
  for event in events {
    match event {
      :formed(machine) => @add_placement(machine.placement)
      :resized(_, machine) => {
        @add(machine.id)
        @add_placement(machine.placement)
      }
      :broken(machine, cause) => @add(machine.id * 2 + Int(cause == :damaged))
    }
  }
}

fn Digest.add_misses(edit self, misses: [NearMiss]) {
  @misses += misses.size
  for miss in misses {
    @add_placement(miss.placement)
    for change in miss.changes {
      @add_point(change.at)
      @add(Int(change.found) + (Int(change.any_of[0]) << 16) + (Int(change.symbol) << 32))
    }
  }
}

fn play(edit world: World, game: Script, edit digest: Digest) {
  var placed = 0
  for index, next in game.edits {
    digest.add(world.machine_at(next.at)?.id else 0)
    digest.add_events(world.set(next.at, next.material))
    if next.is_on_machine {
      placed += 1
      digest.add_misses(world.near_misses(next.at, 2))
      if placed % 50 == 0 { digest.add_misses(world.near_misses(next.at, 8)) }
    }

    if (index + 1) % edits_per_blast == 0 {
      digest.add_events(world.set_all(game.blasts[index / edits_per_blast]))
    }
  }
}

// Returns what a call does, and keeps its time if that's the best so far.
fn keeping_best_time<T>(edit best: Duration, call: fn() -> T) -> T {
  start = Clock.monotonic()
  answer = call()
  best = min(best, Clock.monotonic() - start)
  answer
}

fn main() {
  args = Env.args().map(arg => arg.to_int() else panic("the arguments are numbers"))
  (rounds, seed) = (args.get(0) else 20, args.get(1) else 1)
  game = script.write(Scale { side: 392, depth: 13, saved_machines: 400, edits: 200_000 }, seed)

  var registering = 24h, loading = 24h, playing = 24h
  for round in 0..rounds {
    var world = keeping_best_time(edit registering, () => world_of(all_blueprints()))
    var digest = Digest {}
    digest.add_events(keeping_best_time(edit loading, () => world.set_all(game.saved)))
    loaded = world.machines().size
    keeping_best_time(edit playing, () => play(edit world, game, edit digest))
    if round > 0 { continue }
    Console.print("{game.saved.size} blocks and {loaded} machines were loaded")
    Console.print("{game.edits.count(next => next.is_on_machine)} blocks were placed on machines")
    Console.print(
      "{digest.events} events, {digest.misses} near misses, digest {digest.value.hex(16)}"
    )
  }

  Log.line("best round: registering {registering}, loading {loading}, playing {playing}")
}
