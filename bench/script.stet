// Writes out a busy game ahead of time: a saved world, and then what its players do to it.
import multiblock { Block, Material, Point, air }
import random { Rng }
import ../fixtures/blocks { filled, filled_where }
import ./blueprints { cell, dirt, paving, stone, tiers, trim_of, wall_of }

// The ground is a square. Players build on it in rows, from north to south.
pub data Scale { side: Int, depth: Int, saved_machines: Int, edits: Int }

pub data Edit { at: Point, material: Material, is_on_machine: Bool }

// There's a blast after every `edits_per_blast` edits.
pub data Script { saved: List<Block>, edits: List<Edit>, blasts: List<List<Block>> }

pub const edits_per_blast = 1000
const players = 8
const row_depth = 12

type Kind = kiln | gate | tank | press | pad | battery

// A machine as it's drawn, and then its place in the world. `axes` and `is_flipped` turn it.
data Design {
  kind: Kind,
  tier: Int,
  size: [Int; 3],
  chimney: [Int; 3],
  axes: [Int; 3],
  is_flipped: [Bool; 3],
  low: [Int; 3] = [0; 3],
}

fn Design.material_at(self, at: [Int; 3]) -> Material {
  (wall, trim) = (wall_of(@tier), trim_of(@tier))
  faces = [0, 1, 2].count(axis => at[axis] == 0 or at[axis] == @size[axis] - 1)
  match @kind {
    :kiln if at[1] >= @size[1] => if [at[0], at[2]] == [@chimney[0], @chimney[2]] {
      wall
    } else {
      air
    }
    :kiln => if faces > 0 { wall } else { air }
    :gate => [air, air, wall, trim][faces]
    :tank => [air, wall, trim, trim][faces]
    :press => match ["WWTWWW", "W.TW. ", "TTTW  "][at[1]][at[2] * 3 + at[0]] {
      'W' => wall
      'T' => trim
      else => air
    }
    :pad => paving
    :battery => cell
  }
}

fn Design.drawn_size(self) -> [Int; 3] {
  [@size[0], @size[1] + (if @kind == :kiln { @chimney[1] } else { 0 }), @size[2]]
}

fn Design.world_size(self) -> [Int; 3] {
  var size = [0; 3]
  for axis, length in @drawn_size() { size[@axes[axis]] = length }
  size
}

// Lists the blocks from the bottom layer up.
fn Design.blocks(self) -> List<Block> {
  (size, drawn_size) = (@world_size(), @drawn_size())
  var blocks = List<Block>()
  for y in 0..size[1] {
    for z in 0..size[2] {
      for x in 0..size[0] {
        var drawn = [0; 3]
        for axis in 0..3 {
          offset = [x, y, z][@axes[axis]]
          drawn[axis] = if @is_flipped[axis] { drawn_size[axis] - 1 - offset } else { offset }
        }

        at = Point(@low[0] + x, @low[1] + y, @low[2] + z)
        material = @material_at(drawn)
        if material != air { blocks.push(Block { at, material }) }
      }
    }
  }

  blocks
}

type Town { rng: Rng, scale: Scale, built: List<Design> = [], next_x: Int = 0, next_z: Int = 0 }

fn Town.random_design(edit self) -> Design {
  kind: Kind =
    [Kind.kiln, :kiln, :kiln, :tank, :tank, :gate, :gate, :press, :pad, :battery][@rng.below(10)]
  var size = [0; 3], axes = [0, 1, 2]
  for edit length in size {
    length = if kind == :battery { @rng.between(2, 6) } else { @rng.between(3, 9) }
  }

  if kind == :gate { size = [max(size[0], 4), max(size[1], 5), 1] }
  if kind == :press { size = [3, 3, 2] }
  if kind == :pad { size[1] = 1 }

  // The blueprint allows up to four blocks of roof between the chimney and each wall.
  var chimney = [0, @rng.between(1, 3), 0], is_flipped = [false; 3]
  if kind == :kiln {
    for axis in [0, 2] {
      chimney[axis] = @rng.between(max(1, size[axis] - 6), min(5, size[axis] - 2))
    }
  }

  if @rng.below(2) == 0 {
    @rng.shuffle(edit axes)
    for edit flip in is_flipped { flip = @rng.below(2) == 0 }
  }

  // Neighbors often share a tier.
  last = @built.last()
  tier = if last is some(other) and @rng.below(3) == 0 { other.tier } else { @rng.below(tiers) }
  Design { kind, tier, size, chimney, axes, is_flipped }
}

// Finds the next free plot, which half the time is wall to wall with the last one.
fn Town.plot(edit self, width: Int) -> [Int; 3] {
  if @rng.below(2) == 0 { @next_x += @rng.between(1, 4) }
  if @next_x + width > @scale.side { (@next_x, @next_z) = (0, @next_z + row_depth + 1) }
  @next_x += width
  [@next_x - width, @scale.depth, @next_z]
}

fn Town.found_machine(edit self) -> List<Block> {
  var design = @random_design()
  design.low = @plot(design.world_size()[0])
  @built.push(design)
  design.blocks()
}

fn Town.in_some_order(edit self, take blocks: List<Block>, is_on_machine: Bool) -> List<Edit> {
  if @rng.below(2) == 0 { @rng.shuffle(edit blocks) }
  blocks.map(block => Edit { at: block.at, material: block.material, is_on_machine })
}

fn dug(at: Point) -> Edit { Edit { at, material: air, is_on_machine: false } }

fn Town.dig_tunnel(edit self) -> List<Edit> {
  (along, across) = (@rng.below(@scale.side - 30), @rng.below(@scale.side))
  (y, runs_east) = (@rng.below(@scale.depth - 3), @rng.below(2) == 0)
  List.filled_by(2 * @rng.between(20, 80), step => {
    far = along + step / 2
    dug(if runs_east { Point(far, y + step % 2, across) } else { Point(across, y + step % 2, far) })
  })
}

fn Town.put_up_wall(edit self) -> List<Edit> {
  (length, height) = (@rng.between(6, row_depth), @rng.between(3, 8))
  size = if @rng.below(2) == 0 { [length, height, 1] } else { [1, height, length] }
  material = [stone, dirt, wall_of(@rng.below(tiers))][@rng.below(3)]
  [x, y, z] = @plot(size[0])
  @in_some_order(filled(size, material, Point(x, y, z)), false)
}

// Floors are laid on the ground's north side, which leaves the rows to the machines.
fn Town.lay_floor(edit self) -> List<Edit> {
  size = [@rng.between(4, 24), 1, @rng.between(4, 24)]
  low = Point(@rng.below(@scale.side), @scale.depth - 1, -24 - @rng.below(@scale.side / 2))
  @in_some_order(filled(size, paving, low), false)
}

// Makes a machine one block taller: takes out what's in the way, and then builds what's missing.
fn Town.enlarge(edit self) -> List<Edit> {
  edit design = @built[@rng.below(@built.size)]
  before = design.blocks()
  axis = design.axes.find(1) else panic("one axis is upright")
  is_fixed = design.kind == :press or design.size[axis] == 1
  most = if design.kind == :battery { 6 } else { 9 }
  if is_fixed or design.size[axis] == most { return [] }

  design.size[axis] += 1
  if design.kind == :kiln and axis != 1 {
    design.chimney[axis] = max(design.chimney[axis], design.size[axis] - 6)
  }

  after = design.blocks()
  (had, needs) = (Set.of(before), Set.of(after))
  before.filter(block => not needs.has(block)).map(block => dug(block.at))
    + @in_some_order(after.filter(block => not had.has(block)), true)
}

fn Town.break_and_mend(edit self) -> List<Edit> {
  blocks = @built[@rng.below(@built.size)].blocks()
  taken = @rng.sample(blocks, min(blocks.size, @rng.between(1, 8)))
  taken.map(block => dug(block.at)) + @in_some_order(taken, true)
}

fn Town.next_job(edit self) -> List<Edit> {
  match @rng.below(20) {
    0..=1 => @dig_tunnel()
    2..=3 => @put_up_wall()
    4 => @lay_floor()
    5..=10 => @in_some_order(@found_machine(), true)
    11..=13 => @enlarge()
    else => @break_and_mend()
  }
}

// Clears a ball of about 100 blocks.
fn blast_at(center: Point) -> List<Block> {
  low = Point(center.x - 3, center.y - 3, center.z - 3)
  filled_where([7; 3], air, at => at.sum(n => (n - 3) * (n - 3)) <= 8, low)
}

// The stone lies under two layers of dirt, except in the west, where it's bare.
fn ground_of(scale: Scale) -> List<Block> {
  var blocks = List<Block>()
  blocks.reserve(scale.side * scale.side * scale.depth + scale.saved_machines * 400)
  for x in 0..scale.side {
    for z in 0..scale.side {
      for y in 0..scale.depth {
        is_dirt = y >= scale.depth - 2 and x >= scale.side / 4
        blocks.push(Block { at: Point(x, y, z), material: if is_dirt { dirt } else { stone } })
      }
    }
  }

  blocks
}

pub fn write(scale: Scale, seed: Int) -> Script {
  var town = Town { rng: random.new(seed), scale }
  var script = Script { saved: ground_of(scale), edits: [], blasts: [] }
  for _ in 0..scale.saved_machines { script.saved.append(town.found_machine()) }

  // The players take turns at random. Each has the rest of a job, last edit first.
  var jobs = List.filled(players, List<Edit>())
  while script.edits.size < scale.edits {
    player = town.rng.below(players)
    next = jobs[player].pop() else {
      jobs[player] = town.next_job().reversed()
      continue
    }

    script.edits.push(next)
    if script.edits.size % edits_per_blast == 0 { script.blasts.push(blast_at(next.at)) }
  }

  script
}
