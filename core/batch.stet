// The chunks that many changes would leave, before any of them is made.
import ./atlas { Atlas, address_of, chunk_of, unlisted }
import ./blueprint { Material, air }
import ./cells { Cells, cell_index }
import ./grid { Grid }
import ./space { Point, Vector, vector_of }
import ./views

pub data Block { at: Point, material: Material }

// The atlas numbers the chunks from 1.
pub type Batch { atlas: Atlas, chunks: List<(Vector, Cells)> }

pub fn Batch.new(grid: Grid, blocks: [Block]) -> Batch {
  var batch = Batch { atlas: Atlas.new(), chunks: [] }
  var next = 0, view = views.empty_view, center = [0; 3]
  while next < blocks.size {
    position = chunk_of(vector_of(blocks[next].at))
    var number = if atlas.is_in_view(position, center) {
      batch.atlas.look_up(view, address_of(position))
    } else {
      unlisted
    }

    if number == unlisted {
      number = batch.number_for(grid, position)
      (view, center) = (batch.atlas.view(position), position)
    }

    // Blocks usually come in order, so several in a row are in one chunk.
    first = blocks[next].at
    next = batch.chunks[number - 1].1.set_while(next, index => {
      block = try blocks.get(index)
      if ((block.at.x ^ first.x) | (block.at.y ^ first.y) | (block.at.z ^ first.z)) >> 3 != 0 {
        return none
      }

      (cell_index(vector_of(block.at)), block.material)
    })
  }

  batch
}

fn Batch.number_for(edit self, grid: Grid, position: Vector) -> u32 {
  number = @atlas.get(position)
  if number != unlisted { return number }
  @chunks.push((position, grid.cells_at(position)))
  @atlas.add(position, u32(@chunks.size))
  u32(@chunks.size)
}

pub fn Batch.chunk_count(self) -> Size { @chunks.size }

// Returns none for a chunk that no change is in.
pub fn Batch.cells_at(self, position: Vector) -> Cells? {
  number = @atlas.get(position)
  if number == unlisted { none } else { @chunks[number - 1].1 }
}

// Visits the changes that count, in order. Those are the last to each position. `blocks` has to be
// what the batch was made from.
pub inline fn Batch.each_last_change(self, blocks: [Block], visit: fn(Block)) {
  var is_last = List.filled(blocks.size, false), seen = List.filled(@chunks.size, [u64(0); 8])
  var position = [Int.max_value(); 3], number: u32 = unlisted
  for index, block in reverse blocks {
    at = vector_of(block.at)

    // Several in a row are usually in one chunk.
    if chunk_of(at) != position {
      (position, number) = (chunk_of(at), @atlas.get(chunk_of(at)))
    }

    cell = cell_index(at)
    edit bits = seen[number - 1][cell >> 6]
    is_last[index] = (bits >> (cell & 63)) & 1 == 0
    bits |= u64(1) << (cell & 63)
  }

  for index, block in blocks {
    if is_last[index] { visit(block) }
  }
}

// Makes the changes a whole chunk at a time.
pub fn Batch.commit(take self, edit grid: Grid) {
  for (position, cells) in take @chunks { grid.replace_chunk(position, cells) }
}

// Makes the changes that way, except for those to a material that has to wait.
pub fn Batch.commit_unless(self, edit grid: Grid, has_to_wait: fn(Material) -> Bool) {
  for (position, outcome) in @chunks {
    var cells = copy grid.cells_at(position)
    for index in 0..512 {
      material = outcome.get(index)
      if material != cells.get(index) and not has_to_wait(material) { cells.set(index, material) }
    }

    grid.replace_chunk(position, cells)
  }
}
