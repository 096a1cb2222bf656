// The quick searches think in lengths. This turns lengths back into repeats.
import ./pattern { Section, Track }

// The quick searches take on placements of up to this many blocks each way, which a view holds.
pub const max_length = 24

// A placement's repeats, five bits each. The first stretch has the highest bits, so these are
// ordered as the lists are.
pub type PackedRepeats = u64

pub const max_stretches = 12

pub fn packed(stretch: Int, count: Int) -> PackedRepeats {
  u64(count) << (5 * (max_stretches - 1 - stretch))
}

pub fn packed_list(counts: [Int]) -> PackedRepeats {
  var repeats: PackedRepeats = 0
  for stretch, count in counts { repeats |= packed(stretch, count) }
  repeats
}

pub fn unpacked(repeats: PackedRepeats, stretch_count: Size) -> List<Int> {
  List.filled_by(
    stretch_count,
    stretch => Int((repeats >> (5 * (max_stretches - 1 - stretch))) & 31),
  )
}

// Neighboring slices that look alike, so that only their total length shows.
pub data Run { least: Int, most: Int, by_length: List<PackedRepeats> }

// By axis.
pub type Runs = [Run; 3]

pub fn Run.allows(self, length: Int) -> Bool { @least <= length <= @most }

// Of the repeats that come to a length, returns those that the priority prefers. The others could
// never win, since they need the very same blocks.
pub fn Run.repeats_for(self, length: Int) -> PackedRepeats { @by_length[length - @least] }

// Returns the run from slice `first` up to `end`, unless it may be too long or skips some lengths.
pub fn run_of(track: Track, first: Int, end: Int) -> Run? {
  if track.sections.any(section => section.width > 1 or section.stretch >= max_stretches) {
    return none
  }

  sections = track.sections
    .filter(section => first <= section.first < end)
    .sorted_by(section => section.stretch)
  fixed = end - first - sections.size
  least = fixed + sections.sum(section => section.least)
  most = fixed + sections.sum(section => section.most)
  if most > max_length { return none }
  Run {
    least,
    most,
    by_length: List.filled_by(most - least + 1, n => shared_out(sections, least + n - fixed)),
  }
}

// Gives each section in turn as few of the repeats as it can.
fn shared_out(sections: [Section], total: Int) -> PackedRepeats {
  var left = total, repeats: PackedRepeats = 0
  for index, section in sections {
    count = max(section.least, left - sections[index + 1..].sum(later => later.most))
    repeats |= packed(section.stretch, count)
    left -= count
  }

  repeats
}
