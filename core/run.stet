// The quick searches think in lengths. This turns lengths back into repeats.
import ./pattern { Band, Track }

// The quick searches take on placements of up to this many blocks each way, which a view holds.
pub const max_length = 24

// A placement's repeats, five bits each. The first stretch has the highest bits, so these are
// ordered as the lists are.
pub type PackedRepeats = u64

pub const max_stretches = 12

// The repeats of one stretch.
spec fn count_in(repeats: PackedRepeats, stretch: Int) -> Int {
  if 0 <= stretch < max_stretches { (repeats >> (55 - 5 * stretch)) & 31 } else { 0 }
}

// Whether the only bits that are set are those of the first `stretch_count` stretches.
spec fn is_packing(repeats: PackedRepeats, stretch_count: Int) -> Bool {
  0 <= stretch_count <= max_stretches and repeats < 1 << 60 and every stretch in 0..max_stretches {
    stretch < stretch_count or count_in(repeats, stretch) == 0
  }
}

pub spec fn is_packed_from(repeats: PackedRepeats, counts: [Int]) -> Bool {
  is_packing(repeats, counts.size)
    and every stretch, count in counts { count_in(repeats, stretch) == count }
}

pub fn packed(stretch: Int, count: Int) -> PackedRepeats {
  require 0 <= stretch < max_stretches and 0 <= count < 32

  u64(count) << (5 * (max_stretches - 1 - stretch))
}

pub fn packed_list(counts: [Int]) -> PackedRepeats {
  claim is_packed_from(result, counts)

  var repeats: PackedRepeats = 0
  for stretch, count in counts {
    invariant is_packed_from(repeats, counts[..stretch])

    repeats |= packed(stretch, count)
  }

  repeats
}

pub fn unpacked(repeats: PackedRepeats, stretch_count: Size) -> List<Int> {
  require stretch_count <= max_stretches and repeats >> 60 == 0
  require repeats & ((u64(1) << (60 - 5 * stretch_count)) - 1) == 0
  claim result.size == stretch_count and is_packed_from(repeats, result)

  List.filled_by(
    stretch_count,
    stretch => Int((repeats >> (5 * (max_stretches - 1 - stretch))) & 31),
  )
}

// Packed repeats compare as their lists do.
pub proof fn packing_keeps_order(a: PackedRepeats, xs: [Int], b: PackedRepeats, ys: [Int]) {
  require is_packed_from(a, xs) and is_packed_from(b, ys) and xs.size == ys.size
  claim (a < b) == (xs < ys)
}

// Neighboring slices that look alike, so that only their total length shows.
pub data Run { least: Int, most: Int, by_length: List<PackedRepeats> }

// By axis.
pub type Runs = [Run; 3]

pub fn Run.allows(self, length: Int) -> Bool { @least <= length <= @most }

// Of the repeats that come to a length, returns those that the priority prefers. The others could
// never win, since they need the very same blocks.
pub fn Run.repeats_for(self, length: Int) -> PackedRepeats { @by_length[length - @least] }

// Returns the run from slice `first` up to `end`, unless it may be too long or skips some lengths.
pub fn run_of(track: Track, first: Int, end: Int) -> Run? {
  if track.bands.any(band => band.width > 1 or band.stretch >= max_stretches) { return none }

  bands = track.bands.filter(band => first <= band.first < end).sorted_by(band => band.stretch)
  fixed = end - first - bands.size
  least = fixed + bands.sum(band => band.least)
  most = fixed + bands.sum(band => band.most)
  if most > max_length { return none }
  Run {
    least,
    most,
    by_length: List.filled_by(most - least + 1, n => shared_out(bands, least + n - fixed)),
  }
}

// Gives each band in turn as few of the repeats as it can.
fn shared_out(bands: [Band], total: Int) -> PackedRepeats {
  var left = total, repeats: PackedRepeats = 0
  for index, band in bands {
    count = max(band.least, left - bands[index + 1..].sum(later => later.most))
    repeats |= packed(band.stretch, count)
    left -= count
  }

  repeats
}
