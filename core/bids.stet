// The matches that are waiting for their turn to form, best first.
import ./placement { Placement, Rank }
import ./scouts { Lead }
import ./shelf { Slot }

// Where a bid came from. All but a single may have a next best.
pub type Source = single(Slot) | shell(Slot) | scouted(Lead)

// A match that may be able to form.
pub data Bid { placement: Placement, source: Source }

// The heap only has their positions, since they're large.
pub type Bids { all: List<Bid?> = [], order: Heap<u32> = Heap() }

pub fn Bids.new() -> Bids { Bids {} }

pub fn Bids.count(self) -> Int { @order.size }

pub fn Bids.push(edit self, take bid: Bid) {
  @all.push(bid)
  @order.push(u32(@all.size - 1), (a, b) => is_better(@all[a], @all[b]))
}

pub fn Bids.best_rank(self) -> Rank? { @all[try @order.peek()]?.placement.rank() }

pub fn Bids.pop(edit self) -> Bid? {
  best = @all[try @order.pop((a, b) => is_better(@all[a], @all[b]))].take()
  if @order.is_empty() { @all.clear() }
  best
}

inline fn is_better(a: Bid?, b: Bid?) -> Bool {
  a is some(first) and b is some(second) and first.placement.outranks(second.placement)
}
