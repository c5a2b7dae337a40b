// An index of the shelves. A rack is all the shelves whose buffers have one capacity, and a shelf
// is vacant if it has room for another pipe.
//
// The read that finishes a pipe mustn't allocate, so a shelf that has just become vacant waits
// among the recent ones until the next search.

type Rack {
  newest: u32,
  kept: u32? = none,  // The large shelf that may keep its memory while it's unused.
  vacant: Heap<u32> = Heap(),
}

pub type Racks {
  pub readonly capacities: List<Int> = [],  // By shelf.
  by_capacity: Map<Int, Rack> = Map(),
  recent: List<u32> = [],
  recent_count: Size = 0,
  listings: ProofOnly<List<Listing>> = proof_only([]),  // By shelf.
}
  claim @capacities.size == @recent.size == @listings.size
  claim @recent_count == @listings.count(listing => listing is :recent)
  claim every shelf in @recent[..@recent_count] { shelf < @listings.size }
  claim every capacity, rack in @by_capacity {
    @capacities.get(rack.newest) == capacity
      and every shelf in rack.vacant.items() { @capacities.get(shelf) == capacity }
  }
  claim every shelf, listing in @listings {
    times_in(@recent[..@recent_count], shelf) == Int(listing is :recent)
      and @by_capacity.get(@capacities[shelf]) is some(rack)
      and times_in(rack.vacant.items(), shelf) == Int(listing is :in_heap)
  }

type Listing = unlisted | recent | in_heap

spec fn times_in(shelves: [u32], shelf: Int) -> Int { shelves.count(other => other == shelf) }

pub spec fn Racks.is_vacant(self, shelf: Int) -> Bool {
  @listings.get(shelf) is some(:recent | :in_heap)
}

pub fn Racks.new() -> Racks {
  claim result.capacities.is_empty()

  Racks {}
}

pub fn Racks.count(self) -> Size { @by_capacity.size }

pub fn Racks.has(self, capacity: Int) -> Bool { @by_capacity.has(capacity) }

pub fn Racks.newest(self, capacity: Int) -> u32? {
  claim if result is some(shelf) { @capacities.get(shelf) == capacity }

  @by_capacity.get(capacity)?.newest
}

// Makes this the shelf that a rack keeps, and returns the one that it kept before.
pub fn Racks.replace_kept(edit self, capacity: Int, shelf: u32) -> u32? {
  proved require @capacities.has(capacity)

  replace(edit @by_capacity[capacity].kept, shelf)
}

// Adds the next shelf, and doesn't list it as vacant.
pub fn Racks.add_shelf(edit self, capacity: Int) {
  proved require @capacities.size < 1 << 32

  claim @capacities == old @capacities + [capacity]
  claim every shelf in 0..@capacities.size { @is_vacant(shelf) == (old self).is_vacant(shelf) }

  newest = u32(@capacities.size)
  @by_capacity.get_or_insert(capacity, Rack { newest }).newest = newest
  @capacities.push(capacity)
  @recent.push(0)
  @listings = proof_only(@listings + [:unlisted])
}

pub fn Racks.note_vacant(edit self, shelf: u32) {
  proved require shelf < @capacities.size and not @is_vacant(shelf)

  claim every other in 0..@capacities.size {
    @is_vacant(other) == (other == shelf or (old self).is_vacant(other))
  }

  @recent[@recent_count] = shelf
  @recent_count += 1
  @listings = proof_only(@listings.with_item_at(shelf, :recent))
}

// Takes the oldest vacant shelf with this capacity off the list.
pub fn Racks.take_oldest_vacant(edit self, capacity: Int) -> u32? {
  claim match result {
    some(shelf) => (old self).is_vacant(shelf) and @capacities[shelf] == capacity
    none => every shelf, other in @capacities { other != capacity or not @is_vacant(shelf) }
  }

  claim every other in 0..@capacities.size {
    @is_vacant(other) == (result != other and (old self).is_vacant(other))
  }

  while @recent_count > 0 {
    invariant every shelf in 0..@capacities.size {
      @is_vacant(shelf) == (old self).is_vacant(shelf)
    }

    decreases @recent_count

    @sort_last()
  }

  edit rack = @by_capacity.get(capacity) else return none
  shelf = try rack.vacant.pop(is_older)
  @listings = proof_only(@listings.with_item_at(shelf, :unlisted))
  shelf
}

fn Racks.sort_last(edit self) {
  proved require @recent_count > 0

  claim @recent_count == old @recent_count - 1
  claim every shelf in 0..@capacities.size { @is_vacant(shelf) == (old self).is_vacant(shelf) }

  @recent_count -= 1
  shelf = @recent[@recent_count]
  @by_capacity[@capacities[shelf]].vacant.push(shelf, is_older)
  @listings = proof_only(@listings.with_item_at(shelf, :in_heap))
}

fn is_older(shelf: u32, other: u32) -> Bool { shelf < other }
