// The shelves that have room for another pipe. Of those with the right capacity, the oldest is used
// first. It's the smallest, so the large ones empty out and free their memory when pipes are few.
//
// The read that finishes a pipe mustn't allocate, so its shelf waits among the recent ones until
// the next search.

pub type Vacancies {
  pub readonly capacities: List<Int> = [],  // By shelf.
  by_capacity: Map<Int, Heap<u32>> = Map(),
  recent: List<u32> = [],
  recent_count: Size = 0,
  listings: ProofOnly<List<Listing>> = proof_only([]),  // By shelf.
}
  claim @capacities.size == @recent.size == @listings.size
  claim @recent_count == @listings.count(listing => listing is :recent)
  claim every shelf in @recent[..@recent_count] { shelf < @listings.size }
  claim every capacity, heap in @by_capacity {
    every shelf in heap.items() { @capacities.get(shelf) == capacity }
  }
  claim every shelf, listing in @listings {
    times_in(@recent[..@recent_count], shelf) == Int(listing is :recent)
      and @by_capacity.get(@capacities[shelf]) is some(heap)
      and times_in(heap.items(), shelf) == Int(listing is :in_heap)
  }

type Listing = unlisted | recent | in_heap

spec fn times_in(shelves: [u32], shelf: Int) -> Int { shelves.count(other => other == shelf) }

pub spec fn Vacancies.has(self, shelf: Int) -> Bool {
  @listings.get(shelf) is some(:recent | :in_heap)
}

pub fn Vacancies.new() -> Vacancies {
  claim result.capacities.is_empty()

  Vacancies {}
}

// Makes ready for the next shelf, and doesn't list it.
pub fn Vacancies.add_shelf(edit self, capacity: Int) {
  claim @capacities == old @capacities + [capacity]
  claim every shelf in 0..@capacities.size { @has(shelf) == (old self).has(shelf) }

  if not @by_capacity.has(capacity) { @by_capacity[capacity] = Heap() }
  @capacities.push(capacity)
  @recent.push(0)
  @listings = proof_only(@listings + [:unlisted])
}

pub fn Vacancies.put(edit self, shelf: u32) {
  proved require shelf < @capacities.size and not @has(shelf)

  claim every other in 0..@capacities.size {
    @has(other) == (other == shelf or (old self).has(other))
  }

  @recent[@recent_count] = shelf
  @recent_count += 1
  @listings = proof_only(@listings.with_item_at(shelf, :recent))
}

// Takes the oldest shelf with this capacity off the list.
pub fn Vacancies.take_oldest(edit self, capacity: Int) -> u32? {
  claim match result {
    some(shelf) => (old self).has(shelf) and @capacities[shelf] == capacity
    none => every shelf, other in @capacities { other != capacity or not @has(shelf) }
  }

  claim every other in 0..@capacities.size {
    @has(other) == (result != other and (old self).has(other))
  }

  while @recent_count > 0 {
    invariant every shelf in 0..@capacities.size { @has(shelf) == (old self).has(shelf) }
    decreases @recent_count

    @sort_last()
  }

  edit heap = @by_capacity.get(capacity) else return none
  shelf = try heap.pop(is_older)
  @listings = proof_only(@listings.with_item_at(shelf, :unlisted))
  shelf
}

fn Vacancies.sort_last(edit self) {
  proved require @recent_count > 0

  claim @recent_count == old @recent_count - 1
  claim every shelf in 0..@capacities.size { @has(shelf) == (old self).has(shelf) }

  @recent_count -= 1
  shelf = @recent[@recent_count]
  @by_capacity[@capacities[shelf]].push(shelf, is_older)
  @listings = proof_only(@listings.with_item_at(shelf, :in_heap))
}

fn is_older(shelf: u32, other: u32) -> Bool { shelf < other }
