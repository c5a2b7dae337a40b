// What always holds of the wheel, and why it never runs out of chunks.

part of deadlines

// A list of chunks is named by its bucket, or by one of these.
const moving = bucket_count
const no_list = -1
const free_list = -2

// A mark's chunk while a cascade has its slot in hand. Its position is then among those gathered.
const gathering = -1

// One list of chunks.
spec data Run { first: Int = 0, last: Int = 0, size: Int = 0, room: Int = 0 }

// The list that a chunk is in. Ranks count up along a bucket's list, and down along the free one.
spec data Link { list: Int = no_list, rank: Int = 0 }

// The positions that have been filled, whether or not they're still live.
spec fn Run.fill(self) -> Int { chunk_size * @size - @room }

spec fn Run.last_fill(self) -> Int {
  if @size > 0 { chunk_size - @room } else { 0 }
}

spec fn Run.sealed(self) -> Int { max(@size - 1, 0) }

spec fn Run.without_first(self, next: Int) -> Run {
  if @size <= 1 { Run {} } else { Run { ..self, first: next, size: @size - 1 } }
}

// What holds even in the middle of a cascade.
spec fn Deadlines.is_sound(self) -> Bool {
  @runs.size == bucket_count + 1
    and @links.size == @next.size
    and @next.size == 2 * ((@marks.size + 15) / 16) + bucket_count + 1
    and 1 <= @marks.size <= 1 << 32
    and are_mirrored(@buckets, @occupied, @runs)
    and are_shaped(@runs)
    and are_linked(@runs, @links, @next)
    and are_distinct(@links)
    and are_free(@links, @next, @free, @free_count, @ever_used)
    and are_marked(@marks, @runs, @links, @live, @slots)
    and @ever_used == @free_count + @runs.sum(run => run.size)
    and @next.size == @seals_left + @runs.sum(run => run.sealed()) + bucket_count + 1
}

spec fn Deadlines.is_counted(self) -> Bool { @reachable == @marks.count(mark => mark.can_fire()) }

spec fn has_bucket(occupied: [u64; levels], bucket: Int) -> Bool {
  opaque

  0 <= bucket < bucket_count and has_bit(occupied[bucket / 64], bucket % 64)
}

spec fn are_mirrored(buckets: [Bucket], occupied: [u64; levels], runs: [Run]) -> Bool {
  buckets.size == bucket_count and runs.size > bucket_count and every list in 0..bucket_count {
    has_bucket(occupied, list) == (runs[list].size > 0)
      and buckets[list].room == runs[list].room
      and if runs[list].size > 0 {
        buckets[list].first == runs[list].first and buckets[list].last == runs[list].last
      }
  }
}

spec fn are_shaped(runs: [Run]) -> Bool {
  every run in runs {
    run.size >= 0 and 0 <= run.room <= chunk_size and (run.size > 0 or run.room == 0)
  }
}

spec fn link_at(links: [Link], chunk: Int) -> Link { links.get(chunk) else Link {} }

spec fn are_linked(runs: [Run], links: [Link], next: [Chunk]) -> Bool {
  next.size == links.size
    and (every list, run in runs {
      if run.size > 0 {
        link_at(links, run.first).list == list
          and link_at(links, run.last)
            == Link { list, rank: link_at(links, run.first).rank + run.size - 1 }
      }
    })
    and every chunk, link in links {
      if link.list >= 0 {
        runs.get(link.list) is some(run)
          and run.size > 0
          and link_at(links, run.first).rank <= link.rank <= link_at(links, run.last).rank
          and (chunk == run.last
            or link_at(links, next[chunk]) == Link { ..link, rank: link.rank + 1 })
      }
    }
}

spec fn are_distinct(links: [Link]) -> Bool {
  every chunk in 0..links.size, other in 0..links.size {
    chunk == other or links[chunk].list == no_list or links[chunk] != links[other]
  }
}

spec fn are_free(links: [Link], next: [Chunk], free: Int, count: Int, ever_used: Int) -> Bool {
  next.size == links.size
    and 0 <= count <= ever_used <= links.size
    and is_top(links, free, count, ever_used)
    and every chunk, link in links {
      (link.list == no_list) == (chunk >= ever_used)
        and link.list >= free_list
        and if link.list == free_list {
          0 <= link.rank < count and is_top(links, next[chunk], link.rank, ever_used)
        }
    }
}

// Whether this many free chunks start from here. After them come those that were never used.
spec fn is_top(links: [Link], chunk: Int, count: Int, ever_used: Int) -> Bool {
  if count == 0 {
    chunk == ever_used
  } else {
    link_at(links, chunk) == Link { list: free_list, rank: count - 1 }
  }
}

// Each live position holds a slot whose mark points back at it, and the other way round.
spec fn are_marked(
  marks: [Mark],
  runs: [Run],
  links: [Link],
  live: [u16],
  slots: [[Slot; chunk_size]],
) -> Bool {
  live.size == links.size
    and slots.size == links.size
    and (every chunk in 0..links.size, position in 0..chunk_size {
      if has_bit(live[chunk], position) {
        marks.get(slots[chunk][position]) is some(mark)
          and mark.list != no_list
          and mark.chunk == chunk
          and mark.position == position
      }
    })
    and every slot, mark in marks {
      if mark.list == no_list {
        mark == Mark {}
      } else if mark.chunk == gathering {
        mark.list == moving
      } else {
        0 <= mark.chunk < links.size
          and 0 <= mark.position < chunk_size
          and links[mark.chunk].list == mark.list
          and has_bit(live[mark.chunk], mark.position)
          and slots[mark.chunk][mark.position] == slot
          and runs.get(mark.list) is some(run)
          and (mark.chunk != run.last or mark.position < chunk_size - run.room)
      }
    }
}

// Each deadline is in the bucket for its time, and the clock hasn't passed that bucket.
spec fn is_timed(runs: [Run], marks: [Mark], now: Int) -> Bool {
  runs.size > bucket_count
    and (every list in 0..bucket_count {
      if runs[list].size > 0 { is_ahead(list, now) and start_of(list, now) <= 1 << 61 }
    })
    and every mark in marks {
      if 0 <= mark.list < bucket_count {
        runs[mark.list].size > 0 and is_within(mark.at, mark.list, start_of(mark.list, now))
      }
    }
}

// Whether no bucket is being moved.
spec fn is_still(runs: [Run], marks: [Mark]) -> Bool {
  runs.get(moving)?.size == 0 and every mark in marks { mark.list != moving }
}

spec fn are_empty(runs: [Run], end: Int) -> Bool {
  end <= runs.size and every list in 0..end { runs[list].size == 0 }
}

spec fn have_same_lists(marks: [Mark], others: [Mark]) -> Bool {
  marks.size == others.size and every slot, mark in marks { mark.list == others[slot].list }
}

spec fn count_in(marks: [Mark], list: Int) -> Int { marks.count(mark => mark.list == list) }

// A cascade, and how things stood before it.
spec data Move { bucket: Int, before: Micros, is_packing: Bool, runs: List<Run>, marks: List<Mark> }

// Its deadlines go to the buckets from `low` up to `high`, which were all empty.
spec fn Move.low(self) -> Int {
  if @is_packing { @bucket } else { 0 }
}

spec fn Move.high(self) -> Int {
  if @is_packing { @bucket + 1 } else { @bucket / 64 * 64 }
}

spec fn Move.covers(self, time: Int) -> Bool {
  is_within(time, @bucket, start_of(@bucket, @before))
}

spec fn Move.allows(self, now: Int) -> Bool {
  is_ahead(@bucket, @before)
    and if @is_packing { now == @before } else { @bucket >= 64 and @covers(now) }
}

spec fn Deadlines.is_midway(self, move: Move) -> Bool {
  @is_sound()
    and is_timed(@runs, @marks, @now)
    and move.allows(@now)
    and have_same_times(@marks, move.marks)
    and (every mark in @marks {
      if mark.list == moving { mark.at >= @now and move.covers(mark.at) }
    })
    and if move.is_packing {
      @runs[move.bucket].fill() == count_in(@marks, move.bucket)
        and move.runs.size == @runs.size
        and (every list in 0..bucket_count {
          list == move.bucket or @runs[list] == move.runs[list]
        })
        and every slot, mark in @marks {
          move.marks[slot].list == if mark.list == moving { move.bucket } else { mark.list }
        }
    }
}

// Whether the slots that are in hand are just these, from the one at `from` on.
spec fn are_gathered(marks: [Mark], slots: [Slot], from: Int) -> Bool {
  from >= 0
    and (every i in from..slots.size {
      marks.get(slots[i]) is some(mark) and mark.chunk == gathering and mark.position == i
    })
    and every slot, mark in marks {
      if mark.chunk == gathering {
        from <= mark.position < slots.size and slots[mark.position] == slot
      }
    }
}

// Linking a deadline takes exactly one from this, and freeing a sealed chunk adds a chunk's worth.
spec fn slack(runs: [Run], seals_left: Int, move: Move) -> Int {
  chunk_size * seals_left - last_fills(runs, move.low(), move.high())
}

spec fn last_fills(runs: [Run], low: Int, high: Int) -> Int {
  opaque

  if 0 <= low <= high <= runs.size { runs[low..high].sum(run => run.last_fill()) } else { 0 }
}

proof fn last_fills_change(runs: [Run], list: Int, run: Run, low: Int, high: Int) {
  about last_fills(runs.with_item_at(list, run), low, high)

  require 0 <= list < runs.size and 0 <= low <= high <= runs.size

  claim last_fills(runs.with_item_at(list, run), low, high)
    == last_fills(runs, low, high)
      + if low <= list < high { run.last_fill() - runs[list].last_fill() } else { 0 }
}

proof fn starts_with_slack(runs: [Run], move: Move) {
  require 0 <= move.low() <= move.high() <= runs.size
  require every list in move.low()..move.high() { runs[list].size == 0 }

  claim last_fills(runs, move.low(), move.high()) == 0
}

proof fn slack_allows_a_seal(runs: [Run], seals_left: Int, move: Move, list: Int) {
  require are_shaped(runs) and 0 <= move.low() <= list < move.high() <= runs.size
  require slack(runs, seals_left, move) > -chunk_size

  claim runs[list].size == 0 or runs[list].room > 0 or seals_left > 0
}

proof fn lands_in_range(move: Move, now: Micros, at: Micros) {
  require move.allows(now) and move.covers(at) and at >= now

  spec list = wheel.bucket_of(at, now)

  claim move.low() <= list < move.high()

  if not move.is_packing {
    wheel.moves_down(move.bucket, move.before, now, at, list)
  } else if list != move.bucket {
    wheel.buckets_are_in_order(min(list, move.bucket), max(list, move.bucket), now)
  }
}

// The clock can go as far as the first bucket that's occupied.
proof fn clock_can_move(runs: [Run], marks: [Mark], now: Int, later: Int, lowest: Int) {
  require is_timed(runs, marks, now) and is_ahead(lowest, now) and are_empty(runs, lowest)
  require now <= later <= start_of(lowest, now) - Int(lowest >= 64)
  require are_shaped(runs)

  claim is_timed(runs, marks, later)
  claim if later < start_of(lowest, now) {
    every mark in marks {
      if 0 <= mark.list < bucket_count { mark.at > later }
    }
  }

  prove every list in lowest..bucket_count {
    if runs[list].size > 0 {
      start_of(list, later) == start_of(list, now)
        and is_ahead(list, later)
        and start_of(list, now) >= start_of(lowest, now)
    }
  } by {
    if list > lowest { wheel.buckets_are_in_order(lowest, list, now) }

    // No bucket starts before the lowest, so the clock hasn't passed any of them.
    wheel.start_stays(list, now, later)
  }
}

// It can also go anywhere within that bucket, once it has been emptied.
proof fn clock_can_enter(runs: [Run], marks: [Mark], move: Move, later: Int) {
  require is_timed(runs, marks, move.before) and are_empty(runs, move.bucket + 1)
  require is_ahead(move.bucket, move.before) and move.covers(later)

  claim is_timed(runs, marks, later)

  prove every list in move.bucket + 1..bucket_count {
    if runs[list].size > 0 {
      start_of(list, later) == start_of(list, move.before) and is_ahead(list, later)
    }
  } by {
    wheel.buckets_are_in_order(move.bucket, list, move.before)
  }
}

proof fn due_are_in_one_bucket(runs: [Run], marks: [Mark], now: Int) {
  require is_timed(runs, marks, now)

  claim every mark in marks {
    if 0 <= mark.list < bucket_count and mark.at == now { mark.list == now % 64 }
  }
}

proof fn lowest_occupied(buckets: [Bucket], occupied: [u64; levels], runs: [Run], level: Int) {
  require are_mirrored(buckets, occupied, runs) and are_shaped(runs) and 0 <= level < levels
  require occupied[level] != 0 and every lower in 0..level { occupied[lower] == 0 }

  spec digit = occupied[level].trailing_zeros()

  claim digit < 64 and runs[level * 64 + digit].size > 0 and are_empty(runs, level * 64 + digit)
}

proof fn none_occupied(buckets: [Bucket], occupied: [u64; levels], runs: [Run]) {
  require are_mirrored(buckets, occupied, runs)
    and are_shaped(runs)
    and occupied.all(bits => bits == 0)

  claim are_empty(runs, bucket_count)
}

// Only the last chunk of each list isn't sealed.
proof fn a_chunk_is_left(runs: [Run], list: Int) {
  require are_shaped(runs) and 0 <= list < runs.size

  claim runs.sum(run => run.size) + Int(runs[list].size == 0)
    <= runs.sum(run => run.sealed()) + runs.size
}

proof fn same_lists_same_counts(marks: [Mark], others: [Mark], list: Int) {
  require have_same_lists(marks, others)

  claim count_in(marks, list) == count_in(others, list)
}

// Without holes, each sealed chunk stands for a chunk's worth of deadlines.
proof fn full_chunks_are_few(runs: [Run], marks: [Mark], end: Int) {
  require are_shaped(runs) and 0 <= end <= runs.size
  require every list in 0..end { runs[list].fill() <= count_in(marks, list) }
  decreases end

  claim chunk_size * runs[..end].sum(run => run.sealed())
    <= marks.count(mark => 0 <= mark.list < end)

  if end > 0 { full_chunks_are_few(runs, marks, end - 1) }
}
