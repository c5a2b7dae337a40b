// The arithmetic of a hierarchical timing wheel. Times are in microseconds, and are exact.
//
// Read a time as digits in base 64. A deadline's level is the highest digit in which it differs
// from the clock, and its bucket in that level is the digit's value. When the clock reaches a
// bucket, its deadlines move to lower levels, so each moves at most once for each digit.

pub const digit_bits = 6
pub const buckets_per_level = 1 << digit_bits
pub const levels = 11
pub const bucket_count = levels * buckets_per_level

// The clock goes no further than the longest Duration, so a later deadline never fires.
pub const end_of_time = 1 << 60

// Large enough for the longest delay, starting from the latest time.
pub type Micros = Int where 0 <= it <= 1 << 61

// The level of a deadline, by the highest bit in which it differs from the clock.
const level_by_bit: List<u8> = List.filled_by(64, bit => u8(bit / digit_bits))

pub inline fn bucket_of(at: Micros, now: Micros) -> Size {
  claim result < bucket_count
  claim if at >= now {
    is_ahead(result, now) and is_within(at, result, start_of(result, now))
  }

  level = Int(level_by_bit[63 - (u64(at ^ now) | 1).leading_zeros()])
  proof bucket_holds(at, now, level)
  level * buckets_per_level + (at >> (level * digit_bits)) % buckets_per_level
}

// The first time in the bucket for this digit of this level.
pub inline fn first_time(level: Size, digit: Size, now: Micros) -> Micros {
  require level < levels and digit < buckets_per_level
  proved require start_of(level * buckets_per_level + digit, now) <= 1 << 61

  claim result == start_of(level * buckets_per_level + digit, now)

  shift = level * digit_bits
  prove start_of(level * 64 + digit, now) == ((now >> shift).round_down(64) + digit) << shift

  ((now >> shift).round_down(buckets_per_level) + digit) << shift
}

// How many microseconds a bucket covers.
pub spec fn width_of(bucket: Int) -> Int {
  opaque

  claim result >= 1 and if bucket < 64 { result == 1 }

  if 0 <= bucket < bucket_count { 1 << (6 * (bucket / 64)) } else { 1 }
}

pub spec fn start_of(bucket: Int, now: Int) -> Int {
  opaque

  now - now % (64 * width_of(bucket)) + bucket % 64 * width_of(bucket)
}

pub spec fn is_within(time: Int, bucket: Int, start: Int) -> Bool {
  start <= time < start + width_of(bucket)
}

// Whether a bucket may hold deadlines. Only the lowest level holds those that are due now.
pub spec fn is_ahead(bucket: Int, now: Int) -> Bool {
  0 <= bucket < bucket_count and now >= 0 and start_of(bucket, now) >= now + Int(bucket >= 64)
}

proof fn bucket_holds(at: Micros, now: Micros, level: Int) {
  require 0 <= level < levels
  require (at >> (6 * level)) / 64 == (now >> (6 * level)) / 64
  require level == 0 or (at >> (6 * level)) != (now >> (6 * level))

  spec bucket = level * 64 + (at >> (6 * level)) % 64
  claim if at >= now {
    is_ahead(bucket, now) and is_within(at, bucket, start_of(bucket, now))
  } by {
    cases level
  }
}

// When the clock's digit at this level next changes.
spec fn next_carry(level: Int, now: Int) -> Int {
  opaque

  width = if 0 <= level <= levels { 1 << (6 * level) } else { 1 }
  now - now % width + width
}

proof fn carries_are_in_order(lower: Int, higher: Int, now: Int) {
  require 0 <= lower <= higher <= levels and now >= 0
  decreases higher
  claim next_carry(lower, now) <= next_carry(higher, now)

  if lower < higher {
    carries_are_in_order(lower, higher - 1, now)
    prove next_carry(higher - 1, now) <= next_carry(higher, now)
  }
}

proof fn lies_between_carries(bucket: Int, now: Int) {
  require is_ahead(bucket, now)

  spec (level, start, width) = (bucket / 64, start_of(bucket, now), width_of(bucket))

  claim if level > 0 { next_carry(level, now) <= start }
  claim start + width <= next_carry(level + 1, now)

  // A user's release has no saved proofs, and can't find this one without these steps.
  prove next_carry(level, now) == (now / width + 1) * width by { cases level }

  // A bucket starts at a whole number of its widths.
  prove start == (now / (64 * width) * 64 + bucket % 64) * width by { cases level }

  // That's more than the clock has passed, if the bucket is ahead.
  prove if level > 0 { now / (64 * width) * 64 + bucket % 64 > now / width } by { cases level }

  // Its digit is at most 63, so it ends by the next level's carry.
  prove start + width <= next_carry(level + 1, now) by { cases level }
}

pub proof fn buckets_are_in_order(earlier: Int, later: Int, now: Int) {
  require is_ahead(earlier, now) and is_ahead(later, now) and earlier < later
  claim start_of(earlier, now) + width_of(earlier) <= start_of(later, now)

  if earlier / 64 < later / 64 {
    lies_between_carries(later, now)
    carries_are_in_order(earlier / 64 + 1, later / 64, now)
  }
}

// A bucket stands for the same times until the clock passes its start.
pub proof fn start_stays(bucket: Int, now: Int, later: Int) {
  require is_ahead(bucket, now) and now <= later <= start_of(bucket, now) - Int(bucket >= 64)
  claim start_of(bucket, later) == start_of(bucket, now)
}

pub proof fn lowest_level_is_exact(bucket: Int, now: Int) {
  require 0 <= bucket < 64 and now >= 0
  claim start_of(bucket, now) == now - now % 64 + bucket
}

// Once the clock is inside a bucket, that bucket's times belong in lower levels.
pub proof fn moves_down(bucket: Int, before: Int, now: Int, at: Int, target: Int) {
  require bucket >= 64 and is_ahead(bucket, before) and is_ahead(target, now)
  require is_within(now, bucket, start_of(bucket, before))
    and is_within(at, bucket, start_of(bucket, before))
  require start_of(target, now) <= at
  claim target < bucket / 64 * 64

  prove next_carry(bucket / 64, now) > at

  lies_between_carries(target, now)
  if target / 64 >= bucket / 64 { carries_are_in_order(bucket / 64, target / 64, now) }
}
