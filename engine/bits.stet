// A word that the proofs of the tags and the deadlines share.

pub spec fn has_bit(bits: u64, position: Int) -> Bool {
  0 <= position < 64 and ((bits >> position) & 1) == 1
}

pub proof fn setting_a_bit(bits: u16, position: Int, other: Int) {
  about has_bit(bits | (u16(1) << position), other)

  require 0 <= position < 16

  claim has_bit(bits | (u16(1) << position), other) == (other == position or has_bit(bits, other))
}

pub proof fn flipping_a_bit(bits: u16, position: Int, other: Int) {
  about has_bit(bits ^ (u16(1) << position), other)

  require 0 <= position < 16

  claim has_bit(bits ^ (u16(1) << position), other) == (has_bit(bits, other) != (other == position))
}

pub proof fn lowest_is_set(bits: u16) {
  require bits != 0

  claim bits.trailing_zeros() < 16 and has_bit(bits, bits.trailing_zeros())
}

pub proof fn clearing_the_lowest(bits: u16) {
  require bits != 0

  spec rest = bits & u16(bits - 1)

  claim rest < bits and bits.trailing_zeros() < rest.trailing_zeros() <= 16
  claim every other in 0..16 {
    has_bit(rest, other) == (has_bit(bits, other) and other != bits.trailing_zeros())
  }
}
