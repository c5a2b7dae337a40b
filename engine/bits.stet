// A word that the proofs of the tags and the deadlines share.

pub spec fn has_bit(bits: u64, position: Int) -> Bool {
  0 <= position < 64 and ((bits >> position) & 1) == 1
}

pub proof fn setting_a_bit(bits: u16, position: Int, other: Int) {
  about has_bit(bits | (u16(1) << position), other)

  require 0 <= position < 16

  claim has_bit(bits | (u16(1) << position), other) == (other == position or has_bit(bits, other))
}
