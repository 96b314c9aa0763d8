// The 23-bit words that a transmitter sends over and over, from bit 0 up, with no gap between them.

part of dcs

pub const word_bits = 23
const word_mask: u32 = (1 << word_bits) - 1

pub type Word = u32 where it <= word_mask

// Returns what a receiver sees if it starts listening `places` bits late, so that bit `places`
// becomes bit 0. A negative count rotates the other way.
pub fn rotate(word: Word, places: Int) -> Word {
  claim result >> 23 == 0
  claim every bit in 0..23 {
    has_bit32(result, bit) == has_bit32(word, (bit + places.floor_mod(23)) % 23)
  }

  shift = places.floor_mod(word_bits)
  ((word >> shift) | (word <<% (word_bits - shift))) & word_mask
}

// Returns what a receiver of the opposite polarity sees.
pub fn invert(word: Word) -> Word {
  claim every bit in 0..23 { has_bit32(result, bit) != has_bit32(word, bit) }

  word ^ word_mask
}
