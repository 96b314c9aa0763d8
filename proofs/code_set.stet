// Lemmas that tie the bits of a set's mask to the codes in Code.all.

part of dcs

proof fn codes_are_in_order() {
  claim every code: Code { Code.all[Int(code)] == code }
  claim every position, code in Code.all { Int(code) == position }
  claim every a: Code {
    every b: Code { (Int(a) < Int(b)) == (a.number < b.number) }
  }
}

proof fn each_bit_counts_one_code(set: CodeSet) {
  claim set.mask.count_ones() == Code.all.count(code => set.has(code))

  counts_its_bits(set.mask)
  counts_the_codes_below(set, 104)
  prove every bit in 104..128 { not has_bit128(set.mask, bit) }
}

proof fn counts_its_bits(mask: U128) {
  claim mask.count_ones() == range_list(0, 128).count(bit => has_bit128(mask, bit))

  counts_its_bits64(mask.low)   // This half has bits 0 to 63.
  counts_its_bits64(mask.high)  // This one has bits 64 to 127.
  prove range_list(0, 64).count(bit => has_bit128(mask, bit))
    == range_list(0, 64).count(bit => has_bit(mask.low, bit))
  prove range_list(64, 128).count(bit => has_bit128(mask, bit))
    == range_list(0, 64).count(bit => has_bit(mask.high, bit))
}

proof fn counts_its_bits64(word: u64) {
  claim word.count_ones() == range_list(0, 64).count(bit => has_bit(word, bit))
}

proof fn counts_the_codes_below(set: CodeSet, end: Int) {
  require 0 <= end <= 104
  claim Code.all[..end].count(code => set.has(code))
    == range_list(0, end).count(bit => has_bit128(set.mask, bit))

  codes_are_in_order()
  if end > 0 { counts_the_codes_below(set, end - 1) }
}
