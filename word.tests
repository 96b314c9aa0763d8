test rotate {
  0b110, 0      => 0b110
  0b110, 1      => 0b11
  0b110, 2      => 0x40_0001
  0b110, 23     => 0b110
  0b110, 24     => 0b11
  0x40_0001, -1 => 0b11
  0x7f_ffff, 7  => 0x7f_ffff
}

test "the largest counts go round too" {
  // 2^63 is 3 more than a multiple of 23.
  expect rotate(0b100, Int.max_value()) == 0b1
  expect rotate(0b1, Int.min_value()) == 0b1000
}

test "rotating back undoes a rotation" (word: Word, places: i32) {
  expect rotate(rotate(word, places), -Int(places)) == word
}

test invert {
  0         => 0x7f_ffff
  0x76_3813 => 0x09_c7ec
}

test "a number of more than 23 bits isn't a word" {
  expect Word.of(0x7f_ffff) is not none
  expect Word.of(0x80_0000) is none
}
