test "there are 104 codes, in rising order, each named for its number" {
  expect Code.all.size == 104
  for position in 1..104 {
    expect Code.all[position - 1].number < Code.all[position].number
  }

  for code in Code.all { expect code.name == "d{code}" }
}

test "a code reads back from its text and from its number" {
  for code in Code.all {
    expect Code.parse("{code}") == code
    expect Code.from_number(code.number) == code
  }
}

test "leading zeros are optional" { expect Code.parse(each("23", "023", "0023")) == Code.d023 }

test "there may be any number of leading zeros" {
  zeros = "0".repeat(each(2, 5, 30, 10_000))
  for code in Code.all { expect Code.parse("{zeros}{code}") == code }
  expect Code.parse(zeros) is none
}

test "a code's digits are refused with any other character before or after them" {
  for byte in 0..128 {
    extra = Char(u8(byte))
    expect (Code.parse("{extra}023") is none) == (extra != '0')
    expect Code.parse("023{extra}") is none
  }
}

test "other text is refused" {
  text = each("", "024", "000", "777", "1023", "19", "028", "-23", "+23", " 023", "D023N", "023I")
  expect Code.parse(text) is none
  expect Code.parse("7".repeat(each(21, 22, 100))) is none
}

test "other numbers are refused" {
  numbers = List.filled_by(2048, i => i - 1024)
  expect numbers.filter_map(Code.from_number) == Code.all
  expect Code.from_number(each(Int.min_value(), Int.max_value())) is none
}

test "a number doesn't wrap round to a code" {
  expect Code.from_number(0o10023) is none
  expect Code.parse("10023") is none
  expect Code.parse("2000000000000000000023") is none  // This is 2^64 + 0o23.
  for code in Code.all {
    for bit in 9..63 {
      expect Code.from_number(Int(code.number) + (1 << bit)) is none
      expect Code.from_number(Int(code.number) - (1 << bit)) is none
    }
  }
}

test "known words" {
  expect Code.d023.word() == 0b11101100011_100_000010011
  expect Code.d025.word() == 0b11010110111_100_000010101
  expect Code.d754.word() == 0b01000001111_100_111101100
}

// Only one Golay word has any given 12 data bits, so this settles all 23. It multiplies by the
// generator, where the code divides.
test "every word is a Golay word with the code's number and the marker" {
  var golay_words = Set<u32>()
  for factor in 0..4096 {
    var product: u32 = 0
    for power in [0, 2, 4, 5, 6, 10, 11] { product ^= u32(factor) << power }
    golay_words.add(product)
  }

  for code in Code.all {
    expect golay_words.has(code.word())
    expect code.word() % 4096 == 0o4000 + code.number
  }
}

test "a word decodes as its code, and not with a bit wrong" {
  for code in Code.all {
    expect decode(code.word()) == code
    for bit in 0..23 { expect decode(code.word() ^ (u32(1) << bit)) is none }
  }
}

test "a code's number doesn't decode under any other marker or check bits" {
  for code in Code.all { expect decode(code.word() ^ 0x7f_fe00) is none }

  words = List.filled_by(1 << 14, high => u32(high << 9) | Code.d023.number)
  expect words.filter(word => decode(word) is not none) == [0x76_3813]
}

test "a valid word of a code that isn't standard doesn't decode" {
  word = rotate(Code.d023.word(), 6)
  expect word % 4096 == 0o4340
  expect decode(word) is none
}
