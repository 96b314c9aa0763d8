fn in_order(codes: Set<Code>) -> List<Code> { codes.keys().sorted_by(code => code.number) }

test "a CodeSet agrees with a Set" (these: List<Code>, those: List<Code>) {
  a = CodeSet.of(these)
  b = CodeSet.of(those)
  plain_a = Set.of(these)
  plain_b = Set.of(those)
  expect a.codes() == in_order(plain_a)
  expect a.size() == plain_a.size
  expect a.first() == these.min_by(code => code.number)
  expect a.is_empty() == plain_a.is_empty()
  expect a.union(b).codes() == in_order(plain_a.union(plain_b))
  expect a.intersection(b).codes() == in_order(plain_a.intersection(plain_b))
  expect a.complement().codes() == in_order(Set.of(Code.all).difference(plain_a))
  expect a.overlaps(b) == plain_a.has_any(plain_b)
  expect (a == b) == (plain_a == plain_b)
}

test "each code has a bit of its own" {
  for position, code in Code.all {
    set = CodeSet.of([code])
    expect set.mask == u128.wrap(i128(1) << position)
    expect set.codes() == [code]
    expect set.first() == code
  }
}

test "the full set has 104 codes" {
  full = CodeSet().complement()
  expect full == CodeSet.of(Code.all)
  expect full.size() == 104
  expect full.complement().is_empty()
}

test "a set reads back from its mask" (codes: List<Code>) {
  set = CodeSet.of(codes)
  expect CodeSet.from_mask(set.mask) == set
}

test "a mask is refused exactly when it has a bit past the last code" {
  for bit in 0..128 {
    expect (CodeSet.from_mask(U128 { low: 1 }.shl(bit)) is none) == (bit >= 104)
  }
}

test "a stray bit is refused whatever other bits are set" (codes: List<Code>) {
  for bit in 104..128 {
    stray = U128 { low: 1 }.shl(bit)
    expect CodeSet.from_mask(CodeSet.of(codes).mask.bit_or(stray)) is none
  }
}

test "the full set's mask is the largest that's accepted" {
  largest = U128 { high: 0xff_ffff_ffff, low: 0xffff_ffff_ffff_ffff }
  expect CodeSet.from_mask(largest) == CodeSet.of(Code.all)
  expect CodeSet.from_mask(U128 { high: 0x100_0000_0000, low: 1 }) is none
  expect CodeSet.from_mask(u128.max_value) is none
}

test "a set is shown in rising order" {
  expect "{CodeSet.of([Code.d754, Code.d023, Code.d754])}" == `{023, 754}`
  expect "{CodeSet()}" == `{}`
}

// The generated lists above are mostly short, so this goes through every size.
test "a set of any size is counted, listed and shown in full" {
  for start in 0..=104 {
    codes = Code.all[start..]
    set = CodeSet.of(codes.reversed())
    expect set.size() == 104 - start
    expect set.codes() == codes
    expect set.first() == codes.first()
    expect "{set}" == `{` + codes.map(code => code.name.trim_prefix("d")).join(", ") + `}`
  }
}

// Those sets all run up to the last code. These have gaps anywhere, in both halves of the mask.
test "any set is shown as the codes of its mask's bits" (high: u64, low: u64) {
  mask = U128 { high: high >> 24, low }
  set = CodeSet.from_mask(mask) else panic("this has 104 bits")
  codes = Code.all.filter(code => mask.shr(Int(code)).low % 2 == 1)
  expect "{set}" == `{` + codes.map(code => code.name.trim_prefix("d")).join(", ") + `}`
}
