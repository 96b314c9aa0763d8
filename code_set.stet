// Sets of codes, as 128-bit masks.

part of dcs

const code_count = 104

// A code's bit is its position in Code.all. The 24 bits above the last code are never set.
pub type CodeSet { pub readonly mask: U128 } where mask.high < 1 << (code_count - 64)

pub CodeSet is Equal

// Shows a set as its codes in rising order, such as {023, 047}.
pub CodeSet is Shown {
  fn text(self) -> Text { "\{{@codes().map(code => "{code}").join(", ")}}" }
}

// Returns the empty set.
pub fn CodeSet.new() -> CodeSet {
  claim every code: Code { not result.has(code) }

  CodeSet { mask: u128.zero }
}

pub fn CodeSet.of(codes: [Code]) -> CodeSet {
  claim every code: Code { result.has(code) == codes.has(code) }

  var set = CodeSet()
  for code in codes { set.add(code) }
  set
}

// Returns none if the mask has a bit that stands for no code.
pub fn CodeSet.from_mask(mask: U128) -> CodeSet? {
  claim (result is none) == any bit in 104..128 { has_bit128(mask, bit) }
  claim if result is some(set) { set.mask == mask }

  if mask.high < 1 << (code_count - 64) { CodeSet { mask } } else { none }
}

// A set that was saved as its mask is never refused or changed when it's read back.
pub proof fn a_set_reads_back_from_its_mask(set: CodeSet) {
  claim CodeSet.from_mask(set.mask) == set
}

pub fn CodeSet.has(self, code: Code) -> Bool {
  claim result == has_bit128(@mask, Int(code))

  (@mask.shr(Int(code)).low & 1) == 1
}

pub spec fn has_bit128(mask: U128, bit: Int) -> Bool {
  has_bit(mask.low, bit) or has_bit(mask.high, bit - 64)
}

pub fn CodeSet.add(edit self, code: Code) {
  claim every other: Code { @has(other) == (other == code or (old self).has(other)) }

  @mask = @mask.bit_or(bit_of(code))
}

fn bit_of(code: Code) -> U128 { U128 { low: 1 }.shl(Int(code)) }

pub fn CodeSet.union(self, other: CodeSet) -> CodeSet {
  claim every code: Code { result.has(code) == (@has(code) or other.has(code)) }

  CodeSet { mask: @mask.bit_or(other.mask) }
}

pub fn CodeSet.intersection(self, other: CodeSet) -> CodeSet {
  claim every code: Code { result.has(code) == (@has(code) and other.has(code)) }

  CodeSet { mask: @mask.bit_and(other.mask) }
}

// Returns the standard codes that aren't in the set.
pub fn CodeSet.complement(self) -> CodeSet {
  claim every code: Code { result.has(code) != @has(code) }

  CodeSet { mask: @mask.bit_xor(u128.max_value.shr(128 - code_count)) }
}

// Says whether the two sets share a code.
pub fn CodeSet.overlaps(self, other: CodeSet) -> Bool {
  claim result == any code: Code { @has(code) and other.has(code) }

  not @intersection(other).is_empty()
}

pub fn CodeSet.is_empty(self) -> Bool {
  claim result == every code: Code { not @has(code) }

  @first() is none
}

// Returns the set's lowest code.
pub fn CodeSet.first(self) -> Code? {
  claim if result is some(code) {
    @has(code) and every other: Code {
      if @has(other) { code.number <= other.number }
    }
  } else {
    every code: Code { not @has(code) }
  }

  if @mask == u128.zero { return none }
  position = @mask.trailing_zeros()
  proof codes_are_in_order()
  Code.all[position]
}

pub fn CodeSet.size(self) -> Int {
  claim result == Code.all.count(code => @has(code))

  proof each_bit_counts_one_code(self)
  @mask.count_ones()
}

// Returns the set's codes in rising order.
pub fn CodeSet.codes(self) -> List<Code> {
  claim every code: Code { result.has(code) == @has(code) }
  claim every j in 0..result.size {
    every i in 0..j { result[i].number < result[j].number }
  }

  proof codes_are_in_order()
  Code.all.filter(code => @has(code))
}

pub proof fn sets_with_the_same_codes_are_equal(a: CodeSet, b: CodeSet) {
  claim (a == b) == every code: Code { a.has(code) == b.has(code) }

  // Two masks that differ do so in some code's bit, since neither has a stray one.
  prove if a != b { not CodeSet { mask: a.mask.bit_xor(b.mask) }.is_empty() }
}
