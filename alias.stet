// Which codes a receiver can take for one another.

part of dcs

// The build works these out, in the order of Code.all.
const alias_sets: List<CodeSet> = Code.all.map(find_aliases)

// A receiver doesn't know where a word starts, so it tries every rotation.
fn find_aliases(code: Code) -> CodeSet {
  var found = CodeSet()
  for word in [code.word(), invert(code.word())] {
    for places in 0..word_bits {
      if decode(rotate(word, places)) is some(other) { found.add(other) }
    }
  }

  found
}

// Returns the standard codes that this one can be taken for, which include itself.
pub fn Code.aliases(self) -> CodeSet {
  claim every code: Code { result.has(code) == (code == self or code == @inverse()) }

  prove alias_sets[Int(self)].mask == bit_of(self).bit_or(bit_of(@inverse()))
  alias_sets[Int(self)]
}

// Each standard code has just one alias other than itself, as the claim on `aliases` shows.
const inverses: List<Code> =
  Code.all.flat_map(code => alias_sets[Int(code)].codes().filter(other => other != code))

// Returns the code that a receiver of the opposite polarity takes this one for.
pub fn Code.inverse(self) -> Code {
  claim result != self and inverses[Int(result)] == self

  inverses[Int(self)]
}

// Says whether neighbors with these two codes can open each other's squelch.
pub fn Code.clashes_with(self, other: Code) -> Bool {
  claim result == any shared: Code { @aliases().has(shared) and other.aliases().has(shared) }
  claim result == @aliases().has(other)

  @aliases().overlaps(other.aliases())
}

pub proof fn every_code_aliases_itself(code: Code) { claim code.aliases().has(code) }

pub proof fn aliasing_is_symmetric(a: Code, b: Code) {
  claim a.aliases().has(b) == b.aliases().has(a)
}

// No real alias is missed, and nobody is warned of one that can't happen.
pub proof fn aliases_match_the_words() { claim every_pair_matches_its_words }

// The build tries all 104 x 104 pairs. This is the definition that the table is checked against, so
// it doesn't use `decode` or `find_aliases`.
const every_pair_matches_its_words: Bool = Code.all.all(sent => Code.all.all(heard => {
  sent.aliases().has(heard) == can_be_heard_as(sent.word(), heard.word())
}))

fn can_be_heard_as(sent: Word, heard: Word) -> Bool {
  any places in 0..23 {
    rotate(sent, places) == heard or invert(rotate(sent, places)) == heard
  }
}
