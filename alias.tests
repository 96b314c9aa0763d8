// Each code with the one that its inverted word decodes as. A separate program worked these out.
const inverse_pairs = """
  023/047 025/244 026/464 031/627 032/051 036/172 043/445 053/452 054/413 065/271 071/306
  072/245 073/506 074/174 114/712 115/152 116/754 122/225 125/365 131/364 132/546 134/223
  143/412 145/274 155/731 156/265 162/503 165/251 205/263 212/356 226/411 243/351 246/523
  252/462 255/446 261/732 266/454 311/664 315/423 325/526 331/465 332/455 343/532 346/612
  371/734 431/723 432/516 466/662 565/703 606/631 624/632 654/743
  """

test "each code aliases itself and its inverse, and nothing else" {
  var seen = CodeSet()
  for pair in inverse_pairs.words() {
    codes = pair.split('/').filter_map(Code.parse)
    expect codes.size == 2
    expect codes.map(code => code.inverse()) == codes.reversed()
    for code in codes {
      expect code.aliases().codes() == codes
      seen.add(code)
    }
  }

  expect seen.size() == 104
}

// Returns a word's bits as text, with these two symbols for 0 and 1.
fn spelled(word: Word, symbols: Str) -> Text {
  var text = ""
  for bit in 0..23 { text.push(symbols[(word >> bit) & 1]) }
  text
}

// This plain version has no rotations or masks. It looks for one word in two repeats of the other.
test "a code's aliases are those whose words turn up in its signal" {
  words = Code.all.map(code => spelled(code.word(), "01"))
  for sent in Code.all {
    signal = spelled(sent.word(), "01").repeat(2)
    inverted = spelled(sent.word(), "10").repeat(2)
    expect sent.aliases().codes() == Code.all.filter(heard => {
      signal.contains(words[Int(heard)]) or inverted.contains(words[Int(heard)])
    })
  }
}

test "a code clashes with itself and its alias, but not with the next code" {
  expect Code.d023.clashes_with(:d023)
  expect Code.d023.clashes_with(:d047) and Code.d047.clashes_with(:d023)
  expect not Code.d023.clashes_with(:d025)
}
