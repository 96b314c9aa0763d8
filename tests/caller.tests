// These make each of README.md's calls from outside the package. The tests beside the code also see
// private names, so they wouldn't notice if a caller lost one.
import dcs { Code, CodeSet, Directory, Pair, Word, decode, invert, rotate, word_bits }

test "a caller reads a code and finds its alias" {
  expect Code.parse("023") == Code.d023
  expect Code.from_number(0o23) == Code.all[0]
  expect Code.d023.number == 0o23
  expect "{Code.d023.aliases()}" == `{023, 047}`
  expect "{Code.d023.inverse()}" == "047"
  expect Code.d023.clashes_with(:d047)
}

test "a caller builds a directory and finds its clashes" {
  var directory = Directory()
  for code in [Code.d023, :d114, :d047] { directory.add(code) }
  expect directory.codes == Directory.of([:d023, :d114, :d047]).codes
  expect directory.flagged_pairs() == [Pair { first: 0, second: 2 }]
  expect directory.clashing_with(:d712) == [1]
}

test "a caller combines, compares and saves sets" {
  var used = CodeSet()
  used.add(:d047)
  wanted = CodeSet.of([:d047, :d025])
  expect wanted.has(:d025) and wanted.overlaps(used) and not wanted.is_empty()
  expect wanted.union(used) == wanted
  expect wanted.intersection(used.complement()).codes() == [:d025]
  expect wanted.size() == 2 and wanted.first() == Code.d025
  expect wanted.mask.low == 0b1000_0010
  expect CodeSet.from_mask(wanted.mask) == wanted
}

test "a caller decodes what a receiver of the opposite polarity hears" {
  sent = Word.of(0x76_3813) else panic("this has 23 bits")
  expect sent == Code.d023.word()

  heard = List.filled_by(word_bits, places => rotate(invert(sent), places))
  expect heard.filter_map(decode) == [:d047]
}
