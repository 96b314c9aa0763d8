# dcs

A Stet package that finds which of the 104 standard digital squelch (DCS) codes can open each other's squelch. A radio sends its code as a 23-bit word, over and over, so a receiver may see that word rotated, or inverted if its polarity is the opposite. The codes that it could then be taken for are its *aliases*. They come in 52 pairs, such as 023 and 047.

Add the package to your project with `stet add PATH/TO/THIS/FOLDER radio/dcs`, and then:

```stet
import radio/dcs { Code, Directory }

fn main() {
  Console.print("{Code.d023.aliases()}")  // {023, 047}

  directory = Directory.of([:d023, :d114, :d047])
  for pair in directory.flagged_pairs() {
    Console.print("channels {pair.first} and {pair.second} clash")  // channels 0 and 2 clash
  }
}
```

All the channels of a directory count as neighbors, and each is known by its position. demo/main.stet reads codes from text, names the channels that clash and suggests a free code. Build it with `stet build demo/main.stet -o tmp/demo`, and run `tmp/demo`.

| Call | What it does |
|-|-|
| `Code.d023`, `Code.all` | Name one standard code, or list them all. |
| `Code.parse("023")`, `Code.from_number(0o23)` | Return a code, or none if it isn't standard. Codes are octal. |
| `code.aliases()`, `code.inverse()` | Return its alias set, or the one other code in that set. |
| `code.clashes_with(other)` | Says whether their alias sets share a code. |
| `Directory.of(codes)`, `Directory()`, `directory.add(code)` | Build a directory. |
| `directory.flagged_pairs()` | Lists each pair of channels that clash, in order of position. |
| `directory.clashing_with(code)` | Returns the channels that a code clashes with, in constant time. |
| `CodeSet.of(codes)`, `CodeSet()` | Make a set, which has `has`, `add`, `union`, `intersection`, `complement`, `overlaps`, `is_empty`, `size`, `first` and `codes`. |
| `set.mask`, `CodeSet.from_mask(mask)` | Convert to and from 128 bits. A code's bit is its position in `Code.all`. |
| `code.word()`, `decode(word)` | Convert between a code and its exact word. |
| `rotate(word, places)`, `invert(word)` | Rotate a word toward bit 0, or flip its 23 bits. |

Use `Code.parse` for a code from a file or a person, and don't read it as a decimal number first. `Code.from_number(25)` is the code 031, and not 025.

Listing the pairs of 10,000 random channels takes about 5 ms (bench/main.stet). But about one pair in 52 clashes, so 100,000 random channels have 96 million, which take 0.4 s and 1.5 GB. If they all use one code, just 20,000 channels take 3.2 GB. At those sizes, call `clashing_with` for one channel at a time.

## What's proved
- Every code's alias set contains that code, and if one code aliases another then the second aliases the first.
- A code's alias set has exactly the codes whose words are a rotation of its own, inverted or not. The build tries every pair of codes. `inverse` returns the set's one other code.
- A rotation moves each bit to the right place, and never sets a bit above bit 22. `invert` flips all 23 bits.
- Two channels are flagged exactly when their alias sets share a code, which is exactly when one aliases the other. Each pair is listed once, in order. `clashing_with` finds just the channels that clash, too.
- `from_number` returns a code for its own number and for no other Int, and `decode` for its own word and no other.
- `parse` returns a code exactly when the text is all octal digits, and they spell its number. There may be any number of leading zeros.
- A set has a code exactly when that code's bit is set in its mask. `from_mask` refuses just the masks that have any of bits 104 to 127, and keeps every other one as it is, so any set reads back from its mask.
- A set's `of`, `add`, `union`, `intersection`, `complement`, `overlaps`, `is_empty`, `size` and `==` agree with its `has`. `codes` lists each of its codes once, in rising order, and `first` is the lowest.
- Every call ends, and none panics once it has its arguments (see the check on a `Word`, below). A call can still run out of memory.

The proofs take the list of codes and `code.word()` as given, so they'd still hold if a code or its word were wrong. They also assume the claims of Stet's standard library.

## What's only tested
- That the list has the 104 codes that the tests spell out, and that each has the right Golay word and prints as its three digits. These are tried on all 104 codes.
- How a set is printed, which is tried on a set of each size and on generated sets.
- That a directory of a million channels works, and that its lookups stay fast (test/large.stet). The times above are only measured.

The list of codes hasn't been compared with a copy of the standard (see NOTES.md).

## What's checked at run time
A `Word` is checked for 23 bits where the caller makes it, and a larger number panics there. That includes passing a plain `u32` to `decode`, `rotate` or `invert`, which compiles. So use `Word.of(number)` for outside input, which returns none instead.
