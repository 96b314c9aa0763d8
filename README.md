# dcs

A Stet package that finds which of the 104 standard digital squelch (DCS) codes can open each other's squelch. A radio sends its code as a 23-bit word, over and over, so a receiver may see that word rotated, or inverted if its polarity is the opposite. The codes that it could then be taken for are its *aliases*. They come in 52 pairs, such as 023 and 047.

Add the package to your project with `stet add PATH/TO/THIS/FOLDER radio/dcs`, and then:

```stet
import radio/dcs { Code, Directory, Site }

// A site that's 12.5 kHz wide, along 105 W, with a reach of 50 km.
fn site_at(latitude: Int, frequency: Int = 146_940_000) -> Site {
  Site(frequency, 12_500, latitude, -105_000_000, 50_000)
}

fn main() {
  Console.print("{Code.d023.aliases()}")  // {023, 047}

  var directory = Directory()
  directory.add_at(:d023, site_at(40_000_000))
  directory.add_at(:d047, site_at(40_500_000))  // This is 56 km away.
  directory.add_at(:d023, site_at(45_000_000))  // This is out of range of both.

  // Channel 1 is a repeater's output. This is its input, which has to keep the same code.
  directory.add_at(:d047, site_at(40_500_000, frequency: 146_340_000))
  directory.link(1, 3)

  for pair in directory.flagged_pairs() {
    Console.print("channels {pair.first} and {pair.second} clash")  // channels 0 and 1 clash
  }

  repair = directory.repair()
  for change in repair.changes {
    // This prints "channel 1 is now 025", and then "channel 3 is now 025".
    Console.print("channel {change.position} is now {change.new_code}")
  }

  for position in repair.stuck { Console.print("channel {position} has no free code") }

  if directory.free_codes_at(site_at(40_200_000)).first() is some(code) {
    Console.print("a new channel can use {code}")  // a new channel can use 026
  }
}
```

Each channel is known by its position, which counts from 0. Two channels are *flagged* when they're neighbors and their alias sets share a code. Two with sites are *neighbors* when both of these hold:
- Their frequencies differ by less than half the sum of their widths.
- Their great-circle distance, on a sphere of radius 6,371 km, is at most the sum of their reaches. Within a meter of that limit the answer may go either way, but it's always the same for the same two sites.

A channel with no site is everyone's neighbor but its partner's. A code is *free* for a channel if recoding to it would leave that channel, and any partner (see below), flagged with none.

A repair passes through the channels in order of position, and each sees the changes so far. One that's flagged with an earlier channel gets its lowest free code, counting its later neighbors too. If none is free, it keeps its code. The repair then makes another pass from position 0, and so on until one changes nothing. The *stuck* channels are those that are still flagged with an earlier one when it returns. None of them has a free code, so a second repair changes nothing.

Two channels with the same code can be *linked*, such as a repeater's input and output. Each is then the other's *partner* for good, and recoding either recodes both. So they have the same free codes. A repair recodes both too, even if the partner comes earlier, and lists both as changed.

Partners are never each other's neighbors, whatever their sites. So they're never flagged with each other, and never count against each other. A lookup for a proposed channel still finds both.

**Give channels sites where you can.** One with no site takes its code and that code's alias away from all the others, and there are only 52 such pairs. So about fifty channels with no site can leave no code free for anyone, and then a repair changes nothing.

demo/main.stet does the whole job for a few named channels, including a linked repeater, with codes that it reads from text. Build it with `stet build demo/main.stet -o tmp/demo`, and run `tmp/demo`.

| Call | What it does |
|-|-|
| `Code.d023`, `Code.all` | Name one standard code, or list them all. |
| `Code.parse("023")`, `Code.from_number(0o23)` | Return a code, or none if it isn't standard. Codes are octal. |
| `code.aliases()`, `code.inverse()` | Return its alias set, or the one other code in that set. |
| `code.clashes_with(other)` | Says whether their alias sets share a code. |
| `Site(frequency, width, latitude, longitude, reach)` | Makes a site, whose fields have those names, or fails with a `SiteError` that names the first number that's out of range. |
| `Directory.of(codes)`, `Directory()`, `directory.add(code)` | Build a directory of channels with no sites. |
| `directory.add_at(code, site)` | Adds a channel with a site. |
| `directory.codes`, `directory.site_of(position)` | Read back the codes, or a channel's site, which is none if it has none. |
| `directory.flagged_pairs()` | Lists each flagged pair, in order of position. |
| `directory.clashing_with(code)` | Returns the channels that a code with no site would be flagged with, in rising order and constant time. |
| `directory.clashing_at(code, site)` | Lists those that it would be flagged with at a site, in rising order. |
| `directory.free_codes_at(site)`, `directory.free_codes_for(position)` | Return the set of free codes for a proposed channel, or for one that's in the directory. |
| `directory.recode(position, code)` | Changes a channel's code, and its partner's, even to one that clashes. |
| `directory.link(one, other)` | Links two channels, and removes their own flag if they had one. It changes no code. It fails with the first of these that applies, and then changes nothing: `NoSuchChannel`, or a `LinkError` that's `same_channel`, `has_partner(position)` or `codes_differ`. |
| `directory.partner_of(position)` | Returns the position of a channel's partner, or none if it has no link. |
| `directory.repair()` | Repairs the directory. It returns the `changes` (`position`, `old_code`, `new_code`) and the `stuck` positions, both in rising order. |
| `CodeSet.of(codes)`, `CodeSet()` | Make a set, which has `has`, `add`, `union`, `intersection`, `complement`, `overlaps`, `is_empty`, `size`, `first` and `codes`. |
| `set.mask`, `CodeSet.from_mask(mask)` | Convert to and from 128 bits. A code's bit is its position in `Code.all`. |
| `code.word()`, `decode(word)` | Convert between a code and its exact word. |
| `rotate(word, places)`, `invert(word)` | Rotate a word toward bit 0, or flip its 23 bits. |

A call that takes a site also takes `none`, for a channel with no site. One that takes a position fails with `NoSuchChannel` if there's no such channel, and changes nothing.

| A site's number | Its unit | Its range |
|-|-|-|
| `frequency` | Hertz | 1 to 100,000,000,000 |
| `width` | Hertz | 1 to 1,000,000 |
| `latitude` | Millionths of a degree north | -90,000,000 to 90,000,000 |
| `longitude` | Millionths of a degree east | -180,000,000 to 180,000,000 |
| `reach` | Meters | 1 to 1,000,000 |

Use `Code.parse` for a code from a file or a person, and don't read it as a decimal number first. `Code.from_number(25)` is the code 031, and not 025.

With 100,000 channels on 1,000 frequencies across a continent, each 12.5 kHz wide and reaching 50 km, flagging and repair take 0.1 to 0.3 s each (bench/main.stet), and adding them all takes about 0.2 s. The time grows with how many neighbors the channels have, so 100,000 short-range ones on one frequency are as quick. If every one has the largest width and reach, flagging takes 5 to 8 s and repair 2 s, and if all their bands overlap too, 30 to 40 s and 6 s.

A million channels across that continent take about 5 s a call with random codes. **If they all have one code, a repair takes one to two minutes,** since each change takes time in proportion to how many channels have its old and new codes.

With no sites, listing the pairs of 10,000 random channels takes about 5 ms. But about one pair in 52 clashes, so 100,000 random channels have 96 million, which take 0.4 s and 1.5 GB. If they all use one code, just 20,000 channels take 3.2 GB. At those sizes, call `clashing_with` for one channel at a time.

## What's proved
- Every code's alias set contains that code, and if one code aliases another then the second aliases the first.
- A code's alias set has exactly the codes whose words are a rotation of its own, inverted or not. The build tries every pair of codes. `inverse` returns the set's one other code.
- A rotation moves each bit to the right place, and never sets a bit above bit 22. `invert` flips all 23 bits.
- A site is refused exactly when a number is out of range, for the first such number. Otherwise it keeps all five, and a channel's site reads back as it was added.
- Being neighbors is the same in both orders, and sites whose bands are apart or only touch are never neighbors.
- Two channels are flagged exactly when they're neighbors and their alias sets share a code, which is exactly when one aliases the other. That holds after any recoding too, and partners are never flagged with each other. Each pair is listed once, in order. `clashing_with` and `clashing_at` find just the channels that would be flagged, in rising order.
- A code is free for a channel exactly when recoding to it would leave that channel, and any partner, flagged with none, so taking one never makes a new flagged pair. It's free for a proposed channel exactly when that would be flagged with none.
- Two linked channels always have the same code, and each is the other's only partner. Only `link` makes a link, and no call undoes one.
- Linking removes the partners' own flag, and changes no other flag, and no code or site. It's refused exactly when a position doesn't exist, the two are the same, either has a partner, or their codes differ. The refusal names the first of those that applies, and nothing changes.
- Recoding changes that channel's code and its partner's, and no other code or site. A position is refused exactly when it doesn't exist, and then nothing changes.
- A repair ends with the codes that the passes described above give, with links or without, and changes no site or link. It returns just the changes that it made, and the stuck channels, both in rising order.
- A repair never makes a new flagged pair, and a channel that it recodes ends up flagged with none. Afterward, a channel is stuck exactly when it's flagged with an earlier one, and no stuck channel has a free code. So a second repair changes nothing.
- `from_number` returns a code for its own number and for no other Int, and `decode` for its own word and no other.
- `parse` returns a code exactly when the text is all octal digits, and they spell its number. There may be any number of leading zeros.
- A set has a code exactly when that code's bit is set in its mask. `from_mask` refuses just the masks that have any of bits 104 to 127, and keeps every other one as it is, so any set reads back from its mask.
- A set's `of`, `add`, `union`, `intersection`, `complement`, `overlaps`, `is_empty`, `size` and `==` agree with its `has`. `codes` lists each of its codes once, in rising order, and `first` is the lowest.
- Every call ends, and none panics once it has its arguments (see the check on a `Word`, below). A call can still run out of memory.

These rules rest on two things that are only tested: that the codes and their words are right, and that two sites count as neighbors just when their bands overlap and their reaches meet. A mistake in either could give wrong flags, free codes and repairs, and the proofs would still hold. The proofs also assume the claims of Stet's standard library.

## What's only tested
- That the list has the 104 codes that the tests spell out, and that each has the right Golay word and prints as its three digits. These are tried on all 104 codes.
- That two sites are neighbors just when the rule says so. Distances are compared with the haversine formula on over 15,000 pairs of places, including the poles and the date line, at sums of reaches as close as 5 cm to the limit. Whole directories are compared with a plain model (tests/plain.tests).
- That 100,000 channels with sites are flagged and repaired in seconds (test/continent.stet), and that 50,000 linked repeaters are repaired in seconds (test/repeaters.stet).
- That 100,000 channels with few neighbors are as quick at short range (test/short_range.stet) and in ten drawn mixes of reach and width (test/sparse.stet), and that a repair which needs 50,000 passes takes seconds at most (test/chain.stet).
- How a set is printed, which is tried on a set of each size and on generated sets.
- That a directory of a million channels with no sites can be built, and that its lookups stay fast (test/large.stet). The times above are only measured.

The list of codes hasn't been compared with a copy of the standard, and nor have their words.

## What's checked at run time
A `Word` is checked for 23 bits where the caller makes it, and a larger number panics there. That includes passing a plain `u32` to `decode`, `rotate` or `invert`, which compiles. So use `Word.of(number)` for outside input, which returns none instead.
