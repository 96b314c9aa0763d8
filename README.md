# dcs

This Stet package is for programs that help people coordinate repeaters and program radios. Those people keep directories of nearby channels, each with one of the 104 standard digital squelch (DCS) codes. The package finds the channels that can open each other's squelch, and gives them codes that can't.

Having different codes isn't enough. A radio sends its code as a 23-bit word, over and over, so a receiver may see that word rotated, or inverted if its polarity is the opposite. The codes that it could then be taken for are its *aliases*. They come in 52 pairs, such as 023 and 047.

## Flag and repair a directory
Make a project, and add the package to it:

```sh
stet new channels tool empty
cd channels
stet add PATH/TO/THIS/FOLDER radio/dcs
```

Put this in src/main.stet:

```stet
import radio/dcs { Code, Directory, Site }

// A site that's 12.5 kHz wide, along 105 W, with a reach of 50 km.
fn site_at(latitude: Int, frequency: Int = 146_940_000) -> Site {
  Site(frequency, 12_500, latitude, -105_000_000, 50_000)
}

fn main() {
  Console.print("023 can be taken for {Code.d023.aliases()}")

  var directory = Directory()
  directory.add_at(:d023, site_at(40_000_000))
  directory.add_at(:d047, site_at(40_500_000))  // This is 56 km away.
  directory.add_at(:d023, site_at(45_000_000))  // This is out of range of both.

  // Channel 1 is a repeater's output. This is its input, which has to keep the same code.
  directory.add_at(:d047, site_at(40_500_000, frequency: 146_340_000))
  directory.link(1, 3)

  for pair in directory.flagged_pairs() {
    Console.print("channels {pair.first} and {pair.second} are flagged")
  }

  repair = directory.repair()
  for change in repair.changes {
    Console.print("channel {change.position} is now {change.new_code}")
  }

  for position in repair.stuck { Console.print("channel {position} has no free code") }

  if directory.free_codes_at(site_at(40_200_000)).first() is some(code) {
    Console.print("a new channel can use {code}")
  }
}
```

Then `stet run src/main.stet` prints:

```text
023 can be taken for {023, 047}
channels 0 and 1 are flagged
channel 1 is now 025
channel 3 is now 025
a new channel can use 026
```

demo/main.stet does the same job for a few named channels, with codes that it reads from text. In this package's folder, build it with `stet build demo/main.stet -o tmp/demo`, and run `tmp/demo`.

## The rules
Each channel is known by its *position*, which counts from 0. It has a code, and it may have a *site*, which gives its frequency, width, place and reach.

Two channels with the same code can be *linked*, such as a repeater's input and output. Each is then the other's *partner* for good, and recoding either recodes both.

Two channels with sites are *neighbors* when both of these hold:
- Their frequencies differ by less than half the sum of their widths.
- Their great-circle distance, on a sphere of radius 6,371 km, is at most the sum of their reaches. Within a meter of that limit the answer may go either way, but it's always the same for the same two sites.

A channel with no site is everyone's neighbor. But partners are never each other's neighbors, whatever their sites, so they never count against each other. A lookup for a proposed channel still finds both.

Two codes *clash* when their alias sets share a code. Two channels are *flagged* when they're neighbors and their codes clash. A code is *free* for a channel if recoding to it would leave that channel, and any partner, flagged with none. So partners have the same free codes.

A *repair* passes through the channels in order of position, and each sees the changes so far. One that's flagged with an earlier channel gets its lowest free code, counting its later neighbors too. Its partner changes with it, even if that comes earlier, and both are listed as changed. If no code is free, it keeps its own. The repair then makes another pass from position 0, and so on until one changes nothing. The *stuck* channels are those that are still flagged with an earlier one when it returns. None of them has a free code, so a second repair changes nothing.

**Give channels sites where you can.** One with no site takes its code and that code's alias away from all the others, and there are only 52 such pairs. So about fifty channels with no site can leave no code free for anyone, and then a repair changes nothing.

## The calls
| Call | What it does |
|-|-|
| `Code.d023`, `Code.all` | Name one standard code, or list them all. |
| `Code.parse("023")`, `Code.from_number(0o23)` | Return a code, or none if it isn't standard. Codes are octal. |
| `code.aliases()`, `code.inverse()` | Return its alias set, or the one other code in that set. |
| `code.clashes_with(other)` | Says whether their alias sets share a code. |
| `Site(frequency, width, latitude, longitude, reach)` | Makes a site, whose fields have those names, or fails with a `SiteError` that names the first number that's out of range. |
| `Directory.of(codes)`, `Directory()`, `directory.add(code)` | Build a directory of channels with no sites. |
| `directory.add_at(code, site)` | Adds a channel with a site. |
| `directory.codes`, `directory.site_of(position)` | Read back the codes, or a channel's site, which is none if it has none. |
| `directory.flagged_pairs()` | Lists each flagged pair, in order of position. |
| `directory.clashing_with(code)` | Returns the channels that a code with no site would be flagged with, in rising order and constant time. |
| `directory.clashing_at(code, site)` | Lists those that it would be flagged with at a site, in rising order. |
| `directory.free_codes_at(site)`, `directory.free_codes_for(position)` | Return the set of free codes for a proposed channel, or for one that's in the directory. |
| `directory.recode(position, code)` | Changes a channel's code, and its partner's, even to one that isn't free. |
| `directory.link(one, other)` | Links two channels, and removes their own flag if they had one. It changes no code. It fails with the first of these that applies, and then changes nothing: `NoSuchChannel`, or a `LinkError` that's `same_channel`, `has_partner(position)` or `codes_differ`. |
| `directory.partner_of(position)` | Returns the position of a channel's partner, or none if it has no link. |
| `directory.repair()` | Repairs the directory. It returns the `changes` (`position`, `old_code`, `new_code`) and the `stuck` positions, both in rising order. |
| `CodeSet.of(codes)`, `CodeSet()` | Make a set, which has `has`, `add`, `union`, `intersection`, `complement`, `overlaps`, `is_empty`, `size`, `first` and `codes`. |
| `set.mask`, `CodeSet.from_mask(mask)` | Convert to and from 128 bits. A code's bit is its position in `Code.all`. |
| `code.word()`, `decode(word)` | Convert between a code and its exact word. |
| `rotate(word, places)`, `invert(word)` | Rotate a word toward bit 0, or flip its 23 bits. |

A call that takes a site also takes `none`, for a channel with no site. One that takes a position fails with `NoSuchChannel` if there's no such channel, and changes nothing.

| A site's number | Its unit | Its range |
|-|-|-|
| `frequency` | Hertz | 1 to 100,000,000,000 |
| `width` | Hertz | 1 to 1,000,000 |
| `latitude` | Millionths of a degree north | -90,000,000 to 90,000,000 |
| `longitude` | Millionths of a degree east | -180,000,000 to 180,000,000 |
| `reach` | Meters | 1 to 1,000,000 |

Use `Code.parse` for a code from a file or a person, and don't read it as a decimal number first. `Code.from_number(25)` is the code 031, and not 025.

## Times and limits
bench/main.stet measures these times. Build it with `stet build bench/main.stet -o tmp/bench`, and run `tmp/bench`, or `tmp/bench slow` for the cases that take seconds. Unless a row says otherwise, the channels have random codes and are spread across a continent on 1,000 frequencies, each 12.5 kHz wide and reaching 50 km.

| The directory | Flagging | Repair |
|-|-|-|
| 100,000 channels, with random codes or all with one | 0.1 to 0.3 s | 0.1 to 0.3 s |
| 100,000 with the largest width and reach | 7 to 10 s | About 2 s |
| The same, with all their bands overlapping | 40 to 50 s | 3 to 5 s |
| 100,000 with many near misses, as described below | 18 to 30 s | 10 to 24 s |
| A million channels | 4 to 9 s | 4 to 9 s |
| A million that all have one code | About 13 s | About 2 minutes |

Adding 100,000 channels with sites takes up to about 0.2 s, and adding a million takes 2 to 3 s.

The time grows with how many neighbors and *near misses* the channels have. A near miss is a channel whose band overlaps, and that's out of reach but within about twice the sum of the two reaches. With few of either, 100,000 channels take a few seconds at most, even if they're all short-range ones on one frequency. A few very wide channels among many narrow ones may take longer.

**Many near misses are slow, even if almost nothing is flagged.** The table's case has 50,000 narrow channels at one place, each reaching 1,000 km. Another 50,000 are wide enough to overlap all of their bands, and reach 100 m from 1,100 to 1,350 km away. Only about 100 pairs are flagged.

**A repair of a million channels that all have one code takes minutes,** since each change takes time in proportion to how many channels have its old and new codes.

**Listing the pairs of channels with no sites can take gigabytes.** For 10,000 random channels it takes under 10 ms. But about one pair in 52 is flagged, so 100,000 random channels have 96 million, which take 0.5 s and 1.5 GB. If they all use one code, just 20,000 channels take 3.2 GB. At those sizes, call `clashing_with` for one channel at a time.

## What's proved
The claims use this page's words. To check one, read `would_be_flagged` and `are_flagged` at the top of flag.stet, and `is_free_at` and `is_free_for` at the top of free_code.stet. Your own proofs can use them too.

- Every code's alias set contains that code, and if one code aliases another then the second aliases the first.
- A code's alias set has exactly the codes whose words are a rotation of its own, inverted or not. The build tries every pair of codes. `inverse` returns the set's one other code.
- A rotation moves each bit to the right place, and never sets a bit above bit 22. `invert` flips all 23 bits.
- A site is refused exactly when a number is out of range, for the first such number. Otherwise it keeps all five, and a channel's site reads back as it was added.
- Being neighbors is the same in both orders, and sites whose bands are apart or only touch are never neighbors.
- Two channels are flagged exactly when they're neighbors and their codes clash. Codes clash exactly when their alias sets share a code, which is exactly when one aliases the other. The rule for flags holds after any recoding too, and partners are never flagged with each other. Each pair is listed once, in order. `clashing_with` and `clashing_at` find just the channels that would be flagged, in rising order.
- A code is free for a channel exactly when recoding to it would leave that channel, and any partner, flagged with none, so taking one never makes a new flagged pair. It's free for a proposed channel exactly when that would be flagged with none.
- Two linked channels always have the same code, and each is the other's only partner. Only `link` makes a link, and no call undoes one.
- Linking removes the partners' own flag, and changes no other flag, and no code or site. It's refused exactly when a position doesn't exist, the two are the same, either has a partner, or their codes differ. The refusal names the first of those that applies, and nothing changes.
- Recoding changes that channel's code and its partner's, and no other code or site. A position is refused exactly when it doesn't exist, and then nothing changes.
- A repair ends with the codes that the passes described above give, with links or without, and changes no site or link. It returns just the changes that it made, and the stuck channels, both in rising order.
- A repair never makes a new flagged pair, and a channel that it recodes ends up flagged with none. Afterward, a channel is stuck exactly when it's flagged with an earlier one, and no stuck channel has a free code. So a second repair changes nothing.
- `from_number` returns a code for its own number and for no other Int, and `decode` for its own word and no other.
- `parse` returns a code exactly when the text is all octal digits, and they spell its number. There may be any number of leading zeros.
- A set has a code exactly when that code's bit is set in its mask. `from_mask` refuses just the masks that have any of bits 104 to 127, and keeps every other one as it is, so any set reads back from its mask.
- A set's `of`, `add`, `union`, `intersection`, `complement`, `overlaps`, `is_empty`, `size` and `==` agree with its `has`. `codes` lists each of its codes once, in rising order, and `first` is the lowest.
- Every call ends, and none panics once it has its arguments (see the check on a `Word`, below). A call can still run out of memory.

These rules rest on two things that are only tested: that the codes and their words are right, and that two sites count as neighbors just when their bands overlap and their reaches meet. A mistake in either could give wrong flags, free codes and repairs, and the proofs would still hold. The proofs also assume the claims of Stet's standard library.

## What's only tested
- The list has the 104 codes that the tests spell out, and each has the right Golay word and prints as its three digits. These are tried on all 104 codes.
- Two sites are neighbors just when the rule says so. Distances are compared with the haversine formula on over 15,000 pairs of places, including the poles and the date line, at sums of reaches as close as 5 cm to the limit. Whole directories are compared with a plain model (tests/plain.tests).
- A directory of 100,000 channels with sites is flagged and repaired in seconds (test/continent.stet), and 50,000 linked repeaters are repaired in seconds (test/repeaters.stet).
- With few neighbors, 100,000 channels are as quick at short range (test/short_range.stet) and in ten drawn mixes of reach and width (test/sparse.stet). A repair that needs 50,000 passes takes seconds at most (test/chain.stet).
- A set prints as its codes in rising order. That's tried on a set of each size and on generated sets.
- A directory of a million channels with no sites can be built, and its lookups stay fast (test/large.stet). The times above are only measured.

The list of codes hasn't been compared with a copy of the standard, and nor have their words.

## What's checked at run time
A `Word` is checked for 23 bits where the caller makes it, and a larger number panics there. That includes passing a plain `u32` to `decode`, `rotate` or `invert`, which compiles. So use `Word.of(number)` for outside input, which returns none instead.
