# Notes

## Rules that must always hold
1. A code's alias set has exactly the standard codes that its word can be taken for, when it's rotated, inverted or both. So it contains that code, and if one code aliases another, then the second aliases the first.
2. A rotation of a 23-bit word never sets a bit above bit 22.
3. A number, a text or a word gives a code exactly when it's that code's own. Nothing wraps round or is corrected into a code.
4. A mask is refused exactly when it has a bit that stands for no code. Any other mask is kept as it is.
5. Two channels with sites are neighbors when their frequencies differ by less than half the sum of their widths, and their great-circle distance, on a sphere of radius 6,371 km, is at most the sum of their reaches. Within one meter of that limit either answer will do, but it's the same in both orders and in every call. A channel with no site is everyone's neighbor. Rule 8 has the one exception.
6. Two channels are flagged exactly when they're neighbors and their alias sets share a code, also after any recoding.
7. A code is free for a channel exactly when recoding to it would leave each channel that's recoded flagged with none.
8. Two linked channels are each other's only partner, for good. They always have the same code, so recoding either recodes both, and they have the same free codes. They're never each other's neighbors, whatever their sites. Linking changes no code, and no flag but the partners' own, which it removes.
9. A repair never makes a new flagged pair. A channel that it recodes ends up flagged with none. Afterward, a channel is stuck exactly when it's flagged with an earlier one, and no stuck channel has a free code. So a second repair changes nothing.
10. A site's number that's out of range, or a position that doesn't exist, is refused. So is a link, for the first of these that applies: a position doesn't exist, the two are the same, either has a partner, or their codes differ, even if they're aliases. A refusal never crashes, and changes nothing.
11. Where each of 100,000 channels has few neighbors and few near misses, flagging and repair each take a few seconds at most, whatever the reaches and frequencies. A near miss is a channel whose band overlaps, and that's out of reach but within about twice the sum of the two reaches. Many near misses are allowed to be as slow as that many neighbors. A few very wide channels among many narrow ones are allowed to be slower too.

## Other rules
- The codes are the usual 104 from 023 to 754, and their words are Golay (23, 12) words with the generator 0xC75, so 023 is 0x763813. It also rotates into 340 and 766, which aren't standard.
- An alias is an exact match. A receiver that corrects wrong bits isn't modeled.
- Polarity isn't recorded, since a radio may be wired in reverse. So a radio's "D023N" or "D023I" is refused as a code's text, and a pair is flagged whichever polarity each channel uses.
- A channel is never paired with itself, but a lookup of a channel's own code and site includes that channel.
- If both of a link's positions don't exist, or both have partners, the refusal names the one that was given first.
- 180 E and 180 W are different sites, though they're at one place, and so are two longitudes at a pole.
