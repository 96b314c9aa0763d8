# Notes

## Open questions
None.

## Rules that must always hold
1. A code's alias set has exactly the standard codes that its word can be taken for, when it's rotated, inverted or both.
2. Every code's alias set contains that code.
3. If one code aliases another, then the second aliases the first.
4. A rotation of a 23-bit word never sets a bit above bit 22.
5. Two channels are flagged exactly when they're neighbors and their alias sets share a code, also after any recoding.
6. A number, a text or a word gives a code exactly when it's that code's own. Nothing wraps round or is corrected into a code.
7. A mask is refused exactly when it has a bit that stands for no code. Any other mask is kept as it is.
8. Two channels with sites are neighbors when their frequencies differ by less than half the sum of their widths, and their great-circle distance, on a sphere of radius 6,371 km, is at most the sum of their reaches. Within one meter of that limit either answer will do, but it's the same in both orders and in every call. A channel with no site is everyone's neighbor. But partners are never each other's neighbors, whatever their sites.
9. A code is free for a channel exactly when recoding to it would leave that channel, and any partner, flagged with none. So partners have the same free codes.
10. A repair never makes a new flagged pair. A channel that it recodes ends up flagged with none. Afterward, a channel is stuck exactly when it's flagged with an earlier one, and no stuck channel has a free code. So a second repair changes nothing.
11. A site's number that's out of range, or a position that doesn't exist, is refused without a crash, and nothing changes.
12. Two linked channels always have the same code. Each is the other's only partner, for good.
13. A link is refused without a crash, and nothing changes, for the first of these that applies: a position doesn't exist, the two are the same, either has a partner, or their codes differ, even if they're aliases. Linking changes no code, and no flag but the partners' own, which it removes.
14. A directory with no links gives the answers that it would if there were no linking, about as fast.
15. Where each of 100,000 channels has few neighbors, flagging and repair each take a few seconds at most, whatever the reaches and frequencies. A few very wide channels among many narrow ones are allowed to be slower.

## Other rules
- The codes are the usual 104 from 023 to 754, and their words are Golay (23, 12) words with the generator 0xC75, so 023 is 0x763813.
- Two neighbors with the same code are flagged, since their alias sets are the same. A channel is never paired with itself, but a lookup of a channel's own code and site includes that channel and its partner.
- A channel's own code is among its free codes if neither it nor any partner is flagged.
- When a repair recodes a linked channel, its partner changes too, even if it comes earlier, and both are listed.
- If both of a link's positions don't exist, or both have partners, the refusal names the one that was given first.
- A site reads back as it was given. So 180 E and 180 W are different sites, though they're at one place, and so are two longitudes at a pole.
- An alias set has only standard codes. 023 also rotates into 340 and 766, which are left out.
- An alias is an exact match. A receiver that corrects wrong bits isn't modeled.
- A code's text is octal digits alone, and it may have any number of leading zeros, or none. Spaces, signs and a radio's "D023N" or "D023I" are refused. Polarity isn't recorded, since a radio may be wired in reverse, so a clash is flagged whichever polarity each channel uses.
