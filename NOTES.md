# Notes

## Open questions
- **Who is a neighbor?** SPEC.md has "directories of the channels nearby", with no distances or frequencies. So any two channels of one directory are neighbors, and not only those that are listed next to each other. A caller who knows that some channels can't hear each other keeps them in separate directories, or asks about one pair at a time.
- **Which 104 codes, and which words?** SPEC.md lists neither. These are the usual 104 from 023 to 754, and their Golay (23, 12) words with the generator 0xC75, so 023 is 0x763813. They were written down without a copy of the standard at hand, so check the list against a radio's manual.
- **May a word be both inverted and rotated?** SPEC.md says "rotated or inverted". Here it may be both, since a receiver doesn't know where a word starts. No standard code turns into another by just one of the two, so the other reading would find no aliases at all.

## Rules that must always hold
1. A code's alias set has exactly the standard codes that its word can be taken for, when it's rotated, inverted or both.
2. Every code's alias set contains that code.
3. If one code aliases another, then the second aliases the first.
4. A rotation of a 23-bit word never sets a bit above bit 22.
5. Two neighbors are flagged exactly when their alias sets share a code.
6. A number, a text or a word gives a code exactly when it's that code's own. Nothing wraps round or is corrected into a code.
7. A mask is refused exactly when it has a bit that stands for no code. Any other mask is kept as it is.

## Other rules
- Two neighbors with the same code are flagged, since their alias sets are the same. A channel is never paired with itself, but `clashing_with` a channel's own code includes that channel.
- An alias set has only standard codes. 023 also rotates into 340 and 766, which are left out.
- An alias is an exact match. A receiver that corrects wrong bits isn't modeled.
- A code's text is octal digits alone, and it may have any number of leading zeros, or none. Spaces, signs and a radio's "D023N" or "D023I" are refused. Polarity isn't recorded, so a clash is flagged whichever polarity each channel uses.
