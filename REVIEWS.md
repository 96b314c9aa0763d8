# Reviews

The owner has since settled items 1 to 10 below. README.md and NOTES.md say what holds today.

## 2027-01-07, at 4c4aeaf: no bug found

**Tried,** from a program that adds the package, against a separate model in Python. All 347,935 answers matched.
- The words and aliases of all 104 codes, odd text and numbers for codes, and rotations by the extreme Ints.
- 60,000 pairs of places, including the poles and the date line, with reaches just over and just under the limit.
- 1,500 random runs of adding, linking, recoding, lookups and repeated repairs, with crowds, touching bands, channels with no site, and bad positions.

README.md's example and the demo also ran as described. Directories of 100,000 channels were timed across a continent, across the world, in cities and at one spot. With ordinary sites on 1,000 frequencies, a call took at most 4 s. With the largest width and reach, flagging took 8 s, and 32 s if all the bands overlapped. Only item 5 was slower.

**For the owner to decide.** README.md or NOTES.md allows each of these, but each could hurt a user. Unless it says otherwise, a site is 12,500 Hz wide, at 40 N 105 W, with a reach of 50 km.

1. **A repair gives up on a repeater if either of its channels has no site.** Take `Directory.of([:d023, :d047, :d047])` and link 1 and 2. A repair changes nothing, 1 and 2 are stuck, and both still clash with 0. Moving them to 025 would leave only the pair (1, 2). Unlinked, every clash is repaired. `link` gives no warning, and a link is for good. Should partners count against each other? This is NOTES.md's second question.
2. **Using a linked channel's free code can make a new clash.** Channels 0 and 1 have 023 on 146.94 MHz, and 2 and 3 have 023 and 025 on 146.34 MHz. Link 1 and 2. The first of `free_codes_for(1)` is 025, and after `recode(1, :d025)` the pair (2, 3) is flagged. Should it leave out the codes that clash at the partner's site, as a repair does?
3. **A repair departs from the ticket on links.** In item 2's directory, before the recoding, it gives 1 and 2 the code 026. The ticket's words give 025, which would make the new pair (2, 3). This is NOTES.md's first question, and the choice made looks the safer one.
4. **A channel can be reported as stuck when nothing is flagged.** Channel 0 has 023 on 146.94 MHz. On that frequency too, 1 to 51 are at 41.3 N, with one code from each other alias pair, and 52 has 023 at 40.5 N. Channels 53 and 54 have 023 on 146.34 MHz. Link 0 and 54. A repair moves those two to 025 and leaves no pair flagged, but lists 52 as stuck. Should it drop such a channel from the list?
5. **Many short-range channels on one frequency are slow, though few are neighbors.** Spread 100,000 at random over 39 to 41 N and 104 to 106 W, on one frequency, each reaching 200 m. With random codes, 1,259 pairs are flagged, and flagging and repair take 25 s each. If all have 023, they take 45 to 60 s each, where 20,000 take under 2 s. That's longer than any time in README.md, which doesn't say that channels 100 km apart count as "near". It isn't listed as a bug, since seconds were promised only for 1,000 frequencies across a continent. Do real directories get this dense?

## 2027-01-07, second review, at 9eb282e: no bug found

**Tried,** where the first review didn't look:
- The promises about earlier versions. With no links, 3,000 random directories gave the same pairs, free codes and repairs as at a8a9830, before links. No public call has been lost since 26222e7, before sites. A program written for that version still builds and gives the same counts, and both kinds of directory are about as fast as they were.
- Breaking the package's rules from outside, by editing a site, a mask, `codes` or a lookup's result, or by recoding while reading a lookup. The compiler refused each.
- Copies of a directory, recoded and repaired in several tasks, which left the original alone. Also sites made at build time and at run time, which were equal, and the refusals' messages.
- Repeaters entered three times or in crossed order, and a code with 50 million leading zeros.
- 100,000 channels with a tenth or a half lacking a site, with half on one frequency, and in falling order of frequency. A call took at most about 5 s. Only items 9 and 10 were slower.

**For the owner to decide.** The numbers go on from the first review's, and sites have the same defaults.

6. **A stuck channel can have a free code by the time the repair returns, with no links.** Channels 0, 1 and 2 have 023 at 40 N, 025 at 39.2 N and 023 at 40.5 N. Channels 3 to 52 are at 41.3 N, with one code from each of the other 50 alias pairs, and 53 has 025 at 40 N. All are on one frequency. A repair moves 53 to 026, and lists 2 as stuck. But `free_codes_for(2)` is then {025, 244}, and a second repair clears the last pair. The ticket asks for one pass, so that's right, but README.md's example and the demo print that 2 "has no free code". Should they suggest repairing again until nothing changes?
7. **Item 3's choice can leave a clash that the ticket's words would clear.** On 146.94 MHz, channels 0 to 51 have one code from each alias pair, in rising order, and 52 has 023. Channels 53 and 54 have 023 on 146.34 MHz. Link 52 and 54. A repair changes nothing, 52 and 54 are stuck, and (0, 52) and (53, 54) stay flagged. By the ticket's words, 52 and 54 get 025 and none is stuck, but the new pair (1, 52) is flagged. So the first question in NOTES.md decides whether a repeater is repaired at all, as well as which code it gets.
8. **A few dozen channels with no site can stop every repair.** Channels 0 and 1 have 023 and 047 at one site. Add 51 with no site, with one code from each other alias pair. A repair changes nothing, and 1 is stuck. In a directory of 100,000 random codes where a tenth have no site, it changed none and listed 99,496 as stuck. That follows from the rules, but it's what someone would meet while giving sites to an old directory. Should README.md warn of it?
9. **A few wide channels slow down the rest, even from a distant band.** Put 100,000 channels with 023 across the United States, on 1,000 frequencies from 144 MHz, each 1 kHz wide and 1 kHz apart. Flagging and repair take 0.1 and 0.2 s. Add 200 with the largest width and reach, 1 MHz apart from 10 GHz, which are nobody's neighbors. The answers' sizes are the same, and each call takes 16 s. At 12.5 kHz each takes about 2 s, so it isn't listed as a bug. README.md says only that the time grows with the channels that are near in both place and frequency.
10. **Repair is slow on a million channels that all have one code.** Across the United States, on 1,000 frequencies 12.5 kHz apart, flagging takes 5 s, and a repair takes 62 s for its 536,985 changes. Then recoding each channel takes 39 s in all. With random codes, each of those takes under 4 s. That's ten times the promised size, though README.md says that a directory of a million channels works. Its test of that has no sites, repair or recoding.
