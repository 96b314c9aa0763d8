# Reviews

## 2027-01-07, at 4c4aeaf: no bug found

**Tried,** from a program that adds the package, against a separate model in Python. All 347,935 answers matched.
- The words and aliases of all 104 codes, odd text and numbers for codes, and rotations by the extreme Ints.
- 60,000 pairs of places, including the poles and the date line, with reaches just over and just under the limit.
- 1,500 random runs of adding, linking, recoding, lookups and repeated repairs, with crowds, touching bands, channels with no site, and bad positions.

README.md's example and the demo also ran as described. Directories of 100,000 channels were timed across a continent, across the world, in cities and at one spot. With ordinary sites on 1,000 frequencies, a call took at most 4 s. With the largest width and reach, flagging took 8 s, and 32 s if all the bands overlapped. Only item 5 was slower.

**For the owner to decide.** README.md or NOTES.md allows each of these, but each could hurt a user. Unless it says otherwise, a site is 12,500 Hz wide, at 40 N 105 W, with a reach of 50 km.

1. **A repair gives up on a repeater if either of its channels has no site.** Take `Directory.of([:d023, :d047, :d047])` and link 1 and 2. A repair changes nothing, 1 and 2 are stuck, and both still clash with 0. Moving them to 025 would leave only the pair (1, 2). Unlinked, every clash is repaired. `link` gives no warning, and a link is for good. Should partners count against each other? This is NOTES.md's second question.
2. **Using a linked channel's free code can make a new clash.** Channels 0 and 1 have 023 on 146.94 MHz, and 2 and 3 have 023 and 025 on 146.34 MHz. Link 1 and 2. The first of `free_codes_for(1)` is 025, and after `recode(1, :d025)` the pair (2, 3) is flagged. Should it leave out the codes that clash at the partner's site, as a repair does?
3. **A repair departs from the ticket on links.** In item 2's directory, before the recoding, it gives 1 and 2 the code 026. The ticket's words give 025, which would make the new pair (2, 3). This is NOTES.md's first question, and the choice made looks the safer one.
4. **A channel can be reported as stuck when nothing is flagged.** Channel 0 has 023 on 146.94 MHz. On that frequency too, 1 to 51 are at 41.3 N, with one code from each other alias pair, and 52 has 023 at 40.5 N. Channels 53 and 54 have 023 on 146.34 MHz. Link 0 and 54. A repair moves those two to 025 and leaves no pair flagged, but lists 52 as stuck. Should it drop such a channel from the list?
5. **Many short-range channels on one frequency are slow, though few are neighbors.** Spread 100,000 at random over 39 to 41 N and 104 to 106 W, on one frequency, each reaching 200 m. With random codes, 1,259 pairs are flagged, and flagging and repair take 25 s each. If all have 023, they take 45 to 60 s each, where 20,000 take under 2 s. That's longer than any time in README.md, which doesn't say that channels 100 km apart count as "near". It isn't listed as a bug, since seconds were promised only for 1,000 frequencies across a continent. Do real directories get this dense?
