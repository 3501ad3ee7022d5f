# Reviews

## 2027-01-06, at e255a10

### What I tried
- 4,000 random sets of up to nine lots, against a separate model that goes a day at a time. They had
  blanks, loops, blends, unidentified varieties, bags, cages and `bloom_days`, across leap days and
  new year. Every grade and exit code agreed, and so did the neighbor lines of one `--lot` in each.
  The model took NOTES.md's side on its two open questions.
- Odd and extreme numbers, dates and names, both ends of the calendar, CR and CR LF, byte-order marks,
  UTF-16, stray quotes, files joined, swapped or cut short, links, pipes and a full disk. No panics.
- Size: 25,000 lots of 20 species took 0.8 s. 100,000, a quarter with no end, took 35 s with
  `bloom_days`. 10,000 in one bed, none with an end, took 6.6 s, or 7.7 s with `bloom_days`.

### Bugs
**1. Two ditto marks in the isolation file give one species another's numbers, and crossed seed is
CLEAN.**

    species,source,distance_m
    bean,handbook,6
    squash,",800
    lettuce,",3

    lot,parents,species,variety,x_m,y_m,bloom_start,bloom_end
    A,,squash,Delicata,0,0,2024-07-01,2024-07-31
    B,,squash,Zucchini,20,0,2024-07-01,2024-07-31
    C,,bean,Red,0,9,2024-07-01,2024-07-31

- Right: A and B are FLAGGED, since they bloomed together 20 m apart, within 800 m (rule 1). Or the
  file is refused, as a lots file like it is.
- Seen: all three are CLEAN, with exit code 0 and no warning. With `handbook` in place of the marks, A
  and B are FLAGGED. NOTES.md says that a hidden row "shows as a missing distance", but nothing shows.

The same goes for the two newer columns, where they're added after a column of notes:
- Under `species,distance_m,source,cage_works`, write `corn,1600,",no` and `squash,800,",yes`. Two corn
  varieties that bloomed together 2 m apart, one of them caged, should be FLAGGED. Both are CLEAN.
- Under `species,distance_m,source,bloom_days`, write `bean,6,",60` and `pea,6,",21`. One bean has just
  a start, 2024-07-01. Another variety 2 m away bloomed from 2024-08-02 to 2024-08-31, inside the 60
  days, and should be UNKNOWN. It's CLEAN.

**2. Ditto marks still hide a planting if the lots file has a space after each comma.** The distance
for beans is 6 m.

    garden, lot, parents, species, variety, x_m, y_m, bloom_start, bloom_end
    home, A, , bean, Red, 0, 0, 2024-07-01, 2024-07-31
    ", B, , bean, White, 2, 0, 2024-07-01, 2024-07-31
    ", C, A, bean, Red, 0, 0, 2025-07-01, 2025-07-31

- Right: all three are FLAGGED (rules 1 and 2), as they are with `home` in place of the marks. Or the
  file is refused. NOTES.md exempts such lines from the check for ditto marks, but the program accepts
  files typed this way, and no owner would want a planting dropped without a word.
- Seen: A and C are CLEAN, B isn't in the report, and the exit code is 0, with no warning.

Two rarer ways to lose the same planting B, with A CLEAN and exit code 0:
- `notes` is the last column. A's row has no spaces and ends in `,"`, and B's, next, has them and ends
  in `, "`.
- No row has spaces after its commas. The header ends in `,"notes`, and B's row, the first, ends in
  `,pods 6"`.

### For the owner to decide
README.md or NOTES.md gives each of these rules, so they aren't counted as bugs. I tried each, and each
could hurt. The distance is 6 m, and neighbors are within it.

1. **Should a date that's worked out from `bloom_days` raise a flag?** With 60, Red has just a start,
   2024-07-01, and White bloomed from 2024-07-02 to 2024-07-31. Both are UNKNOWN, with "too little is
   recorded to tell", though a cross is all but sure. The ticket's "use that" can be read to flag them.
   This is NOTES.md's first open question.
2. **Should there be a warning when the records show that `bloom_days` is too small?** With 60, Red
   bloomed for 122 days in 2023. Its child has just a start, 2024-06-01, and White beside it, from
   2024-08-02, is CLEAN.
3. **Should a variety with no letter or digit be refused?** Two varieties bloomed together, and each is
   written as a ditto mark, which a spreadsheet saves as `""""`. They count as one variety, and are
   CLEAN. So are two that are written `??`.
4. **Should two varieties caged at the very same spot be in doubt?** Both are at 0,0 with `caged` as
   `yes`, which suggests one cage. Both are CLEAN.
5. **Should a note with a line of numbers stop the run?** A properly quoted note, `pods per plant:` and
   then `12,14,9,11,13,12,10,15,8,9` on its second line, is refused with "a quote mark makes the next
   row part of this one".

Earlier tickets settled these three, which also give a doubtful CLEAN:
- A `bean` beside another variety that's typed as `beans` is CLEAN. With `--lot`, the exit code is 0, and
  the missing distance that README.md says to watch for isn't shown.
- A lot is CLEAN beside one whose year was mistyped, even where that one "began to bloom" too early.
- A Red is CLEAN beside a Red that was sown from a blend of Red and White.
