# Reviews
The bugs below are fixed, and the owner has settled the questions. A blend of two unidentified lots is
in doubt, a second `--lot` is refused, and so is any cell with both a comma and a line break. The rest
stay as built.

## 2027-01-06, at e255a10

### What I tried
- 4,000 random sets of up to nine lots, against a separate model that goes a day at a time. They had
  blanks, loops, blends, unidentified varieties, bags, cages and `bloom_days`, across leap days and
  new year. Every grade and exit code agreed, and so did the neighbor lines of one `--lot` in each.
  The model took NOTES.md's side on its two open questions.
- Odd and extreme numbers, dates and names, both ends of the calendar, CR and CR LF, byte-order marks,
  UTF-16, stray quotes, files joined, swapped or cut short, links, pipes and a full disk. No panics.
- Size: 25,000 lots of 20 species took 0.8 s. 100,000, a quarter with no end, took 35 s with
  `bloom_days`. 10,000 in one bed, none with an end, took 6.6 s, or 7.7 s with `bloom_days`.

### Bugs
**1. Two ditto marks in the isolation file give one species another's numbers, and crossed seed is
CLEAN.**

    species,source,distance_m
    bean,handbook,6
    squash,",800
    lettuce,",3

    lot,parents,species,variety,x_m,y_m,bloom_start,bloom_end
    A,,squash,Delicata,0,0,2024-07-01,2024-07-31
    B,,squash,Zucchini,20,0,2024-07-01,2024-07-31
    C,,bean,Red,0,9,2024-07-01,2024-07-31

- Right: A and B are FLAGGED, since they bloomed together 20 m apart, within 800 m (rule 1). Or the
  file is refused, as a lots file like it is.
- Seen: all three are CLEAN, with exit code 0 and no warning. With `handbook` in place of the marks, A
  and B are FLAGGED. NOTES.md says that a hidden row "shows as a missing distance", but nothing shows.

The same goes for the two newer columns, where they're added after a column of notes:
- Under `species,distance_m,source,cage_works`, write `corn,1600,",no` and `squash,800,",yes`. Two corn
  varieties that bloomed together 2 m apart, one of them caged, should be FLAGGED. Both are CLEAN.
- Under `species,distance_m,source,bloom_days`, write `bean,6,",60` and `pea,6,",21`. One bean has just
  a start, 2024-07-01. Another variety 2 m away bloomed from 2024-08-02 to 2024-08-31, inside the 60
  days, and should be UNKNOWN. It's CLEAN.

**2. Ditto marks still hide a planting if the lots file has a space after each comma.** The distance
for beans is 6 m.

    garden, lot, parents, species, variety, x_m, y_m, bloom_start, bloom_end
    home, A, , bean, Red, 0, 0, 2024-07-01, 2024-07-31
    ", B, , bean, White, 2, 0, 2024-07-01, 2024-07-31
    ", C, A, bean, Red, 0, 0, 2025-07-01, 2025-07-31

- Right: all three are FLAGGED (rules 1 and 2), as they are with `home` in place of the marks. Or the
  file is refused. NOTES.md exempts such lines from the check for ditto marks, but the program accepts
  files typed this way, and no owner would want a planting dropped without a word.
- Seen: A and C are CLEAN, B isn't in the report, and the exit code is 0, with no warning.

Two rarer ways to lose the same planting B, with A CLEAN and exit code 0:
- `notes` is the last column. A's row has no spaces and ends in `,"`, and B's, next, has them and ends
  in `, "`.
- No row has spaces after its commas. The header ends in `,"notes`, and B's row, the first, ends in
  `,pods 6"`.

### For the owner to decide
README.md or NOTES.md gives each of these rules, so they aren't counted as bugs. I tried each, and each
could hurt. The distance is 6 m, and neighbors are within it.

1. **Should a date that's worked out from `bloom_days` raise a flag?** With 60, Red has just a start,
   2024-07-01, and White bloomed from 2024-07-02 to 2024-07-31. Both are UNKNOWN, with "too little is
   recorded to tell", though a cross is all but sure. The ticket's "use that" can be read to flag them.
   This is NOTES.md's first open question.
2. **Should there be a warning when the records show that `bloom_days` is too small?** With 60, Red
   bloomed for 122 days in 2023. Its child has just a start, 2024-06-01, and White beside it, from
   2024-08-02, is CLEAN.
3. **Should a variety with no letter or digit be refused?** Two varieties bloomed together, and each is
   written as a ditto mark, which a spreadsheet saves as `""""`. They count as one variety, and are
   CLEAN. So are two that are written `??`.
4. **Should two varieties caged at the very same spot be in doubt?** Both are at 0,0 with `caged` as
   `yes`, which suggests one cage. Both are CLEAN.
5. **Should a note with a line of numbers stop the run?** A properly quoted note, `pods per plant:` and
   then `12,14,9,11,13,12,10,15,8,9` on its second line, is refused with "a quote mark makes the next
   row part of this one".

Earlier tickets settled these three, which also give a doubtful CLEAN:
- A `bean` beside another variety that's typed as `beans` is CLEAN. With `--lot`, the exit code is 0, and
  the missing distance that README.md says to watch for isn't shown.
- A lot is CLEAN beside one whose year was mistyped, even where that one "began to bloom" too early.
- A Red is CLEAN beside a Red that was sown from a blend of Red and White.

## 2027-01-06, a second review, at bf736cf
The code hasn't changed since the review above, so its bugs and questions still stand.

### What I tried
- 1,000 random pedigrees of 10 to 80 lots, with blends, loops, missing locations and map-sized
  coordinates, against a separate model. I checked the grades, reasons, counts of reasons left out,
  summary and exit code, in the report and in three `--lot` reports of each. All agreed, and every
  loop and all 55,000 chains were real and shortest.
- Files that a crash left with zeros, rows with a cell too few or too many, notes of several lines,
  line numbers in messages, names that look like options or report lines, and the report piped back
  in. No panics.
- Size: a million blank rows, 16,384 columns, an 11 MB note and 100,000 bad rows each took under a
  second. One mistyped parent that closes a big loop is slower, but took under a minute: 25,000 blends
  of one species went from 9 s to 38 s, and 10,000 with 20 parents each from 1 s to 35 s.

### Bugs
The distance for beans is 6 m.

**1. A lots file that's partly overwritten by zeros loses plantings, and crossed seed is CLEAN.** It
happens when the zeros begin in a last column of notes, such as sample/lots.csv has. Save this as
whole.csv:

    lot,parents,species,variety,x_m,y_m,bloom_start,bloom_end,notes
    A,,bean,Red,0,0,2024-07-01,2024-07-31,from a packet
    B,,bean,White,2,0,2024-07-01,2024-07-31,next door
    C,A,bean,Red,0,0,2025-07-01,2025-07-31,good year

Then turn everything from `packet` on into zero bytes, as a crash can:

    { head -c 109 whole.csv; head -c 106 /dev/zero; } > lots.csv

- Right: the file is refused with exit code 2, as it is when the zeros begin at the start of B's row.
  Unlike a file that's just cut short, this one shows its damage, and commit 46de9c5 says that a file
  with a zeroed end is refused. In whole.csv all three lots are FLAGGED.
- Seen: A is CLEAN, B and C aren't in the report, and the exit code is 0, with no warning.

With zeros only from `packet` up to `door`, A and C are CLEAN, and just B is lost. I also zeroed
1,000-lot files with short notes from each 4,096-byte boundary on: 101 of 399 passed with no warning.

**2. Ditto marks hide a planting whose row leaves off its empty last cell.** This is another way to
the first review's bug 2, with no spaces after the commas and a sound header.

    garden,lot,parents,species,variety,x_m,y_m,bloom_start,bloom_end,notes
    home,A,,bean,Red,0,0,2024-07-01,2024-07-31,from a packet
    ",B,,bean,White,2,0,2024-07-01,2024-07-31
    ",C,A,bean,Red,0,0,2025-07-01,2025-07-31,good year

- Right: the file is refused, or all three are FLAGGED (rules 1 and 2). Either slip alone is refused:
  the short row with `home` for the marks, and the marks with a comma at the end of B's row.
- Seen: A and C are CLEAN, B isn't in the report, and the exit code is 0, with no warning.

A rarer way needs no short row, just a note of two lines. Here B is reported as a Red, C is lost, and
A and B are CLEAN, with exit code 0:

    lot,notes,garden,parents,species,variety,x_m,y_m,bloom_start,bloom_end
    A,,home,,bean,Red,0,0,2024-07-01,2024-07-31
    B,"a
    b",",,bean,White,2,0,2024-07-01,2024-07-31
    C,,",A,bean,Red,0,0,2025-07-01,2025-07-31

### For the owner to decide
Each of these follows README.md or NOTES.md, so it isn't counted as a bug. I tried each.

1. **Should a blend of two unidentified lots be in doubt?** Two unrelated beans, both `?`, grew 100 m
   apart. Next year their seed is sown together. Recorded as two lots at one spot, both are UNKNOWN.
   Recorded as one lot with both as parents, it's CLEAN.
2. **Should a second `--lot` be refused, or reported too?** With A FLAGGED and C CLEAN,
   `--lot A --lot C` prints just C, and the exit code is 0.
3. **Should the report show the distances that it used?** A CLEAN entry doesn't, so a misread one goes
   unseen. `1.600`, meant as 1,600 m, is 1.6 m. Under `species,distance_m,bloom_days`, the row
   `corn,1,600` is 1 m and 600 days, and two corns that bloomed together 20 m apart are CLEAN.
4. **Should a lots file with no lots be refused?** With just a header, the exit code is 0, which a
   script would take to mean that all the seed is clean.
5. **Should the ignored columns be named?** A lot whose flagged parent is in a column `parents2` is
   CLEAN.

Two of the first review's questions reach further than it says:
- Its third: two varieties that a spreadsheet's failed lookup saved as `#N/A` are one, and CLEAN.
- Its fifth: plain prose is refused too, even with a space after each comma. With the last columns
  `notes,bagged,caged`, a properly quoted note of `Tall, early, sweet` and then, on its second line,
  `Ann, Bo, Cy, Di, Ed, Flo, Gus, Hal, Ida` gets "a quote mark makes the next row part of this one".
