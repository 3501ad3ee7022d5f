# Notes

## Open questions about the spec
- Should two rows that stray quotes join end to end be refused? A quote that opens one row's last cell
  and a ditto mark in the next row's first make a cell with a line break but no comma, which the
  ticket's one rule allows. The joined row almost always has too many cells, and stops the run. But
  two rows of 10 cells under a header of 19 pass as one, so the second is lost and its neighbor can be
  CLEAN. And if every row is joined to the header, the file can pass as having none. For now such
  files are read. Refusing every cell that ends in a line break would stop them, and more real notes.

## Rules that must always hold
1. If another variety of my lot's species grew within the isolation distance and bloomed at the same
   time, my lot is flagged, unless it was bagged, or on each of those days one of the two was in a
   cage that works.
2. A flag reaches every descendant, however many generations down, and through any parent of a blend.
3. The chain that I'm shown is real: each lot in it is a parent of the one before, and it ends at a
   suspect planting.
4. A lot with missing dates or a missing location is never called clean, and nor are its descendants.
5. A lot that's listed as its own ancestor is reported as an error, and the other lots are still
   checked.
6. No lot is flagged without a cause in its own planting or an ancestor's.
7. If a planting would be flagged by a neighbor whatever dates I filled their blanks with, given
   their bags and cages, it and its descendants carry the flag now. The one exception is a planting
   with no dates beside one that bloomed from 0000-01-01 to 9999-12-31: that's only a doubt.
8. No overlap is reported on a day that my records don't show both in flower.
9. If my lot and all its ancestors have complete records that rule out a cross, by dates, distance,
   a bag or a cage, with every parent listed and no loop, it's called clean, unless rule 11, 12 or
   21 says otherwise.
10. Every reason that I'm shown is true of my records, and names the right neighbor or parent.
11. A lot that began to bloom before a parent had finished is never called clean, and nor are its
    descendants.
12. An unbagged, unidentified planting that could have crossed with another such, on a day when
    neither was in a cage that works, is never called clean, and nor are its descendants.
13. Which kind of apostrophe I type (`'`, `‘` or `’`) never changes a grade.
14. A lot is never called clean if it or an ancestor was unbagged, and could have flowered near
    another variety on a day when neither was in a cage that works.
15. Bagging a lot changes no grade but its own and its descendants'.
16. Recording a bag or a cage never makes any grade worse.
17. A planting with a start and no end never puts in doubt a neighbor that began to bloom after its
    `bloom_days` had run out. Rule 4 still holds for its descendants.
18. Where every planting has both its dates, `bloom_days` changes no grade.
19. No row is ever hidden inside a cell: it's read, or the run stops.
20. A file with a zero byte never gives a report.
21. A blend of two unidentified lots is never called clean, and nor are its descendants.

## Other rules
- A planting at exactly the isolation distance is within it, and one shared day is an overlap.
- An incomplete record puts in doubt the varieties that it might have crossed with. So one row with
  neither dates nor a location keeps every other variety of its species from being clean, unless a
  bag or a cage rules the cross out.
- A species with no isolation distance doesn't put other species in doubt.
- A flagged lot doesn't flag neighbors of its own variety.
- A lot without parents is judged by its own planting.
- A cell that can't be understood, a repeated lot or species, or a bloom that ends before it starts
  stops the run with no report. Each bad row of the first bad file is listed with its line, as far
  as the file is valid CSV.
- Two columns with the same name stop the run, even if they'd be ignored. Unnamed ones don't.
- A row with a cell that has both a comma and a line break gets just that message, even if it has the
  wrong number of cells. If it's the header, no later row is listed.
- A file with a zero byte gets just that message, unless it isn't valid UTF-8, which is reported
  instead. In a message's line number, a CR alone doesn't end a line.
- A cell that has only spaces and invisible characters is blank. Blank rows are skipped, even above
  the header.
- Lengths have at most three decimals, and a distance can't be negative. A blank distance, or just
  one of `x_m` and `y_m`, counts as missing.
- A missing end of a bloom could be the day of its start or any later one, and a missing start the
  day of its end or any earlier one, as far as `bloom_days` allows. Without that, it could even be in
  another year. An overlap that depends on which is a doubt.
- A descendant that grew beside a planting with no end, after its `bloom_days` had run out, inherits
  the doubt about the blank, and gets no line about it as a neighbor.
- A pair that's flagged by a lone date gets no "may have bloomed" line. The blank is still reported,
  and inherited as a doubt.
- A lot gets a "began to bloom" line for each listed parent whose `bloom_end` is on or after its
  `bloom_start`. There's none if either date is blank, whatever `bloom_days` says, or if the parent
  is the lot itself.
- Two unidentified plantings of one species never flag each other. If they could have crossed, each
  that isn't bagged gets just one "may have crossed" line about the other, whether or not there are
  blanks.
- A blank date is never before 0000-01-01 or after 9999-12-31, with or without `bloom_days`, so a
  period that reaches that far covers it as `yes` does.
- `cage_works` and `bloom_days` count even where the distance is blank. Cages don't count for a
  species that has no row in the isolation file.
- `bloom_days` may have leading zeros, and spaces around it. Its digits are 0 to 9 only.
- An empty period, as after a last `;`, makes a bad row. So does `yes` or `no` among periods.
- The count of days on which neither was caged has no thousands separator.
- `?` and `unknown` are one name only as a variety, and not as a lot, a parent or a species.
- A lot's doubts are in this order: its loop, its blanks, unlisted parents, parents that hadn't
  finished, a blend of unidentified parents, and then neighbors. Parents are in the order listed, and
  neighbors in the file's.
- An unidentified blend gets one "sown from both" line, which names its first two unidentified parents
  of its species. The lot itself doesn't count as one, and nor does a parent that has no row.
- A parent of another species counts as another variety. So does a variety that was renamed.
- Names that differ in an accent, in punctuation other than the three apostrophes, or in the Turkish
  cases of i (`İ` and `i`, `I` and `ı`) are different names. In a column's name, the kind of
  apostrophe counts too.
- A lot's name can't have a semicolon. A parent that's listed twice counts once.
- Lots are reported in the file's order, and a lot's doubts are shown even if it's flagged. An
  ERROR's entry leaves out the doubts that it inherits, which `--lot` lists.
- An ERROR's entry has no chain through a parent whose nearest flag comes by way of the lot itself.
  `--lot` lists any farther ones.
