# Notes

## Rules that must always hold
1. My lot is flagged if it wasn't bagged, and another variety of its species grew within the
   isolation distance and bloomed with it on a day when neither was in a cage that works. If dates
   are blank, it's flagged as long as that would be so whatever dates filled them. The one exception
   is a planting with no dates beside one that bloomed from 0000-01-01 to 9999-12-31, which is only a
   doubt.
2. A flag reaches every descendant, however many generations down, and through any parent of a blend.
   No lot is flagged without a cause in its own planting or an ancestor's.
3. A lot is never called clean if it or an ancestor:
   - lacks a date or a location,
   - began to bloom before a parent had finished,
   - is a blend of two unidentified lots, or
   - was unbagged, and could have flowered near another variety on a day when neither was in a cage
     that works. For an unidentified planting, another unidentified one counts too.
4. Unless rule 3 forbids it, my lot is called clean if it and all its ancestors have complete records
   that rule out a cross, by dates, distance, a bag or a cage, with every parent listed and no loop.
5. A lot that's listed as its own ancestor is reported as an error, and the other lots are still
   checked.
6. All that I'm shown is true of my records. Each reason names the right neighbor or parent, and an
   overlap has only days that my records show both in flower. Each lot in a chain is a parent of the
   one before, and the chain ends at a suspect planting.
7. Recording a bag or a cage never makes any grade worse, and bagging a lot changes no grade but its
   own and its descendants'.
8. A planting with a start and no end never puts in doubt a neighbor that began to bloom after its
   `bloom_days` had run out. Where every planting has both its dates, `bloom_days` changes no grade.
9. Which kind of apostrophe I type (`'`, `‘` or `’`) never changes a grade.
10. No row is ever hidden inside a cell: it's read, or the run stops. README.md gives the limit of
    this, for rows that are joined end to end.
11. A file with a zero byte never gives a report.

## Other rules
### Grades
- A planting at exactly the isolation distance is within it, and one shared day is an overlap.
- Without `bloom_days`, a blank end could be the day of the start or any later one, and a blank start
  the day of the end or any earlier one.
- A blank date is never before 0000-01-01 or after 9999-12-31, so a caged period that reaches that far
  covers it as `yes` does.
- A parent of another species counts as another variety. So does a variety that was renamed.
- `cage_works` and `bloom_days` count even where the distance is blank. Cages don't count for a
  species that has no row in the isolation file.

### The report
- Lots are reported in the file's order, and a lot's doubts are shown even if it's flagged.
- A lot's doubts are in this order: its loop, its blanks, unlisted parents, parents that hadn't
  finished, a blend of unidentified parents, and then neighbors. Parents are in the order listed, and
  neighbors in the file's.
- A neighbor gets at most one line, even if there are blanks: its flag if it raises one, "may have
  crossed" if both plantings are unidentified, and otherwise "may have bloomed".
- A lot gets a "began to bloom" line for each listed parent whose `bloom_end` is on or after its
  `bloom_start`. There's none if either date is blank, or if the parent is the lot itself.
- An unidentified blend gets one "sown from both" line, which names its first two unidentified parents
  of its species. The lot itself doesn't count as one, and nor does a parent that has no row.
- An ERROR's entry leaves out the doubts that it inherits, and has no chain through a parent whose
  nearest flag comes by way of the lot itself. `--lot` lists those doubts, and any farther flags.
- The count of days on which neither planting was caged has no thousands separator.

### Names and cells
- Names that differ in an accent, or in the Turkish cases of i (`İ` and `i`, `I` and `ı`), are
  different names. In a column's name, the kind of apostrophe counts too.
- `?` and `unknown` are one name only as a variety, and not as a lot, a parent or a species.
- A lot's name can't have a semicolon. A parent that's listed twice counts once.
- A cell that has only spaces and invisible characters is blank. Blank rows are skipped, even above
  the header.
- Lengths have at most three decimals, and a distance can't be negative. A blank distance, or just
  one of `x_m` and `y_m`, counts as missing.
- `bloom_days` may have leading zeros, and spaces around it. Its digits are 0 to 9 only.
- In `caged`, an empty period, as after a last `;`, makes a bad row. So does `yes` or `no` among
  periods.

### Bad files
- A cell that can't be understood, a repeated lot or species, or a bloom that ends before it starts
  stops the run with no report.
- Each bad row of the first bad file is listed with its line. The list ends early at a bad header, at
  a row with the wrong number of cells, or where the file isn't valid CSV.
- Two columns with the same name stop the run, even if they'd be ignored. Unnamed ones don't.
- A row with a cell that has both a comma and a line break gets just that message, and the list goes
  on, even if the row has the wrong number of cells.
- A file with a zero byte gets just that message, unless it isn't valid UTF-8, which is reported
  instead.
- In a message's line number, a CR alone doesn't end a line.
