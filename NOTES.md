# Notes

## Open questions about the spec
Where the spec leaves room, the tool takes the side that doesn't call doubtful seed clean.

- **Is a planting at exactly the isolation distance "within" it?** Taken as yes. Blooms that share
  only their first or last day overlap too.
- **Does a lot with missing dates or location put its neighbors in doubt?** Taken as yes. A lot is
  unknown if another variety's incomplete record can't rule out a cross. So one row with neither
  dates nor a location keeps every other variety of its species from being clean.
- **Does a flagged lot endanger nearby plantings of its own variety?** Taken as no, since the spec
  only speaks of a different variety. Its pollen could carry the cross all the same.
- **Is a lot with no parents trusted?** Taken as yes: it's judged by its own planting alone.

## Rules that must always hold
1. If another variety of my lot's species grew within the isolation distance and bloomed at the same
   time, my lot is flagged.
2. A flag reaches every descendant, however many generations down, and through any parent of a blend.
3. The chain that I'm shown is real: each lot in it is a parent of the one before, and it ends at a
   suspect planting.
4. A lot with missing dates or a missing location is never called clean, and nor are its descendants.
5. A lot that's listed as its own ancestor is reported as an error, and the other lots are still
   checked.
6. No lot is flagged without a cause in its own planting or an ancestor's.

## Other rules
- A cell that can't be understood, a repeated lot or species, or a bloom that ends before it starts
  stops the run with no report. Each bad row of the first bad file is listed with its line, as far
  as the file is valid CSV.
- Lengths have at most three decimals, and a distance can't be negative. A blank distance, or just
  one of `x_m` and `y_m`, counts as missing.
- A missing end of a bloom could be any later day, even in another year, and a missing start any
  earlier one.
- A parent of another species counts as another variety. So does a variety that was renamed.
- A lot's name can't have a semicolon. A parent that's listed twice counts once.
- Dates aren't compared between a parent and its child.
- Lots are reported in the file's order, and a lot's doubts are shown even if it's flagged. An
  ERROR's entry leaves out the doubts that it inherits, which `--lot` lists.
