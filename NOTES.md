# Notes
## Open questions
- **What is the tolerance measured in?** SPEC.md doesn't say. Here it's a distance in ångströms that the caller gives, so it means the same along every axis of every cell.
- **What is an atom's origin?** Here it's the listed atom that it came from, and the formula that made it.
- **Should an incomplete list of formulas be completed or refused?** Here each listed formula is applied once, and formulas aren't combined with each other. CIF requires a file to list them all.

## What must always hold
1. **Exact formulas.** An atom is where its formula puts it, worked out in exact fractions and rounded only once, at the end.
2. **One cell.** Every coordinate is at least 0 and less than 1.
3. **No atom is lost.** A position is left out only if one from the same listed atom is kept within the tolerance of it.
4. **No atom is doubled.** No two positions from one listed atom lie within the tolerance of each other, even across an edge of the cell.
5. **No short rows.** A table whose values don't fill its last row is rejected, at the place where that row begins.
6. **The file tells the truth.** What's written reads back as the same atoms, each with its origin.

## Other rules
- Distances are measured between positions as they're written, to 15 places. So two that would be written the same merge even at a tolerance of 0.
