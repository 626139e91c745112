# Notes
## What must always hold
1. **Exact formulas.** An atom is where its formula puts it, worked out in exact fractions and rounded only once, at the end.
2. **One cell.** Every coordinate is at least 0 and less than 1.
3. **No atom is lost.** Every listed atom is in the complete cell, whatever its occupancy. A position is left out only if one from the same listed atom is kept within the tolerance of it.
4. **No atom is doubled.** No two positions from one listed atom lie within the tolerance of each other, even across an edge of the cell.
5. **No short rows.** A table whose values don't fill its last row is rejected, at the place where that row begins.
6. **The file tells the truth.** What's written reads back as the same atoms, each with its origin.
7. **A complete list.** A cell is only given if any listed formula, followed by itself or any other, gives a listed formula or `x, y, z`. Here formulas match if their factors are equal and each shift is within 0.002, apart from whole edges. A list is never completed.
8. **A list that fits.** A cell is only given if no listed formula changes the length of a, b, c, a+b, a+c or b+c by more than 1%.
9. **No atom is crowded.** No atom that's more than half occupied, or has no occupancy, is closer than 0.1 Å to a copy of itself, at any tolerance. Its copy in another cell counts. In an ordered cell, this goes by the kept sites and their new occupancy.
10. **Ordering only leaves sites out.** An ordered cell's sites are sites of the complete cell, in the same order. Nothing changes, except that those in a group get an occupancy of `1`. No site of an atom in no group is lost, so a block with no groups gives the same bytes, ordered or not. A block whose complete cell is refused has no ordered one.
11. **One group of each assembly.** Where the caller names groups of an assembly, just those are kept, and one that isn't there is refused. Otherwise exactly one is kept: the one whose listed atoms have the largest exact mean occupancy, or the first listed in a tie. The block is refused instead if those means add up to more than 1.05, or if the assembly is `.` and has several groups, one of which begins with `-`.
12. **Whole copies.** A kept group keeps all its sites, unless its name begins with `-`. Then its copies are taken in the formulas' order, with the listed one first. Every kept copy is whole, and a copy is left out just when it's less than 1.5 Å from a kept one of the same group.
13. **Chosen places.** Written to N places, every coordinate has exactly N, and each site is as near to its true place in the crystal as N places allow. Nothing else in the text changes. An N that isn't from 3 to 15 is refused. Rules 4 and 9 hold of the written coordinates too. Where N places would break either, nothing is written, and sites are never merged instead.
14. **No full atoms overlap.** In an ordered cell, no site kept from a group is less than 0.5 Å from another site that's more than half occupied, or has no occupancy. Its own copy in another cell counts. The cell is refused instead.
15. **A name's centering.** A cell is only given if, for each Hermann-Mauguin name of the file's own setting that begins with A, B, C, F or I, the list has that letter's formulas. They match as in rule 7, and none is ever added. `_space_group_name_H-M_ref` names another setting, so in any case and either spelling it never changes a block's cell or whether that's refused. It still has to obey the file's syntax, like any other tag.

## Other rules
These are the ones that neither SPEC.md nor README.md gives.

### Reading a file
- The syntax is CIF 1.1, with lines of any length. Save frames, and CIF 2.0's lists and triple quotes, are refused. A table may have no rows, and a block may not have a tag twice.
- A file that isn't all UTF-8 is read as Latin-1. Text that comes out is UTF-8, with lines that end in LF.
- A Ctrl-Z that has only white space after it is ignored. So is one byte-order mark at the start of a line outside a text field, even in a Latin-1 file, and it takes no column. Any others are text, such as the first of two Ctrl-Zs, or one between joined files.
- Tags match in any case, and a structure's may be spelled with a dot, as in `_cell.length_a`. A block that gives something under both spellings is expanded only if the values are the same text, or if one has nothing but `?` and `.`. The formulas may be under both of their names, in any order and spelling, if the two lists have the same formulas.
- In quotes, `'?'` and `'.'` are names, whether of an atom, an assembly or a group.
- A number has at most 2,048 characters, which is CIF's longest line, and an exponent of at most 2,048 either way. It has to fit in a double.
- A block lists atoms if it gives any atom's label, type or coordinate, and a template's row of `?` isn't an atom. One with only Cartesian coordinates is refused and not skipped, and so is an atom whose position is `?` or `.`, or that's flagged as a dummy site.
- A problem with an atom is reported at its label, even if that's `?` or `.`, or at its type symbol in a table with no labels.

### The cell and its formulas
- A cell whose angles are within a billionth of a degree of flat is refused.
- A formula's factors are whole numbers that fit in 32 bits, and it has to keep the cell's volume. A decimal shift means what it says, so `x+0.3333` isn't `x+1/3`.
- A missing formula is named with its shifts as fractions in their lowest terms, from 0 up to 1.
- A block with no formulas is refused, unless its Hermann-Mauguin name is P 1, under each of `_space_group_name_H-M_alt` and `_symmetry_space_group_name_H-M` that gives one. Formulas aren't looked up from a name.
- Rule 15 checks the names under those two tags and `_space_group_name_H-M_full`. It takes each by itself, so they needn't agree, even under two spellings of one tag. The first letter may be in upper or lower case. A needs `x, y+1/2, z+1/2`, B `x+1/2, y, z+1/2`, C `x+1/2, y+1/2, z`, F all three, and I `x+1/2, y+1/2, z+1/2`.

### Distances
- The tolerance has to be below half the least distance between the cell's opposite faces.
- Positions merge if their distance is at most the tolerance. It's worked out in doubles, from positions that are rounded to 15 places, with a tie going to the even digit. So two that are the same to 15 places merge even at a tolerance of 0, and a distance that equals the tolerance on paper can round either way.
- When positions merge, the first one stays and isn't averaged. The listed position is always first, even if the file leaves out `x, y, z`, whose row is then given as 0.
- A value that's exactly at a limit passes: shifts 0.002 apart, a change of 1%, sites 0.1 Å or 0.5 Å apart, and copies of a group 1.5 Å apart. To allow for rounding in doubles, each limit on a length gives way by a trillionth of it.
- Crowded or overlapping sites are reported with one such pair's distance, which needn't be the least. If the cell itself repeats in less than the limit, the message points to the cell.

### Disorder
- A column of assemblies or groups that has nothing but `?` and `.` counts as absent. Any other has to be in the table of atoms.
- An assembly of `?` is the one named `.`. Only the very text `0` means no group, so `00` and `-0` are groups.
- Copies of a group are compared where their formulas put them, before any merging, and a copy isn't compared with itself in another cell. Where a kept copy's position had merged, the first site within the tolerance is kept.

### What's written
- Only the cell and each atom's label, type, occupancy, position, assembly and group are carried into the output. Displacement parameters and all other tags aren't.
- Atoms that go by the same label or type symbol share one count in their sites' labels.
- An occupancy is written as the file spelled it. No number is written in quotes, and nor is a name such as `-1`.
- A column of assemblies or groups is written if any site that's written has a value in it, even `0`.

### The command
- `expand_cell` takes its options before FILE, in any order. Anything else there that begins with `--` is malformed. Either side of `--keep`'s `=` may be empty, as a name in a file may.
- `--places` may have leading zeros, as in `04`. A malformed one exits with 2 even if a good one follows it.
- Blocks that list no atoms may share a name with any other. Names match in any case, for letters outside ASCII too. The library itself reads and expands blocks whatever their names.
