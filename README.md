# Crystal Structure Text
This is a library for C programs that reads a crystallographic information file (CIF), and gives back the complete repeating cell of atoms.

A CIF file lists a few atoms, and formulas such as `-x, y+1/2, z` that generate the rest. The library applies those formulas with exact fractions, wraps the positions into one cell, and says where each atom came from. It works on bytes in memory, so the files and the physics stay with your program.

## Expand a file from the command line
Run these from the top of the project. They build the library and a small caller, and expand a sample:

    stet release cif.stet --lib c -o out
    cc -O2 -iquote out hosts/c/expand_cell.c out/cif_rt.c out/libcif.a -pthread -o out/expand_cell
    out/expand_cell samples/quartz.cif

The sample lists two atoms. The output is a CIF file with a row for each of the cell's nine sites, and these are the first two:

    Si1_1 Si 0.4697 0 0.6667 0.0001 ? ? Si1 1 'x, y, z' 1
    Si1_2 Si 0 0.4697 0.333366666666667 ? 0.0001 ? Si1 1 '-y, x-y, z+2/3' 2

Each row has a label, a type, three coordinates and their uncertainties. It ends with the site's origin, which is the listed atom and the formula that put it there, each with its row in the file.

Two positions of one listed atom merge if they're within a tolerance of each other. That's 0.01 Å, unless you give another after the file's name.

## Expand a file from C
Save this as out/demo.c:
```c
#include <stdio.h>
#include <string.h>

#include "cif.h"

static int refuse(cif_Problem *problem) {
  fprintf(stderr, "%.*s\n", (int)problem->message.size, problem->message.data);
  cif_drop_Problem(problem);
  return 1;
}

int main(void) {
  const char *file =
      "data_demo _cell_length_a 4 _cell_length_b 5 _cell_length_c 6\n"
      "loop_ _space_group_symop_operation_xyz 'x, y, z' '-x, y+1/2, z'\n"
      "loop_ _atom_site_label _atom_site_fract_x _atom_site_fract_y _atom_site_fract_z\n"
      "O1 0.251(3) 0.75 0\n";

  cif_DocumentOrProblem document = cif_Document_read((cif_Bytes){(const uint8_t *)file, strlen(file)});
  if (document.kind == cif_DocumentOrProblem_failed) return refuse(&document.failed);

  cif_UnitCellOrProblem cell = cif_Document_expand(&document.ok, 0, 0.01);  // Block 0, within 0.01 Å.
  cif_drop_Document(&document.ok);
  if (cell.kind == cif_UnitCellOrProblem_failed) return refuse(&cell.failed);

  cif_SiteSlice sites = cif_UnitCell_sites(&cell.ok);
  for (size_t i = 0; i < sites.size; i++) {
    cif_Text label = sites.data[i].label;
    const cif_Measurement *at = sites.data[i].position.data;
    printf("%.*s %g %g %g\n", (int)label.size, label.data, at[0].value, at[1].value, at[2].value);
  }

  cif_drop_UnitCell(&cell.ok);
}
```
Then build it and run it:

    cc -iquote out out/demo.c out/cif_rt.c out/libcif.a -pthread -o out/demo
    out/demo

It prints the two sites:

    O1_1 0.251 0.75 0
    O1_2 0.749 0.25 0

`cif_UnitCell_write` returns the same text that the command writes, and out/cif.h describes every call.

## What's proved
Stet's compiler proves these for every input. The proofs are about calls that return, and rely on the claims of Stet's own libraries.

Whenever `cif_Document_expand` gives a cell, these are true of its sites:
- **Exact formulas.** Coordinates and formulas are read as exact fractions, so `1/3` is a third. Each site is where its origin says, moved into the cell and rounded once to 15 places. Every coordinate is at least 0 and less than 1.
- **No atom is lost.** Every listed atom has sites of its own, and the first is where it's listed. Every formula gives it a site, or puts it within the tolerance of one of its own.
- **No atom is doubled.** No site is within the tolerance of an earlier one from the same atom, even across the cell's edge.
- **No atom is crowded.** If an atom is more than half occupied, none of its sites is less than 0.1 Å from an earlier one.
- **The formulas make sense.** Any two give one that's listed, or `x, y, z`, with shifts that match within 0.002, and no such list is called incomplete. Each has passed the test of whether it fits the cell.
- **Names and tags are the file's own.** An origin's label is its row's label or else its type symbol, and never a bare `?` or `.`. No value is lost when a tag that's used is there both with a dot and without.

Once the text has been split into tags and values, a table whose values don't fill its last row is always refused. A refusal for a short row gives the place where the first one begins.

These are true of an ordered cell, which is one arrangement of a disordered structure:
- **It only leaves sites out.** It has some of the complete cell's sites, in the same order, and all those of atoms in no group. Nothing changes but an occupancy of 1 for the sites from groups.
- **It has one group of each assembly.** It has several only if you named them all, it has each that you named, and other groups have no sites. Unless you name one, no group in the assembly `.` is chosen over another if either begins with `-`.
- **No full atoms overlap.** No site from a group is less than 0.5 Å from another that's more than half occupied. This is checked on every call, and what's proved is that the check misses no pair.

Some single steps are proved too, though joining them up is only tested:
- Ordering chooses a group by its exact share, and keeps just the whole copies that are described below. The sites that it keeps of an atom aren't crowded.
- A coordinate that's rounded to N places gets the nearest N digits, and an N that isn't from 3 to 15 is refused. The check on an atom's rounded sites, which runs on every call, passes none that are doubled or crowded.
- As a table is read, each value goes to its own row and column.

Every index and sum in src/ is proved to be in range, apart from counters of lines, columns and labels, and a few assumptions that are checked as the code runs.

## What's only tested
- The proofs would let a good file be refused. So it's only tested that good files are accepted, that malformed ones aren't, and that each problem has the right kind, place and message.
- The proofs take distances as the code works them out, in doubles. That those are true distances to the nearest copy is only tested, and so is the arithmetic of whether a formula fits the cell.
- Splitting the text, finding a column by its tag, and reading the cell's lengths and angles are only tested. So is finding an atom's occupancy and group, and which blocks list atoms.
- It's only tested that a list has the centering of its name, that a reference name has no effect, and that two lists of formulas in one block agree.
- Uncertainties, the order of an atom's later sites, and each site's own label, type, assembly and group are only tested.
- That a chosen group ends up with the right sites, or with any, is only tested. So is the order in which groups are taken, and which of several near sites a copy keeps.
- Nothing is proved about the text that's written, or about the C caller. Tests read the text back, and compare each site and its origin.

`stet prove` checks the proofs, and `stet test --scripts` runs the tests. The scripts run the C programs under the address sanitizer, compare their output with plain models in Python, and order a million sites. The samples were written by hand, and no other crystallography program has checked the output.

## The command in full
    expand_cell [--ordered] [--keep ASSEMBLY=GROUP]... [--places N] FILE [TOLERANCE]

It writes the cell of each structure in FILE, and every option applies to all of them. If one is refused, or two have the same name in any case, it writes nothing, reports `FILE:LINE:COLUMN: message` and exits with 1. A malformed option exits with 2.

Each cell is in the group P 1. Its sites carry the listed atom's type, occupancy, disorder assembly and disorder group, where the file gives them. Each has a label of its own, and its uncertainties are in columns such as `_atom_site_fract_x_su`. An atom whose label is absent, or a bare `?` or `.`, goes by its type symbol. The origin is in the columns `_atom_site_origin_label`, `_atom_site_origin_row`, `_atom_site_origin_formula` and `_atom_site_origin_formula_row`.

### Coordinates to a chosen number of places
A coordinate is written to 15 places, less its trailing zeros. `--places N` gives each one exactly N, from 3 to 15, and the last such option counts. So `out/expand_cell --places 5 samples/quartz.cif` has this row:

    Si1_2 Si 0.00000 0.46970 0.33337 ? 0.0001 ? Si1 1 '-y, x-y, z+2/3' 2

The exact coordinate is rounded once, and a tie goes to the even digit. One that would round up to 1 is written as 0, which is the same place in the crystal. If rounding would double or crowd an atom, nothing is written, and you need more places. The other rules on distances go by the sites before this rounding.

### One arrangement of a disordered structure
Many files list alternative positions for part of a molecule, and tell them apart by `_atom_site_disorder_assembly` and `_atom_site_disorder_group`. The complete cell has them all, and an ordered cell has one arrangement. In samples/disordered.cif, O1A and O1B are groups 1 and 2 of assembly A, and C1 and N1 are group -1 of assembly B. These commands give each atom this many sites:

| Command | Cl1 | O1A | O1B | C1 | N1 | O9 |
|-|-|-|-|-|-|-|
| `out/expand_cell samples/disordered.cif` | 4 | 4 | 4 | 4 | 4 | 4 |
| `out/expand_cell --ordered samples/disordered.cif` | 4 | 0 | 4 | 2 | 2 | 4 |
| `out/expand_cell --keep A=1 samples/disordered.cif` | 4 | 4 | 0 | 2 | 2 | 4 |

- An atom is in no group if its group is absent, `?`, `.` or `0`. Groups with no assembly are in one named `.`. Names match as exact text.
- Each assembly keeps the group with the largest share, or the first listed in a tie. A share is the mean of its atoms' occupancies, with a missing one counting as 1. If `--keep` names any of an assembly's groups, just those are kept instead. It implies `--ordered`, and splits at its first `=`.
- A group whose name begins with `-` is an alternative to its own copies, which are where each formula puts all its atoms. The listed copy comes first, and then the rest in the formulas' order. Each is kept unless it comes less than 1.5 Å from one that's already kept.
- Each site that's kept from a group gets an occupancy of `1`. Sites keep their labels, so the numbers may have gaps.

## More calls from C
For an ordered cell, put these lines in place of the call of `cif_Document_expand`. The example's file has no groups, so there you would pass `(cif_ChoiceSlice){0}`, which names none.
```c
cif_Choice keep = {.assembly = {(const uint8_t *)"A", 1}, .group = {(const uint8_t *)"1", 1}};
cif_UnitCellOrProblem cell = cif_Document_expand_ordered(&document.ok, 0, 0.01, (cif_ChoiceSlice){&keep, 1});
```
`cif_UnitCell_write_rounded(&cell.ok, 4)` returns the text with coordinates to four places. Before you join several cells in one file, `cif_Document_check_names` checks that their names differ. `cif_Document_values` returns the values of any tag, and `cif_measurement` reads one as a number with its uncertainty.

Text that comes back has no zero byte after it. Running out of memory, or passing a tag that isn't UTF-8, aborts the process unless the call is inside `cif_TRY`. Leave a call a little over 1 MiB of stack.

## What's refused
A refusal is a `cif_Problem`, with a kind, a message and usually a place in the file. Besides malformed text, the library refuses these, since each would give a wrong crystal:

| `cif_ProblemKind_…` | What's wrong |
|-|-|
| `incomplete_symmetry` | A formula is missing or mistyped, so two of them give one that isn't listed. A third may be written as 0.333. |
| `symmetry_misfits_cell` | A formula changes the length of a, b, c, a+b, a+c or b+c by more than 1%. |
| `missing_centering` | The list lacks a formula that the first letter of the space group's name stands for, such as `x+1/2, y+1/2, z` for C. |
| `bad_atoms` | An atom has neither a label nor a type symbol. |
| `crowded_atom` | After merging, an atom that's more than half occupied is less than 0.1 Å from a copy of itself, as when `0.333 0.667 0` is meant to be on a threefold axis. A larger tolerance merges such sites. |
| `too_few_places` | Rounding would double or crowd an atom. |

An ordered cell is refused whenever the complete one is, and in these cases too:

| `cif_ProblemKind_…` | What's wrong |
|-|-|
| `no_such_group` | You named a group that the structure doesn't have. |
| `ambiguous_disorder` | You named none of an assembly's groups, and they may not be alternatives. Their shares add up to more than 1.05, or the assembly `.` has several and one begins with `-`. |
| `crowded_atom` | The sites that are kept of an atom in a group are crowded, now that they're full. |
| `overlapping_sites` | No atom is crowded, but a site from a group is less than 0.5 Å from another that's more than half occupied, even of the same atom or in another cell. |

out/cif.h lists every kind, and NOTES.md has the finer rules.

## Time and memory
5,000 atoms under 192 formulas make 960,000 sites in under 5 seconds and about 500 MB. Writing them to chosen places takes about half as long again. Ordering them all takes two to three times as long, and about 600 MB. Reading takes about 160 bytes for each value in the file. The time to check a list of formulas grows with the square of their number, and is about 3 ms for 192.

## Limits
A file can be accepted and still give a wrong crystal, in these ways:
- A misspelled or absent angle is taken as 90 degrees, and a file that's cut off inside its last number passes.
- A list of formulas that is a complete but smaller group passes, if it has the centering of its name. Only the first letters A, B, C, F and I are checked, and R isn't. A name under `_space_group_name_H-M_ref` is never checked, since it names a reference setting that needn't be the file's.
- A full atom's sites all stay if they're at least 0.1 Å apart and don't merge, so a slightly larger tolerance can leave two of four where one is right. An atom that's at most half occupied is never refused as crowded, since disorder is modeled that way.
- The range of an occupancy isn't checked.
- Uncertainties under separate tags are read only from the coordinates' `_su` columns. A coordinate that mixes axes, such as `x-y`, gets their uncertainties added in quadrature, as if they were independent.

Ordering has limits of its own:
- It never compares what it keeps with the occupancies, so one arrangement needn't have the crystal's composition. An assembly's only group is made full even if it's listed as empty, and a molecule that lies across a mirror can lose its other half.
- Only the two disorder columns mark alternatives. Partly occupied atoms in no group stay as they are, such as Mg and Fe on one site. Where ordering adds the occupancy column, atoms in no group get `?`.
- Separate disorders that share an assembly, or have none, get one choice between them, even if it's the lesser part of one.
- The distances of 1.5 Å and 0.5 Å are rules of thumb. Sites that are further apart can still be too close for a real crystal.
- It needs the original file. A complete cell that's been written out is in P 1, so all of a `-` group's copies then count as one, and stay.

Two kinds of input are slow:
- A supercell's long list of formulas, or a list of pure translations, takes nearer the cube of their number than the square. A supercell's 1,536 formulas take under a second, 5,184 take several seconds, and 24,000 take minutes.
- Ordering is much slower in a long cell that's nearly flat, with opposite faces under 3 Å apart.
