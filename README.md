# Crystal Structure Text
A library for C programs that reads crystallographic information files (CIF), and writes out the complete repeating cell of atoms.

A CIF file lists a few atoms, and formulas such as `-x, y+1/2, z` that generate the rest. The library parses the file's tagged values, tables and uncertainties, applies the formulas with exact fractions, and wraps the positions into one cell. It works on bytes in memory, so the files and the physics stay with the caller.

## Build and run
    stet release cif.stet --lib c -o out
    cc -O2 -iquote out hosts/c/expand_cell.c out/cif_rt.c out/libcif.a -pthread -o out/expand_cell
    out/expand_cell samples/quartz.cif > out/quartz_cell.cif

`expand_cell [--ordered] [--keep ASSEMBLY=GROUP]... [--places N] FILE [TOLERANCE]` is a small caller. It writes the complete or ordered cell of each structure in FILE, or else says what's wrong as `FILE:LINE:COLUMN: message` and exits with 1. A malformed option exits with 2. It refuses a file in which two structures have the same name, in any case. The tolerance is in ångströms, and is 0.01 unless you give one.

What it writes is CIF in the group P 1, with a row for every atom. Each has a label of its own, the listed atom's type, occupancy, disorder assembly and disorder group, its coordinates and their uncertainties (`_atom_site_fract_x_su` and so on), and its origin:

| Column | What it holds |
|-|-|
| `_atom_site_origin_label`, `_atom_site_origin_row` | The listed atom that it came from, and that atom's row |
| `_atom_site_origin_formula`, `_atom_site_origin_formula_row` | The formula that put it there, and that formula's row |

An atom whose label is absent, or a bare `?` or `.`, goes by its type symbol, in its sites' labels and in their origin. In quotes, `'?'` and `'.'` are names.

## Coordinates to a chosen number of places
A coordinate is written to 15 places, less its trailing zeros. `--places N` gives each one exactly N, from 3 to 15, so `out/expand_cell --places 5 samples/quartz.cif` has these rows:

    Si1_1 Si 0.46970 0.00000 0.66670 0.0001 ? ? Si1 1 'x, y, z' 1
    Si1_2 Si 0.00000 0.46970 0.33337 ? 0.0001 ? Si1 1 '-y, x-y, z+2/3' 2

- The exact coordinate is rounded once, and a tie goes to the even digit. One that would round up to 1 is written as 0, which is the same place in the crystal. So 0.99996 is `0.0000` at four places.
- Nothing else in the text changes. The option applies to every structure, complete or ordered, and the last one counts.
- Rounding moves each site by up to half of the last place along each axis. That's 0.01 Å on a 20 Å edge at three places. If it would double or crowd an atom, nothing is written, and you need more places. That's when two of its sites would be within the tolerance, or less than 0.1 Å apart if they're more than half occupied.
- The other rules on distances go by the sites before this rounding. So an ordered cell's sites can be written a little less than 0.5 Å apart.

## One arrangement of a disordered structure
Many files list alternative positions for part of a molecule, and tell them apart by `_atom_site_disorder_assembly` and `_atom_site_disorder_group`. The complete cell has them all. An ordered cell has one arrangement. In samples/disordered.cif, each row ends with an occupancy, an assembly and a group:

    Cl1 0.25 0.1 0.3 1 . .
    O1A 0.40 0.15 0.33 0.38(1) A 1
    O1B 0.38 0.19 0.30 0.62(1) A 2
    C1 0.04 0.01 0 0.5 B -1
    N1 0.18 0.05 0 0.5 B -1
    O9 0.7 0.3 0.1 0.25 . .

| Command | Sites of Cl1 | O1A | O1B | C1 | N1 | O9 |
|-|-|-|-|-|-|-|
| `out/expand_cell samples/disordered.cif` | 4 | 4 | 4 | 4 | 4 | 4 |
| `out/expand_cell --ordered samples/disordered.cif` | 4 | 0 | 4 | 2 | 2 | 4 |
| `out/expand_cell --keep A=1 samples/disordered.cif` | 4 | 4 | 0 | 2 | 2 | 4 |

- **Groups.** An atom is in no group if its group is absent, `?`, `.` or `0`. Groups with no assembly are in one named `.`. Names match as exact text.
- **Choosing.** Each assembly keeps the group with the largest share, or the first listed in a tie. A share is the mean of the listed atoms' occupancies, with a missing one counting as 1. If `--keep` names any of an assembly's groups, just those are kept instead. It implies `--ordered`, splits at its first `=`, and applies to every structure in the file.
- **Copies.** A group whose name begins with `-` overlaps its own copies, which are where each formula puts all its atoms. The listed copy comes first, and then the rest in the formulas' order. Each is kept unless it comes less than 1.5 Å from one that's already kept. So C1_3, which is 0.67 Å from C1_1 across an edge, is left out, and N1_3 goes with it. Where a kept copy's position had merged, the first site within the tolerance is kept.
- **Occupancy.** Each site kept from a group gets an occupancy of `1`, as in `O1B_1 0.38 0.19 0.3 1 A 2 O1B 3 x,y,z 1`. Nothing else changes, so the labels' numbers may have gaps.

## What's refused
Expanding a block fails if it would give a wrong crystal in one of these ways:

| `cif_ProblemKind_…` | What's wrong | Where it's reported |
|-|-|-|
| `incomplete_symmetry` | A formula is missing or mistyped, so two of them give one that isn't listed. Shifts match within 0.002, so a third may be written as 0.333 | The list's first formula |
| `symmetry_misfits_cell` | A formula changes the length of a, b, c, a+b, a+c or b+c by more than 1% | The first such formula |
| `missing_centering` | A Hermann-Mauguin name under `_space_group_name_H-M_alt`, `_space_group_name_H-M_full` or `_symmetry_space_group_name_H-M`, with a dot or without, begins with A, B, C, F or I, in either case, and the list lacks one of that letter's formulas. A needs `x, y+1/2, z+1/2`, B `x+1/2, y, z+1/2`, C `x+1/2, y+1/2, z`, F all three, and I `x+1/2, y+1/2, z+1/2` | The name |
| `bad_atoms` | An atom has neither a label nor a type symbol | Its label, or its type symbol in a table with no labels |
| `crowded_atom` | After merging, an atom is less than 0.1 Å from a copy of itself, as when `0.333 0.667 0` is meant to be on a threefold axis. A larger tolerance merges such sites | The atom's label |

An ordered cell is refused whenever the complete one is, and in these cases too:

| `cif_ProblemKind_…` | What's wrong | Where it's reported |
|-|-|-|
| `no_such_group` | The caller names a group that the structure doesn't have | Nowhere in the file |
| `ambiguous_disorder` | The caller names none of an assembly's groups, and their shares add up to more than 1.05, so they aren't all alternatives | The label of the assembly's first atom in a group |
| `ambiguous_disorder` | The caller names no group of the assembly `.`, which has several, and one begins with `-`. They may be unrelated molecules | The same |
| `crowded_atom` | The sites kept of an atom in a group are crowded. They're fully occupied, so they aren't exempt | The atom's label |
| `overlapping_sites` | No atom is crowded, but a site kept from a group is less than 0.5 Å from another kept site, even of the same atom, or from its copy in another cell. The other is exempt if it's in no group and its occupancy is 0.5 or less | The label of the later listed atom |

## Call it from C
```c
#include <stdio.h>
#include <string.h>

#include "cif.h"

static int refuse(cif_Problem *problem) {
  fprintf(stderr, "%.*s\n", (int)problem->message.size, problem->message.data);
  cif_drop_Problem(problem);
  return 1;
}

int main(void) {
  const char *file =
      "data_demo _cell_length_a 4 _cell_length_b 5 _cell_length_c 6\n"
      "loop_ _space_group_symop_operation_xyz 'x, y, z' '-x, y+1/2, z'\n"
      "loop_ _atom_site_label _atom_site_fract_x _atom_site_fract_y _atom_site_fract_z\n"
      "O1 0.251(3) 0.75 0\n";

  cif_DocumentOrProblem document = cif_Document_read((cif_Bytes){(const uint8_t *)file, strlen(file)});
  if (document.kind == cif_DocumentOrProblem_failed) return refuse(&document.failed);

  cif_UnitCellOrProblem cell = cif_Document_expand(&document.ok, 0, 0.01);  // Block 0, within 0.01 Å.
  cif_drop_Document(&document.ok);
  if (cell.kind == cif_UnitCellOrProblem_failed) return refuse(&cell.failed);

  cif_SiteSlice sites = cif_UnitCell_sites(&cell.ok);
  for (size_t i = 0; i < sites.size; i++) {  // O1_1 0.251 0.75 0, and then O1_2 0.749 0.25 0
    cif_Text label = sites.data[i].label;
    const cif_Measurement *at = sites.data[i].position.data;
    printf("%.*s %g %g %g\n", (int)label.size, label.data, at[0].value, at[1].value, at[2].value);
  }

  cif_drop_UnitCell(&cell.ok);
}
```
For an ordered cell, call this in place of `cif_Document_expand`. Pass `(cif_ChoiceSlice){0}` to name no group.
```c
cif_Choice keep = {.assembly = {(const uint8_t *)"A", 1}, .group = {(const uint8_t *)"1", 1}};
cif_UnitCellOrProblem cell = cif_Document_expand_ordered(&document.ok, 0, 0.01, (cif_ChoiceSlice){&keep, 1});
```
`cif_UnitCell_write` returns the text of the file. `cif_UnitCell_write_rounded(&cell.ok, 4)` returns it with coordinates to four places, and fails with `cif_ProblemKind_bad_places` for a number that isn't from 3 to 15. If that many would double or crowd an atom, it fails with `cif_ProblemKind_too_few_places`, at the atom's label. Before you join several, `cif_Document_check_names` checks that their names differ. `cif_Document_values` returns the values of any tag, and `cif_measurement` reads one as a number with its uncertainty. out/cif.h describes every call.

Text that comes back has no zero byte after it. A bad file gives a `cif_Problem`. Running out of memory, or passing a tag that isn't UTF-8, aborts the process unless the call is inside `cif_TRY`. Leave a call a little over 1 MiB of stack.

5,000 atoms under 192 formulas make 960,000 sites in about 5 seconds and 420 MB. Writing them to chosen places takes about 40% longer. Checking that a list of 192 is complete takes about 3 ms. That time grows with the square of the number of formulas, apart from the long lists under "Limits". Reading takes about 160 bytes for each value in the file.

Ordering a `-` group of 100 atoms under 192 formulas adds about 0.1 s, and ordering all of those 5,000 atoms takes two to three times as long as their complete cell, and about 600 MB.

## What's proved
These hold for the sites that `cif_UnitCell_sites` returns, whenever `cif_Document_expand` gives a complete cell:
- **Exact formulas.** A coordinate such as `0.251` is read as that very fraction, and each part of a formula as the exact sum of its written terms, so `1/3` is a third. Each site is where the formula in its origin puts the atom in its origin, moved into the cell by whole edges and rounded once to 15 places. Its double is those 15 digits divided by 10^15.
- **A real name.** The label in a site's origin is its row's label, or its type symbol if the label is absent or a bare `?` or `.`. A bare `?` or `.` is never used.
- **One cell.** Each of those doubles is at least 0 and less than 1.
- **No atom is lost.** Every listed atom has sites of its own, and the first is where it's listed. Every listed formula either gives the atom a site, or puts it within the caller's tolerance of one of its own sites. So different listed atoms never merge.
- **No atom is doubled.** No site is within the caller's tolerance of an earlier one from the same listed atom.
- **Across the cell's edge.** "Within the tolerance" takes the short way along each axis. Moving two positions together never changes whether they merge, even if that puts an edge between them. The distance is worked out in doubles, from the block's own lengths and angles. That it's the true distance in ångströms to the nearest copy is only tested.
- **No atom is crowded.** Unless an atom's occupancy is 0.5 or less, none of its sites is less than 0.1 Å from an earlier one, measured in that same way and to within a trillionth of an ångström. Finding its occupancy in the table is only tested. So is the search for nearer copies in a cell that's under 0.2 Å thick.
- **A complete list.** Any listed formula, followed by itself or any other, gives a listed formula or `x, y, z`, with each shift within 0.002 in exact fractions. The check passes every list that's complete.
- **A list that fits.** Every listed formula has passed the 1% test for each of the six lengths, in the block's own cell. That test's arithmetic, which is in doubles, is only tested.
- **Either spelling.** If a tag that's used is there both with a dot and without, the two have the same values, or the one that's ignored has nothing but `?` and `.`.

These hold for the sites of an ordered cell. Finding which group each atom is in is only tested:
- **Ordering only leaves sites out.** There's an ordered cell only if there's a complete one. It has some of those sites, in the same order, with nothing changed but an occupancy of 1 for those in a group. No site of an atom in no group is lost.
- **One group of each assembly.** Each assembly has a chosen group, and has several only if the caller named them all. Every group that the caller names is chosen. An atom of a group that isn't chosen has no site.
- **No molecule is guessed away.** If a group of the assembly `.` begins with `-`, no other group is chosen over it, nor it over another, unless the caller names one.
- **No full atoms overlap.** No site from a group is less than 0.5 Å from another site, unless that one is in no group and has an occupancy of 0.5 or less. This rule is checked on every call, and what's proved is that the check misses no pair. Measuring a pair's distance is only tested.

The next three are proved of single steps of ordering, and joining those steps up is only tested. So it's only tested that a chosen group has the right sites in the finished cell, or any at all:
- **Shares.** A group's share is the exact mean of its atoms' occupancies, with a missing one counting as 1. Where the caller names none of an assembly's groups, the first with the largest share is chosen, and the assembly is refused just when its shares add up to more than 1.05, or it's `.` with a `-` group among several.
- **Whole copies.** A `-` group's copy is left out just when it's less than 1.5 Å from an earlier kept one, and any other group keeps every copy. Each atom of a kept copy has a site at its position or within the tolerance of it, and no other site is kept. Measuring the distance between copies is only tested.
- **No atom is crowded.** The sites kept of an atom in a group pass the test on crowding above, whatever its listed occupancy.

These hold for `cif_UnitCell_write_rounded`:
- It refuses any number of places that isn't from 3 to 15 as `bad_places`. It accepts any other, unless the step that rounds and checks the sites fails.
- **Chosen places.** The step that rounds one coordinate to N places gives `0.` and exactly N digits. They're the nearest to its place in the crystal, and a tie goes to the even digit. That every row is written by this step, with the caller's N and the site's own exact coordinates, is only tested.
- **No atom is doubled or crowded.** One atom's rounded positions are checked on every call, and pass only if no two are within the tolerance, or less than 0.1 Å apart if it's more than half occupied. That this check is given each atom's written positions and the caller's tolerance is only tested, and so is that it refuses nothing else.

These hold for `cif_Document_read`, once the text has been split into tags, values and keywords:
- **No short rows.** A file is never accepted if any table's values don't fill its last row. When one is refused for a short row, the place is the first value of the first such row. If reading gets as far as that table, its short row is what's reported, unless the text can't be split, as when a quote isn't closed.
- As a table is read, each of its values goes to its own row and column of the block. That the block then reaches the caller with those columns is only tested.

Every index and sum in src/ is proved to be in range too, apart from counters of lines, columns and labels, and a few assumptions that are written as `panic` and checked as the code runs. The proofs are about calls that return, and rely on the claims of Stet's own libraries.

## What's only tested
- That a good file is accepted. The proofs would allow it to be refused, though not for a short row.
- That a malformed number or formula, an impossible cell and other bad input are refused.
- The kind, place and message of each problem under "What's refused".
- That a list has the centering of its group's name, and that a reference name has no effect.
- Splitting the text into tags, values and keywords, with their lines and columns. That includes ignoring a final Ctrl-Z, and the byte-order marks of joined files.
- Finding a column by its tag, in any case and either spelling, and which tags hold the formulas. Where they're listed under both names, the proofs cover `_space_group_symop_operation_xyz`, and that the other list has to match it is only tested.
- Which blocks list atoms, by `cif_Document_lists_atoms`, and whether their names differ.
- Reading a cell's lengths and angles as doubles, turning them into edges, and the limit on the tolerance.
- Uncertainties, and each site's own label, type, occupancy, assembly and group. The order of the sites too, apart from each atom's first.
- That the groups are taken in their listed order, and that a merged position keeps the first of several sites.
- That a file with no assembly or group is written the same, ordered or not.
- **The file tells the truth.** Nothing is proved about writing it, apart from the steps that round to chosen places and check the result. Tests read it back, and compare each site and its origin.
- That choosing the places changes nothing but the coordinates.
- The C caller.

test/hosts.sh runs the C programs under the address sanitizer, and compares the output with plain models in Python. test/million.sh orders a million sites. The samples were written by hand, and no other crystallography program has checked the output.

## Limits
A file can be accepted and still give a wrong crystal, in these ways:
- A misspelled or absent angle is taken as 90 degrees, and a file that's cut off inside its last number passes.
- A list of formulas that is a complete but smaller group passes, if it has the centering of its name. Only the first letters A, B, C, F and I are checked, and R isn't. A name under `_space_group_name_H-M_ref` is never checked, since it names a reference setting that needn't be the file's.
- A full atom's sites all stay if they're at least 0.1 Å apart and don't merge, so a slightly larger tolerance can leave two of four where one is right. An atom that's at most half occupied is never refused as crowded, since disorder is modeled that way.
- The range of an occupancy isn't checked.
- Uncertainties under separate tags are read only from the coordinates' `_su` columns. A coordinate that mixes axes, such as `x-y`, gets their uncertainties added in quadrature, as if they were independent.

Ordering has limits of its own:
- It never compares what it keeps with the occupancies, so one arrangement needn't have the crystal's composition. An assembly's only group is made full even if it's listed as empty, and a molecule that lies across a mirror can lose its other half.
- Only the two disorder columns mark alternatives. Partly occupied atoms in no group stay as they are, such as Mg and Fe on one site. Where ordering adds the occupancy column, atoms in no group get `?`.
- Separate disorders that share an assembly, or have none, get one choice between them, even if it's the lesser part of one.
- The distances of 1.5 Å and 0.5 Å are rules of thumb. Sites that are further apart can still be too close for a real crystal.
- It needs the original file. A complete cell that's been written out is in P 1, so all of a `-` group's copies then count as one, and stay.

Two kinds of input are slow:
- A supercell's long list of formulas, or a list of pure translations, takes nearer the cube of their number than the square. A supercell's 1,536 formulas take under a second, 5,184 take several seconds, and 24,000 take minutes.
- Ordering is much slower in a long cell that's nearly flat, with opposite faces under 3 Å apart.
