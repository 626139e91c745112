# Crystal Structure Text
A library for C programs that reads crystallographic information files (CIF), and writes out the complete repeating cell of atoms.

A CIF file lists a few atoms, and formulas such as `-x, y+1/2, z` that generate the rest. The library parses the file's tagged values, tables and uncertainties, applies the formulas with exact fractions, and wraps the positions into one cell. It works on bytes in memory, so the files and the physics stay with the caller.

## Build and run
    stet release cif.stet --lib c -o out
    cc -O2 -iquote out hosts/c/expand_cell.c out/cif_rt.c out/libcif.a -pthread -o out/expand_cell
    out/expand_cell samples/quartz.cif > out/quartz_cell.cif

`expand_cell FILE [TOLERANCE]` is a small caller. It writes the complete cell of each structure in FILE, or else says what's wrong as `FILE:LINE:COLUMN: message` and exits with 1. It refuses a file in which two structures have the same name, in any case. The tolerance is in ångströms, and is 0.01 unless you give one.

What it writes is CIF in the group P 1, with a row for every atom. Each has a label of its own, the listed atom's type and occupancy, its coordinates and their uncertainties (`_atom_site_fract_x_su` and so on), and its origin:

| Column | What it holds |
|-|-|
| `_atom_site_origin_label`, `_atom_site_origin_row` | The listed atom that it came from, and that atom's row |
| `_atom_site_origin_formula`, `_atom_site_origin_formula_row` | The formula that put it there, and that formula's row |

## What's refused
Expanding a block fails if it would give a wrong crystal in one of these ways:

| `cif_ProblemKind_…` | What's wrong | Where it's reported |
|-|-|-|
| `incomplete_symmetry` | A formula is missing or mistyped, so two of them give one that isn't listed. Shifts match within 0.002, so a third may be written as 0.333 | The list's first formula |
| `symmetry_misfits_cell` | A formula changes the length of a, b, c, a+b, a+c or b+c by more than 1% | The first such formula |
| `crowded_atom` | After merging, an atom is less than 0.1 Å from a copy of itself, as when `0.333 0.667 0` is meant to be on a threefold axis. A larger tolerance merges such sites | The atom's label |

These checks have two limits:
- A list that is a complete but smaller group passes, since the group's name isn't looked up.
- An atom whose occupancy is 0.5 or less can still come out several times. It's exempt, since disorder is modeled that way.

## Call it from C
```c
#include <stdio.h>
#include <string.h>

#include "cif.h"

static int refuse(cif_Problem *problem) {
  fprintf(stderr, "%.*s\n", (int)problem->message.size, problem->message.data);
  cif_drop_Problem(problem);
  return 1;
}

int main(void) {
  const char *file =
      "data_demo _cell_length_a 4 _cell_length_b 5 _cell_length_c 6\n"
      "loop_ _space_group_symop_operation_xyz 'x, y, z' '-x, y+1/2, z'\n"
      "loop_ _atom_site_label _atom_site_fract_x _atom_site_fract_y _atom_site_fract_z\n"
      "O1 0.251(3) 0.75 0\n";

  cif_DocumentOrProblem document = cif_Document_read((cif_Bytes){(const uint8_t *)file, strlen(file)});
  if (document.kind == cif_DocumentOrProblem_failed) return refuse(&document.failed);

  cif_UnitCellOrProblem cell = cif_Document_expand(&document.ok, 0, 0.01);  // Block 0, within 0.01 Å.
  cif_drop_Document(&document.ok);
  if (cell.kind == cif_UnitCellOrProblem_failed) return refuse(&cell.failed);

  cif_SiteSlice sites = cif_UnitCell_sites(&cell.ok);
  for (size_t i = 0; i < sites.size; i++) {  // O1_1 0.251 0.75 0, and then O1_2 0.749 0.25 0
    cif_Text label = sites.data[i].label;
    const cif_Measurement *at = sites.data[i].position.data;
    printf("%.*s %g %g %g\n", (int)label.size, label.data, at[0].value, at[1].value, at[2].value);
  }

  cif_drop_UnitCell(&cell.ok);
}
```
`cif_UnitCell_write` returns the text of the file. Before you join several, `cif_Document_check_names` checks that their names differ. `cif_Document_values` returns the values of any tag, and `cif_measurement` reads one as a number with its uncertainty. out/cif.h describes every call.

Text that comes back has no zero byte after it. A bad file gives a `cif_Problem`. Running out of memory, or passing a tag that isn't UTF-8, aborts the process unless the call is inside `cif_TRY`. Leave a call a little over 1 MiB of stack.

5,000 atoms under 192 formulas make 960,000 sites in about 5 seconds and 350 MB. Checking that a list of 192 is complete takes about 3 ms. The time grows with the square of the number of formulas, or with its cube if they're all pure translations, of which 1,000 take under a second. Reading takes about 160 bytes for each value in the file.

## What's proved
These hold for the sites that `cif_UnitCell_sites` returns, whenever a block is expanded:
- **Exact formulas.** A coordinate such as `0.251` is read as that very fraction, and each part of a formula as the exact sum of its written terms, so `1/3` is a third. Each site is where the formula in its origin puts the atom in its origin, moved into the cell by whole edges and rounded once to 15 places. Its double is those 15 digits divided by 10^15.
- **One cell.** Each of those doubles is at least 0 and less than 1.
- **No atom is lost.** Every row of the table of atoms has sites of its own, and the first is where it's listed. Every listed formula either gives it a site, or puts it within the caller's tolerance of one of its own sites. So different listed atoms never merge.
- **No atom is doubled.** No site is within the caller's tolerance of an earlier one from the same listed atom.
- **Across the cell's edge.** "Within the tolerance" takes the short way along each axis. Moving two positions together never changes whether they merge, even if that puts an edge between them. The distance is worked out in doubles, from the block's own lengths and angles. That it's the true distance in ångströms to the nearest copy is only tested.
- **No atom is crowded.** Unless an atom's occupancy is 0.5 or less, none of its sites is less than 0.1 Å from an earlier one, measured in that same way and to within a trillionth of an ångström. Finding its occupancy in the table is only tested. So is the search for nearer copies in a cell that's under 0.2 Å thick.
- **A complete list.** Any listed formula, followed by itself or any other, gives a listed formula or `x, y, z`, with each shift within 0.002 in exact fractions. The check passes every list that's complete.
- **A list that fits.** Every listed formula has passed the 1% test for each of the six lengths, in the block's own cell. That test's arithmetic, which is in doubles, is only tested.
- **Either spelling.** If a tag that's used is there both with a dot and without, the two have the same values, or the one that's ignored has nothing but `?` and `.`.

These hold for `cif_Document_read`, given the tags, values and keywords that the text is split into:
- **No short rows.** A file is never accepted if any table's values don't fill its last row. When one is refused for a short row, the place is the first value of the first such row. Once a table is reached, only text that can't be split is reported ahead of its short row.
- As a table is read, each of its values goes to its own row and column of the block. That the block then reaches the caller with those columns is only tested.

Every index and sum in src/ is proved to be in range too, apart from counters of lines, columns and labels, and a few assumptions that are written as `panic` and checked as the code runs. The proofs are about calls that return, and rely on the claims of Stet's own libraries.

## What's only tested
- That a good file is accepted. The proofs would allow it to be refused, though not for a short row.
- That a malformed number or formula, an impossible cell and other bad input are refused.
- The kind, place and message of each problem under "What's refused".
- Splitting the text into tags, values and keywords, with their lines and columns. That includes ignoring a final Ctrl-Z, and the byte-order marks of joined files.
- Finding a column by its tag, in any case and either spelling, and which tags hold the formulas. Where they're listed under both names, the proofs cover `_space_group_symop_operation_xyz`, and that the other list has to match it is only tested.
- Which blocks list atoms, by `cif_Document_lists_atoms`, and whether their names differ.
- Reading a cell's lengths and angles as doubles, turning them into edges, and the limit on the tolerance.
- Uncertainties, and each site's own label, type and occupancy. The order of the sites too, apart from each atom's first.
- **The file tells the truth.** Nothing is proved about writing it. Tests read it back, and compare each site and its origin.
- The C caller.

test/hosts.sh runs the C programs under the address sanitizer, and compares the output with a plain model in Python. The samples were written by hand, and no other crystallography program has checked the output.
