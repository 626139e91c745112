# Crystal Structure Text
A library for C programs that reads crystallographic information files (CIF), and writes out the complete repeating cell of atoms.

A CIF file lists a few atoms, and formulas such as `-x, y+1/2, z` that generate the rest. The library parses the file's tagged values, tables and uncertainties, applies the formulas with exact fractions, and wraps the positions into one cell. It works on bytes in memory, so the files and the physics stay with the caller.

## Build and run
    stet release cif.stet --lib c -o out
    cc -O2 -iquote out hosts/c/expand_cell.c out/cif_rt.c out/libcif.a -pthread -o out/expand_cell
    out/expand_cell samples/quartz.cif > out/quartz_cell.cif

`expand_cell FILE [TOLERANCE]` is a small caller. It writes the complete cell of each structure in FILE, or else says what's wrong as `FILE:LINE:COLUMN: message` and exits with 1. The tolerance is in ångströms, and is 0.01 unless you give one.

What it writes is CIF in the group P 1, with a row for every atom. Each has a label of its own, the listed atom's type and occupancy, its coordinates and their uncertainties (`_atom_site_fract_x_su` and so on), and its origin:

| Column | What it holds |
|-|-|
| `_atom_site_origin_label`, `_atom_site_origin_row` | The listed atom that it came from, and that atom's row |
| `_atom_site_origin_formula`, `_atom_site_origin_formula_row` | The formula that put it there, and that formula's row |

## Call it from C
```c
#include <stdio.h>
#include <string.h>

#include "cif.h"

static int refuse(cif_Problem *problem) {
  fprintf(stderr, "%.*s\n", (int)problem->message.size, problem->message.data);
  cif_drop_Problem(problem);
  return 1;
}

int main(void) {
  const char *file =
      "data_demo _cell_length_a 4 _cell_length_b 5 _cell_length_c 6\n"
      "loop_ _space_group_symop_operation_xyz 'x, y, z' '-x, y+1/2, z'\n"
      "loop_ _atom_site_label _atom_site_fract_x _atom_site_fract_y _atom_site_fract_z\n"
      "O1 0.251(3) 0.75 0\n";

  cif_DocumentOrProblem document = cif_Document_read((cif_Bytes){(const uint8_t *)file, strlen(file)});
  if (document.kind == cif_DocumentOrProblem_failed) return refuse(&document.failed);

  cif_UnitCellOrProblem cell = cif_Document_expand(&document.ok, 0, 0.01);  // Block 0, within 0.01 Å.
  cif_drop_Document(&document.ok);
  if (cell.kind == cif_UnitCellOrProblem_failed) return refuse(&cell.failed);

  cif_SiteSlice sites = cif_UnitCell_sites(&cell.ok);
  for (size_t i = 0; i < sites.size; i++) {  // O1_1 0.251 0.75 0, and then O1_2 0.749 0.25 0
    cif_Text label = sites.data[i].label;
    const cif_Measurement *at = sites.data[i].position.data;
    printf("%.*s %g %g %g\n", (int)label.size, label.data, at[0].value, at[1].value, at[2].value);
  }

  cif_drop_UnitCell(&cell.ok);
}
```
`cif_UnitCell_write` returns the text of the file. `cif_Document_values` returns the values of any tag, and `cif_measurement` reads one as a number with its uncertainty. out/cif.h describes every call.

Text that comes back has no zero byte after it. A bad file gives a `cif_Problem`. Running out of memory, or passing a tag that isn't UTF-8, aborts the process unless the call is inside `cif_TRY`. Leave a call a little over 1 MiB of stack.

5,000 atoms under 192 formulas make 960,000 sites in about 5 seconds and 350 MB. The time grows with the square of the number of formulas, and reading takes about 160 bytes for each value in the file.

## What's proved
- **Exact formulas.** Given an atom's coordinates and a formula as fractions, each new coordinate is the exact result, moved into the cell by whole edges and rounded once to 15 places.
- **One cell.** Those rounded coordinates are at least 0 and less than 1.
- **No atom is lost or doubled.** Of one listed atom's positions, each is kept or is within the tolerance of one that's kept, and none that's kept is within the tolerance of an earlier one. The difference along each axis is taken the short way, across the cell's edge if need be. Turning those differences into ångströms is only tested.
- **No short rows.** Given a table's values, it's refused exactly when they don't fill its last row, at that row's first value. Otherwise each value goes to its own row and column. Finding the values and their places is only tested.

Every index and sum in src/ is proved to be in range too, apart from counters of lines, columns and labels, and a few assumptions that are written as `panic` and checked as the code runs.

## What's only tested
Reading text, numbers and formulas; uncertainties; gathering each atom's positions into one list of sites, with their labels and origins; the doubles that C gets; writing the file, and reading it back; and the C caller. Different listed atoms never merge because the code that merges sees one at a time, and that's tested too.

test/hosts.sh runs the C programs under the address sanitizer, and compares the output with a plain model in Python. The samples were written by hand, and no other crystallography program has checked the output.
