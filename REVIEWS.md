# Reviews
## 2027-01-09, at d348214
**No bug found.**

### What was tried
All of it ran against the release build, through `expand_cell` or a C caller.
- 4,000 random structures in 10 space groups, from triclinic to cubic, against a new model in exact fractions. They had shuffled and respelled formulas, special positions, ties, thin cells and disorder groups, at several tolerances, with and without `--ordered` and `--places`. Every site and refusal matched.
- 400,000 damaged or cut-off copies of two samples, under the address sanitizer. None panicked, and each cell that was written read back with the same labels and positions.
- Labels that look like keywords, odd numbers and formulas, a file joined to itself or inside a text field, the output as input, extreme cells, malformed options, a full disk, and four threads sharing one document.
- Large input: 960,000 sites, 500,000 listed atoms, 100,000 blocks, a 93 MB text field and 1,536 formulas. None took over 9 s.

### For the owner to decide
Each of these follows README.md or NOTES.md, but exits with 0 and could give a user a wrong crystal. They're worst first. The cell is a 10 Å cube unless another is given, and an atom's row is its label, x, y and z, and then any occupancy, assembly and group.

1. **Ordering can put full atoms on top of each other.** Should such a cell be refused? With `--ordered`:
   - `Mg .1 .1 .1 0.4 A 1` and `Fe .1 .1 .1 0.3 A 1` come out at one place, each with an occupancy of 1.
   - `O1A .1 .1 .1 0.9 A 1` and `O1B .13 .1 .1 0.1 B 2` both get 1, and are 0.3 Å apart.
   - `O1 .02 0 0 0.5 A 1` under an inversion gives two full sites 0.4 Å apart, since its group has no `-`.
   - A group `-1` with atoms at x = 0, 0.38 and 0.76 on a 4 Å edge is left 0.96 Å from itself in the next cell.
2. **Ordering can drop a whole molecule if the file names no assemblies.** `O1 .2 .2 .2 0.5 . 1` and the unrelated `C1 .52 .5 .5 0.5 . -1`, under an inversion, count as alternatives, so C1 has no site. Likewise two separate disorders that both use groups 1 and 2 get one choice, so an atom with 0.2 was kept over its alternative with 0.8. Should a file with no assemblies need `--keep`?
3. **The group's name isn't compared with its formulas.** `'F m -3 m'` with only `x,y,z` listed gives `Na 0 0 0` one site and not four. A block with no formulas and the name `'P 1'` is taken as P 1, even beside `_space_group_IT_number 2` and the Hall symbol `'-P 1'`. Should a plain contradiction be refused?
4. **An atom on a special position can come out three times.** With a threefold axis, a = b = 12 and γ = 120, that happens to `O 0.333 0.667 0 0.5`, which is exempt from crowding. It also happens to the fully occupied `O 0.33 0.67 0`, whose sites are 0.12 Å apart. Should these be refused too?
5. **Few places can write two sites as one.** This is the open question in NOTES.md. `O 0.0004 0 0 0.5` under an inversion in a 20 Å cube, with `--places 3`, gives two rows at `0.000 0.000 0.000`. In a 130 Å cube, so does a fully occupied atom.
6. **A wrong angle can pass.** A misspelled `_cell_angle_betta 110` gives β = 90. And in a long cell, 4 by 10 by 100 Å, `-x,-y,z` passes the 1% test with β = 97. Should an angle be required, or be checked in degrees?
7. **Uncertainties can mislead.** `O 0.1000(1) 0.2000(2) 0` on the hexagonal position x, 2x gives a copy's x−y an uncertainty of 0.00022, where 0.0001 is right. `_cell_length_a_su`, `_atom_site_occupancy_su` and `_atom_site_fract_x_esd` are dropped, though `_atom_site_fract_x_su` is read. Should those be carried?
