# Reviews
## 2027-01-09, at d348214
**No bug found.**

### What was tried
All of it ran against the release build, through `expand_cell` or a C caller.
- 4,000 random structures in 10 space groups, from triclinic to cubic, against a new model in exact fractions. They had shuffled and respelled formulas, special positions, ties, thin cells and disorder groups, at several tolerances, with and without `--ordered` and `--places`. Every site and refusal matched.
- 400,000 damaged or cut-off copies of two samples, under the address sanitizer. None panicked, and each cell that was written read back with the same labels and positions.
- Labels that look like keywords, odd numbers and formulas, a file joined to itself or inside a text field, the output as input, extreme cells, malformed options, a full disk, and four threads sharing one document.
- Large input: 960,000 sites, 500,000 listed atoms, 100,000 blocks, a 93 MB text field and 1,536 formulas. None took over 9 s.

### For the owner to decide
Each of these follows README.md or NOTES.md, but exits with 0 and could give a user a wrong crystal. They're worst first. The cell is a 10 Å cube unless another is given, and an atom's row is its label, x, y and z, and then any occupancy, assembly and group.

1. **Ordering can put full atoms on top of each other.** Should such a cell be refused? With `--ordered`:
   - `Mg .1 .1 .1 0.4 A 1` and `Fe .1 .1 .1 0.3 A 1` come out at one place, each with an occupancy of 1.
   - `O1A .1 .1 .1 0.9 A 1` and `O1B .13 .1 .1 0.1 B 2` both get 1, and are 0.3 Å apart.
   - `O1 .02 0 0 0.5 A 1` under an inversion gives two full sites 0.4 Å apart, since its group has no `-`.
   - A group `-1` with atoms at x = 0, 0.38 and 0.76 on a 4 Å edge is left 0.96 Å from itself in the next cell.
2. **Ordering can drop a whole molecule if the file names no assemblies.** `O1 .2 .2 .2 0.5 . 1` and the unrelated `C1 .52 .5 .5 0.5 . -1`, under an inversion, count as alternatives, so C1 has no site. Likewise two separate disorders that both use groups 1 and 2 get one choice, so an atom with 0.2 was kept over its alternative with 0.8. Should a file with no assemblies need `--keep`?
3. **The group's name isn't compared with its formulas.** `'F m -3 m'` with only `x,y,z` listed gives `Na 0 0 0` one site and not four. A block with no formulas and the name `'P 1'` is taken as P 1, even beside `_space_group_IT_number 2` and the Hall symbol `'-P 1'`. Should a plain contradiction be refused?
4. **An atom on a special position can come out three times.** With a threefold axis, a = b = 12 and γ = 120, that happens to `O 0.333 0.667 0 0.5`, which is exempt from crowding. It also happens to the fully occupied `O 0.33 0.67 0`, whose sites are 0.12 Å apart. Should these be refused too?
5. **Few places can write two sites as one.** This is the open question in NOTES.md. `O 0.0004 0 0 0.5` under an inversion in a 20 Å cube, with `--places 3`, gives two rows at `0.000 0.000 0.000`. In a 130 Å cube, so does a fully occupied atom.
6. **A wrong angle can pass.** A misspelled `_cell_angle_betta 110` gives β = 90. And in a long cell, 4 by 10 by 100 Å, `-x,-y,z` passes the 1% test with β = 97. Should an angle be required, or be checked in degrees?
7. **Uncertainties can mislead.** `O 0.1000(1) 0.2000(2) 0` on the hexagonal position x, 2x gives a copy's x−y an uncertainty of 0.00022, where 0.0001 is right. `_cell_length_a_su`, `_atom_site_occupancy_su` and `_atom_site_fract_x_esd` are dropped, though `_atom_site_fract_x_su` is read. Should those be carried?

## 2027-01-09, at 9ece304
**No bug found.** This looked where the review above didn't, and its seven gaps still stand.

### What was tried
All of it ran against the release build, through `expand_cell` or a C caller.
- 20,000 files built from a known answer, with up to three blocks, shuffled items, every kind of quoting and line end, and text that looks like CIF. Each value's text, kind, line and column matched, as did each site's fields and uncertainties, each short row's place, and the output when read back. The exceptions were three Latin-1 files that were also valid UTF-8, and were read as that, as NOTES.md says.
- 3,000 structures in five space groups, each given again with slanted axes and another origin. The complete and ordered cells kept the same sites, and the same files were refused.
- A C host with other rounding modes, floating-point traps, a small stack, and allocations failing inside `cif_TRY`. Answers didn't change, and 1,000 rounds leaked nothing. README.md's example works as C99, as C++, linked statically and in a shared library.
- The samples cut off at every byte, a link, and the command piped into itself.
- 20,000 assemblies, 100,000 groups, 100,000 atoms in one `-` group, 500,000 tags, a million reflections and tolerances from 0 to 5 Å, each in 3 s or less. 1,000 blocks with two lists of 192 formulas took 10 s. Only gap 12 was slow.

### For the owner to decide
These are numbered on from the list above, worst first, and are written in the same way. Each exits with 0. The rules allow them, though README.md understates the time in 12.

8. **Ordering can lose half of what's in a `-` group.** It leaves out whole copies, as rule 12 says, and never compares what's kept with the occupancies. Should it refuse a cell that's far from them? With `--ordered`:
   - Under an inversion, `C1 .02 0 0 0.5 A -1` with the distant `O1 .3 .3 .3 1 A -1` has one site of O1 and not two, though O1 is fully occupied and overlaps nothing.
   - `N1 .03 .055 0 0.5 A -1`, under `x,y,z -x,y,-z -x,-y,-z x,-y,z`, is half of an N₂ molecule that lies across the mirror. Its other half is 1.1 Å away, and counts as an overlap. So one lone atom is left, where the occupancies add up to two.
9. **A file that's cut short can give a wrong crystal.** CIF has no end mark, so only a cut that breaks a rule is seen. `head -n 38 samples/salt.cif` ends inside the formulas, which happen to be a smaller group, and gives 2 sites and not 8. That's gap 3 again. `head -c -7 samples/quartz.cif` ends inside the last number, and puts O1 at z = 0.7 and not 0.7858. Should `_atom_site_site_symmetry_multiplicity` be checked where it's given, or a last line with no end be refused? `Na 0 0 0` with a multiplicity of 4 passes with one site.
10. **The advice on crowding can lead to a wrong count.** `O .006 0 0` on a fourfold axis is refused with "only 0.08485 Å apart, so try a larger tolerance". At 0.09 or 0.1 it then gives two full sites 0.12 Å apart, where one is right. It takes 0.13 to get one. Should the message name a tolerance that's enough, or a merge that leaves two of four be refused?
11. **An occupancy isn't checked, and ordering can make up an atom.** `-3` and `50` are written as they are. With `--ordered`, `O1 .2 .2 .2 0 A 1` has an occupancy of 0 and comes out with 1, since it's its assembly's only group. So does an atom with 0.05. Should an occupancy outside 0 to 1 be refused, and should such a group need `--keep`?
12. **A supercell with all its formulas listed takes minutes.** This is one atom under the 192 formulas of F m -3 m, repeated n times along each edge with exact shifts. For n = 2, 3, 4 and 5 there are 1,536, 5,184, 12,288 and 24,000 formulas, which took 0.3 s, 7 s, 65 s and 373 s. That's nearer the cube of their number than the square, though README.md gives the cube only for lists that are all pure translations. It isn't counted as a bug, since README.md warns of long lists and no standard setting has more than 192. Do users have such files?
13. **Alternatives that are marked in another way all stay.** `--ordered` keeps both `O .25 .25 .7 0.6` and `O .27 .25 .7 0.4`, which are 0.2 Å apart, if they're told apart by mmCIF's `_atom_site_label_alt_id`, or by assemblies with no groups. The first of those columns is also dropped from the output. Should `--ordered` refuse such a file?
14. **A missing value can change its meaning.** In a file with groups and no occupancies, `--keep A=1` adds that column, and atoms in no group get `?`, which is unknown, where the file's default was 1. A column of labels that are all `?` gives sites named `'?_1'` and so on, and the type symbols aren't used. Should those be `1` and the type symbol?
