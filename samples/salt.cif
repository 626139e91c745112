# Rock salt, with all 192 formulas of its space group. Its first block has no atoms, as is usual in
# a journal's files.
data_global
_publ_section_title
;
The structure of rock salt
;

data_salt
_cell_length_a 5.6402(3)
_cell_length_b 5.6402(3)
_cell_length_c 5.6402(3)
_symmetry_space_group_name_H-M 'F m -3 m'

loop_
_atom_site_label
_atom_site_type_symbol
_atom_site_fract_x
_atom_site_fract_y
_atom_site_fract_z
_atom_site_occupancy
Na1 Na+ 0 0 0 1
Cl1 Cl- 0.5 0.5 0.5 1

loop_
_symmetry_equiv_pos_as_xyz
x,y,z x,y,-z x,-y,z x,-y,-z
-x,y,z -x,y,-z -x,-y,z -x,-y,-z
x,z,y x,z,-y x,-z,y x,-z,-y
-x,z,y -x,z,-y -x,-z,y -x,-z,-y
y,x,z y,x,-z y,-x,z y,-x,-z
-y,x,z -y,x,-z -y,-x,z -y,-x,-z
y,z,x y,z,-x y,-z,x y,-z,-x
-y,z,x -y,z,-x -y,-z,x -y,-z,-x
z,x,y z,x,-y z,-x,y z,-x,-y
-z,x,y -z,x,-y -z,-x,y -z,-x,-y
z,y,x z,y,-x z,-y,x z,-y,-x
-z,y,x -z,y,-x -z,-y,x -z,-y,-x
x,y+1/2,z+1/2 x,y+1/2,-z+1/2 x,-y+1/2,z+1/2 x,-y+1/2,-z+1/2
-x,y+1/2,z+1/2 -x,y+1/2,-z+1/2 -x,-y+1/2,z+1/2 -x,-y+1/2,-z+1/2
x,z+1/2,y+1/2 x,z+1/2,-y+1/2 x,-z+1/2,y+1/2 x,-z+1/2,-y+1/2
-x,z+1/2,y+1/2 -x,z+1/2,-y+1/2 -x,-z+1/2,y+1/2 -x,-z+1/2,-y+1/2
y,x+1/2,z+1/2 y,x+1/2,-z+1/2 y,-x+1/2,z+1/2 y,-x+1/2,-z+1/2
-y,x+1/2,z+1/2 -y,x+1/2,-z+1/2 -y,-x+1/2,z+1/2 -y,-x+1/2,-z+1/2
y,z+1/2,x+1/2 y,z+1/2,-x+1/2 y,-z+1/2,x+1/2 y,-z+1/2,-x+1/2
-y,z+1/2,x+1/2 -y,z+1/2,-x+1/2 -y,-z+1/2,x+1/2 -y,-z+1/2,-x+1/2
z,x+1/2,y+1/2 z,x+1/2,-y+1/2 z,-x+1/2,y+1/2 z,-x+1/2,-y+1/2
-z,x+1/2,y+1/2 -z,x+1/2,-y+1/2 -z,-x+1/2,y+1/2 -z,-x+1/2,-y+1/2
z,y+1/2,x+1/2 z,y+1/2,-x+1/2 z,-y+1/2,x+1/2 z,-y+1/2,-x+1/2
-z,y+1/2,x+1/2 -z,y+1/2,-x+1/2 -z,-y+1/2,x+1/2 -z,-y+1/2,-x+1/2
x+1/2,y,z+1/2 x+1/2,y,-z+1/2 x+1/2,-y,z+1/2 x+1/2,-y,-z+1/2
-x+1/2,y,z+1/2 -x+1/2,y,-z+1/2 -x+1/2,-y,z+1/2 -x+1/2,-y,-z+1/2
x+1/2,z,y+1/2 x+1/2,z,-y+1/2 x+1/2,-z,y+1/2 x+1/2,-z,-y+1/2
-x+1/2,z,y+1/2 -x+1/2,z,-y+1/2 -x+1/2,-z,y+1/2 -x+1/2,-z,-y+1/2
y+1/2,x,z+1/2 y+1/2,x,-z+1/2 y+1/2,-x,z+1/2 y+1/2,-x,-z+1/2
-y+1/2,x,z+1/2 -y+1/2,x,-z+1/2 -y+1/2,-x,z+1/2 -y+1/2,-x,-z+1/2
y+1/2,z,x+1/2 y+1/2,z,-x+1/2 y+1/2,-z,x+1/2 y+1/2,-z,-x+1/2
-y+1/2,z,x+1/2 -y+1/2,z,-x+1/2 -y+1/2,-z,x+1/2 -y+1/2,-z,-x+1/2
z+1/2,x,y+1/2 z+1/2,x,-y+1/2 z+1/2,-x,y+1/2 z+1/2,-x,-y+1/2
-z+1/2,x,y+1/2 -z+1/2,x,-y+1/2 -z+1/2,-x,y+1/2 -z+1/2,-x,-y+1/2
z+1/2,y,x+1/2 z+1/2,y,-x+1/2 z+1/2,-y,x+1/2 z+1/2,-y,-x+1/2
-z+1/2,y,x+1/2 -z+1/2,y,-x+1/2 -z+1/2,-y,x+1/2 -z+1/2,-y,-x+1/2
x+1/2,y+1/2,z x+1/2,y+1/2,-z x+1/2,-y+1/2,z x+1/2,-y+1/2,-z
-x+1/2,y+1/2,z -x+1/2,y+1/2,-z -x+1/2,-y+1/2,z -x+1/2,-y+1/2,-z
x+1/2,z+1/2,y x+1/2,z+1/2,-y x+1/2,-z+1/2,y x+1/2,-z+1/2,-y
-x+1/2,z+1/2,y -x+1/2,z+1/2,-y -x+1/2,-z+1/2,y -x+1/2,-z+1/2,-y
y+1/2,x+1/2,z y+1/2,x+1/2,-z y+1/2,-x+1/2,z y+1/2,-x+1/2,-z
-y+1/2,x+1/2,z -y+1/2,x+1/2,-z -y+1/2,-x+1/2,z -y+1/2,-x+1/2,-z
y+1/2,z+1/2,x y+1/2,z+1/2,-x y+1/2,-z+1/2,x y+1/2,-z+1/2,-x
-y+1/2,z+1/2,x -y+1/2,z+1/2,-x -y+1/2,-z+1/2,x -y+1/2,-z+1/2,-x
z+1/2,x+1/2,y z+1/2,x+1/2,-y z+1/2,-x+1/2,y z+1/2,-x+1/2,-y
-z+1/2,x+1/2,y -z+1/2,x+1/2,-y -z+1/2,-x+1/2,y -z+1/2,-x+1/2,-y
z+1/2,y+1/2,x z+1/2,y+1/2,-x z+1/2,-y+1/2,x z+1/2,-y+1/2,-x
-z+1/2,y+1/2,x -z+1/2,y+1/2,-x -z+1/2,-y+1/2,x -z+1/2,-y+1/2,-x
