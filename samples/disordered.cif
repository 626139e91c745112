data_d # A made-up structure. O1 has two places, and C1-N1 lies across a center of inversion.
_cell_length_a 8 _cell_length_b 10 _cell_length_c 12 _cell_angle_beta 100
loop_ _space_group_symop_operation_xyz x,y,z -x,y+1/2,-z+1/2 -x,-y,-z x,-y+1/2,z+1/2
loop_ _atom_site_label _atom_site_fract_x _atom_site_fract_y _atom_site_fract_z
_atom_site_occupancy _atom_site_disorder_assembly _atom_site_disorder_group
Cl1 0.25 0.1 0.3 1 . .
O1A 0.40 0.15 0.33 0.38(1) A 1
O1B 0.38 0.19 0.30 0.62(1) A 2
C1 0.04 0.01 0 0.5 B -1
N1 0.18 0.05 0 0.5 B -1
O9 0.7 0.3 0.1 0.25 . .
