# Alpha quartz, SiO2. The numbers are typical ones, and don't come from one measurement.
data_quartz
_chemical_name_mineral 'alpha quartz'
_cell_length_a 4.916(1)
_cell_length_b 4.916(1)
_cell_length_c 5.4054(4)
_cell_angle_alpha 90
_cell_angle_beta 90
_cell_angle_gamma 120
_space_group_name_H-M_alt 'P 32 2 1'

loop_
_space_group_symop_operation_xyz
'x, y, z'
'-y, x-y, z+2/3'
'-x+y, -x, z+1/3'
'y, x, -z'
'x-y, -y, -z+1/3'
'-x, -x+y, -z+2/3'

loop_
_atom_site_label
_atom_site_type_symbol
_atom_site_fract_x
_atom_site_fract_y
_atom_site_fract_z
Si1 Si 0.4697(1) 0 0.6667
O1 O 0.4135(3) 0.2669(2) 0.7858(2)
