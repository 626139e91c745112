// Reads crystallographic information files (CIF), and writes out the complete cell of atoms.
