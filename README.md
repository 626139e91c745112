# Crystal Structure Text
A library for C programs that reads crystallographic information files (CIF), and writes out the complete repeating cell of atoms.
