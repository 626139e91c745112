#!/bin/sh
# Builds the library for C, and tests it from there. It runs in the package's folder, and needs cc
# and python3.
set -eu

stet build --lib c cif.stet -o dist/c

compile() {
  cc -O2 -Wall -Wextra -Werror -iquote dist/c "$@" dist/c/cif_rt.c dist/c/libcif.a -pthread
}

compile -fsanitize=address,undefined hosts/c/library_test.c -o dist/library_test
dist/library_test

compile -fsanitize=address,undefined hosts/c/expand_cell.c -o dist/expand_cell_checked
EXPAND_CELL=dist/expand_cell_checked python3 -B -m unittest discover -s hosts/c
