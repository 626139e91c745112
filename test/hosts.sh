#!/bin/sh
# Builds the library for C, and tests it from there. It runs in the package's folder, and needs cc.
set -eu

stet build --lib c cif.stet -o dist/c

compile() {
  cc -O2 -Wall -Wextra -Werror -iquote dist/c "$@" dist/c/cif_rt.c dist/c/libcif.a -pthread
}

compile -fsanitize=address,undefined hosts/c/library_test.c -o dist/library_test
dist/library_test
