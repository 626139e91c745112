#!/bin/sh
# Orders a million sites through the C caller. It runs in the package's folder, and needs cc and
# python3.
set -eu

out=dist/million
stet build --lib c cif.stet -o $out
cc -O2 -iquote $out hosts/c/expand_cell.c $out/cif_rt.c $out/libcif.a -pthread -o $out/expand_cell
EXPAND_CELL=$out/expand_cell python3 -B hosts/c/million.py
