#!/bin/sh
# Builds the library for C, and runs the C tests and the example. It runs in the package's folder.
set -eu

stet build --lib c hull.stet -o dist/c

compile() {
  cc -O2 -Wall -Wextra -Werror -iquote dist/c -iquote examples "$1" examples/mesh.c \
    dist/c/hull_rt.c dist/c/libhull.a -pthread -lm -o "$2"
}

compile test/caller.c dist/caller
dist/caller

compile examples/coaster.c dist/coaster
dist/coaster
