#!/bin/sh
# Builds the library for C, and runs the C side's tests. It runs in the package's folder.
set -e

stet build --lib c leveler.stet -o dist/c

compile() {
  cc -O2 -Wall -Wextra -Werror -iquote dist/c "hosts/c/$1.c" dist/c/libleveler.a -lm -o "dist/$1"
}

compile tests
dist/tests
