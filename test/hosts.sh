#!/bin/sh
# Builds the library for C, and runs the C programs against it. It runs in the package's folder.
set -e

stet build --lib c sweeps.stet -o dist/c

cc -O2 -Wall -Wextra -Werror -iquote dist/c hosts/c/tests.c hosts/c/robot.c dist/c/libsweeps.a \
  -pthread -lm -o dist/tests
dist/tests
