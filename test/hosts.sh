#!/bin/sh
# Builds the library for C, and runs the C programs against it. It runs in the package's folder.
set -e

stet build --lib c sweeps.stet -o dist/c

for program in tests demo; do
  cc -O2 -Wall -Wextra -Werror -iquote dist/c hosts/c/$program.c hosts/c/robot.c dist/c/libsweeps.a \
    -pthread -lm -o dist/$program
done

dist/tests

dist/demo dist/demo.svg > dist/demo.txt
test "$(grep -c ' clock unknown ' dist/demo.txt)" = 4
test "$(grep -c ' corrected .* off by   [0-2] mm' dist/demo.txt)" = 3
test "$(grep -c ' uncorrected ' dist/demo.txt)" = 3
grep -q '</svg>' dist/demo.svg
