#!/bin/sh
# Builds the library for C, and runs the C programs against it. It runs in the package's folder.
set -e

stet build --lib c sweeps.stet -o dist/c

for program in tests demo; do
  cc -O2 -Wall -Wextra -Werror -iquote dist/c hosts/c/$program.c hosts/c/robot.c dist/c/libsweeps.a \
    -pthread -lm -o dist/$program
done

dist/tests

dist/demo dist/demo.svg > dist/demo.txt
test "$(grep -c ' clock unknown ' dist/demo.txt)" = 4
test "$(grep -c ' corrected .* off by   [0-2] mm' dist/demo.txt)" = 3
test "$(grep -c ' uncorrected ' dist/demo.txt)" = 3
test "$(grep -c ' ahead: [0-9]* mm ' dist/demo.txt)" = 9
grep -q '^ 507 ms .* ahead: 1702 mm ' dist/demo.txt
grep -q '^1011 ms .* ahead: unknown ' dist/demo.txt

# The README shows what the demo prints.
grep ' points  walls off by ' README.md | diff - dist/demo.txt
grep -q '</svg>' dist/demo.svg
