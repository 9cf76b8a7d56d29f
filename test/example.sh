#!/bin/sh
# Cuts the example out of README.md, and runs the C tests of it. It runs in the package's folder.
set -e

built=dist/readme
stet build --lib c sweeps.stet -o $built/c

sed -n '/^```c$/,/^```$/p' README.md | grep -v '^```' > $built/example.c

for program in driving_tests mounting_tests; do
  cc -O2 -Wall -Wextra -Werror -iquote $built -iquote $built/c hosts/c/$program.c hosts/c/robot.c \
    $built/c/libsweeps.a -pthread -lm -o $built/$program
  $built/$program
done
