#!/bin/sh
set -eu
# Builds the library for C, compares the demo's output with closet.txt, and runs the C checks.

stet build --lib c outage.stet -o dist/c
for program in closet checks; do
  cc -O2 -Wall -Wextra -Werror -iquote dist/c "hosts/c/$program.c" dist/c/outage_rt.c dist/c/liboutage.a \
    -pthread -o "dist/$program"
done

dist/closet > dist/closet.txt
diff hosts/c/closet.txt dist/closet.txt
dist/checks
