#!/bin/sh
# Builds the library for C++, and runs its callers. It runs in the package's folder.
set -eu

work=$(mktemp -d)
trap 'rm -rf "$work"' EXIT

stet build --lib c airspace.stet -o "$work"
(cd "$work" && cc -O2 -c airspace_rt.c airspace_try.c)

compile() {
  c++ -std=c++20 -O1 -Wall -Wextra -Werror -I"$work" "hosts/cpp/$1.cpp" \
    "$work/airspace_rt.o" "$work/airspace_try.o" "$work/libairspace.a" -pthread -o "$work/$1"
}

compile tests
"$work/tests"
