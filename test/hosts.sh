#!/bin/sh
# Builds the library for C++, and runs its callers. It runs in the package's folder.
set -eu

work=$(mktemp -d)
trap 'rm -rf "$work"' EXIT

stet build --lib c airspace.stet -o "$work"
(cd "$work" && cc -O2 -c airspace_rt.c airspace_try.c)

# Takes the name of a program, and the folder that has its source.
compile() {
  c++ -std=c++20 -O1 -Wall -Wextra -Werror -I"$work" -Ihosts/cpp "$2/$1.cpp" \
    "$work/airspace_rt.o" "$work/airspace_try.o" "$work/libairspace.a" -pthread -o "$work/$1"
}

compile tests hosts/cpp
"$work/tests"

compile planner hosts/cpp

# Runs the planner, and compares its exit code and all that it prints with what's expected.
expect() {
  wanted=$1
  shift
  code=0
  "$work/planner" "$@" >"$work/printed" 2>&1 </dev/null || code=$?
  diff -u - "$work/printed"
  [ "$code" = "$wanted" ] || { echo "planner $*: exited with $code, not $wanted"; exit 1; }
}

expect 1 check examples/estrela.txt 600 1993 <<'END'
the corner 401000N 0072000W is 611 m outside the circle in Q)
the upper limit in Q) is below the one in G)
END

expect 1 redraft examples/estrela.txt <<'END'
heights above ground and sea level can't be compared without an elevation
END

sed 's|030/4015N|096/4014N|' examples/estrela.txt >"$work/mended.txt"
expect 0 redraft examples/estrela.txt 600 1993 <"$work/mended.txt"
echo "no contradictions" | expect 0 check "$work/mended.txt" 600 1993

expect 0 hours examples/estrela.txt <<'END'
2027-08-13 01:00 to 2027-08-13 02:00 UTC
2027-08-13 22:00 to 2027-08-14 02:00 UTC
2027-08-14 22:00 to 2027-08-14 23:00 UTC
END

"$work/planner" new >"$work/new.txt"
echo "no contradictions" | expect 0 check "$work/new.txt" 120 902

echo "can't open nowhere.txt" | expect 2 check nowhere.txt
echo "1km isn't a whole number of metres" | expect 2 check examples/estrela.txt 0 1km

# Prints the lines of README.md that follow this one, up to the end of their block.
shown_after() {
  awk -v first="$1" 'is_on && /^```/ { exit } is_on { print } $0 == first { is_on = 1 }' README.md
}

shown_after '```text' | diff -u - examples/estrela.txt
shown_after '$ dist/planner check examples/estrela.txt 600 1993' |
  expect 1 check examples/estrela.txt 600 1993
shown_after '$ dist/planner redraft examples/estrela.txt 600 1993' |
  expect 0 redraft examples/estrela.txt 600 1993

shown_after '```cpp' >"$work/example.cpp"
compile example "$work"
"$work/example" >"$work/printed"
shown_after '$ dist/example' | diff -u - "$work/printed"
