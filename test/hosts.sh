#!/bin/sh
# Builds the library for C++, and runs the programs in hosts/cpp. It runs in the package's folder.
set -eu

stet build --lib c roof.stet -o dist/c

compile() {
  name=$1
  shift
  c++ -std=c++20 -Wall -Wextra -Werror "$@" -Idist/c "hosts/cpp/$name.cpp" dist/c/libroof.a -pthread -o "dist/$name"
}

compile tests -O1
dist/tests

compile bench -O2
dist/bench 60

compile demo -O1
dist/demo > dist/demo.txt
grep -q 'falls: removed 11,1 > overloaded 3,5' dist/demo.txt
grep -q 'Of 51 blocks, 22 stand and 29 are rubble' dist/demo.txt
grep -q "Heaps block 17 cells of the tunnel's length" dist/demo.txt
grep -q 'falls: burdened 11,4 > overloaded 6,4 > overloaded 16,4' dist/demo.txt
grep -q 'Of 63 blocks, 52 stand and 11 are rubble' dist/demo.txt

# README.md's first program has to print what that page says it does.
first_block() {
  awk -v fence="\`\`\`$1" '$0 == fence { is_inside = 1; next } is_inside && /^```/ { exit } is_inside' README.md
}

first_block cpp > dist/beam.cpp
first_block text > dist/beam.txt
c++ -std=c++20 -O2 -Idist/c -Ihosts/cpp dist/beam.cpp dist/c/libroof.a -pthread -o dist/beam
dist/beam | diff dist/beam.txt -
