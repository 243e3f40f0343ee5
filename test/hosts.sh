#!/bin/sh
# Builds the library for C++, and runs the programs in hosts/cpp. It runs in the package's folder.
set -eu

stet build --lib c roof.stet -o dist/c

compile() {
  name=$1
  shift
  c++ -std=c++20 -Wall -Wextra -Werror "$@" -Idist/c "hosts/cpp/$name.cpp" dist/c/libroof.a -pthread -o "dist/$name"
}

compile tests -O1
dist/tests
