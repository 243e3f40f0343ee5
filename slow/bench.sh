#!/bin/sh
# Runs the benchmark with a million blocks, which takes about a minute. Run it from the package's folder.
set -eu

stet build --lib c roof.stet -o dist/c
c++ -std=c++20 -O2 -Idist/c hosts/cpp/bench.cpp dist/c/libroof.a -pthread -o dist/bench
dist/bench 100
