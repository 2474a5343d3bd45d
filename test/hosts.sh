#!/bin/sh
# Builds the library for C++, and runs its tests and examples. It runs in the package's folder.
set -eu

stet build --lib c drivescore.stet -o dist/c
(cd dist/c && cc -O2 -c drivescore_rt.c drivescore_try.c && ar rs libdrivescore.a ./*.o)

# Builds a program from one file, and runs it.
run() {
  program="dist/$(basename "$1" .cpp)"
  c++ -std=c++17 -O2 -Wall -Wextra -Werror -isystem dist/c -I hosts/cpp "$1" \
    dist/c/libdrivescore.a -pthread -o "$program"
  "$program"
}

for test in test/cpp/*.cpp; do run "$test"; done

run examples/demo.cpp > dist/demo.out
diff examples/demo.expected dist/demo.out
