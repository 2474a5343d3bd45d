#!/bin/sh
# Builds the library for C++, and runs the programs in hosts/cpp. It runs in the package's folder.
set -eu

stet build --lib c drivescore.stet -o dist/c
(cd dist/c && cc -O2 -c drivescore_rt.c drivescore_try.c && ar rs libdrivescore.a ./*.o)

build() {
  c++ -std=c++17 -O2 -Wall -Wextra -Werror -isystem dist/c "hosts/cpp/$1.cpp" \
    dist/c/libdrivescore.a -pthread -o "dist/$1"
}

build tests
dist/tests

build any_bytes
dist/any_bytes

build memory
dist/memory

build demo
dist/demo | diff hosts/cpp/demo.expected -

build long_run
dist/long_run

build long_study
dist/long_study

build late_events
dist/late_events
