#!/bin/sh
# Builds the library for C++, and runs its tests and examples. It runs in the package's folder.
set -eu

stet build --lib c drivescore.stet -o dist/c
(cd dist/c && cc -O2 -c drivescore_rt.c drivescore_try.c && ar rs libdrivescore.a ./*.o)

# Builds a program from one file, and runs it.
run() {
  program="dist/$(basename "$1" .cpp)"
  c++ -std=c++17 -O2 -Wall -Wextra -Werror -isystem dist/c -I hosts/cpp "$1" \
    dist/c/libdrivescore.a -pthread -o "$program"
  "$program"
}

for test in test/cpp/*.cpp; do run "$test"; done

run examples/demo.cpp > dist/demo.out
diff examples/demo.expected dist/demo.out

# Prints the code block in README.md that has this language and this number.
block() {
  awk -v fence="\`\`\`$1" -v wanted="$2" '
    $0 == "```" { is_inside = 0 }
    is_inside
    $0 == fence && ++count == wanted { is_inside = 1 }
  ' README.md
}

# Each program in README.md prints the text that comes after it.
for number in $(seq "$(grep -c '^```cpp$' README.md)"); do
  block cpp "$number" > dist/readme.cpp
  run dist/readme.cpp > dist/readme.out
  block text "$number" | diff - dist/readme.out
done
