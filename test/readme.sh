#!/bin/sh
# Builds each C++ example in README.md, and checks that it prints the text that's shown after it.
set -eu

dist=dist/for-readme
stet build --lib c stacker.stet -o "$dist/c" >&2
make -s -C hosts/cpp dist="../../$dist" "../../$dist/stacker_rt.o" "../../$dist/stacker_try.o"

rm -f "$dist"/example-*
awk -v stem="$dist/example-" '
  $0 == "```" { file = "" }
  file { print > file }
  $0 == "```cpp" { file = stem (++count) ".cpp" }
  $0 == "```text" { file = stem count ".txt" }
' README.md

for source in "$dist"/example-*.cpp; do
  program=${source%.cpp}
  c++ -std=c++17 -O2 -I"$dist/c" -Ihosts/cpp "$source" "$dist/stacker_rt.o" "$dist/stacker_try.o" \
    "$dist/c/libstacker.a" -pthread -o "$program"
  "$program" > "$program.out"
  diff "$program.txt" "$program.out"
done
