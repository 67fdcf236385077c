#!/bin/sh
# Builds the library and one of the C++ programs, and runs it. Start it in the package's folder.
# Each program is built in a folder of its own, since the scripts in test/ run side by side.
set -eu

program=$1
shift
dist=dist/for-$program
stet build --lib c stacker.stet -o "$dist/c" >&2
make -s -C hosts/cpp dist="../../$dist" "../../$dist/$program" >&2
exec "$dist/$program" "$@"
