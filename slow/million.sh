#!/bin/sh
# Runs test/large.sh on a million objects, which takes a few minutes. Set PROGRAM to the built
# program's full path.
set -eu

script=$(cd "$(dirname "$0")/../test" && pwd)/large.sh
folder=$(mktemp -d)
trap 'rm -rf "$folder"' EXIT
cd "$folder"

# A command has ten minutes here, since just importing that many takes most of one.
TIME_LIMIT=600 sh "$script" 1000000
