#!/bin/sh
# Releases the program on standard input from a fresh start, in a new project that adds this package,
# and checks that it prints $1. Such a project proves the package's claims again, under stricter
# rules than `stet prove` applies here.
set -eu

package=$PWD
project=$(mktemp -d)
trap 'rm -rf "$project"' EXIT
source=$(cat)
cd "$project"

# Proving takes every core, and `nice` keeps that from slowing the scripts that time themselves.
stet new . tool empty
nice stet add "$package" local/visits
printf '%s\n' "$source" > src/main.stet
nice stet release --fresh

out/main > printed.txt
printf '%s\n' "$1" | diff - printed.txt
