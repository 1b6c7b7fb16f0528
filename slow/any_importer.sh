#!/bin/sh
# Every claim holds for any program that adds the package, whichever of them it relies on. Run this
# from the project's top after changing a claim or a proof. It takes over a minute.
#
# `stet prove` works out limits for a lemma's parameters that an importer may not, and publishing
# is the only command that proves without them. It only warns, and it leaves a file in the project,
# so this publishes a copy to a temporary folder and reads the warnings.
set -eu

folder=$(mktemp -d)
trap 'rm -rf "$folder"' EXIT

cp -R . "$folder/visits"
cd "$folder/visits"
stet publish ../release visits 1 > ../log 2>&1 || { cat ../log; exit 1; }
if grep not-assumed ../log; then exit 1; fi
grep "will assume its claims" ../log
