#!/bin/sh
# Every claim holds for any program that adds the package, whichever of them it relies on. Run this
# from the project's top after changing a claim or a proof. It takes over a minute.
#
# `stet prove` works out limits for a lemma's parameters that an importer may not, and publishing
# is the only command that proves without them. It only warns, and here writes to a temporary folder.
set -eu

folder=$(mktemp -d)
trap 'rm -rf "$folder"' EXIT

stet publish "$folder/release" visits 1 > "$folder/log" 2>&1 || { cat "$folder/log"; exit 1; }
if grep not-assumed "$folder/log"; then exit 1; fi
grep "will assume its claims" "$folder/log"
