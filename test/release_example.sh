#!/bin/sh
# README.md's example can be released, and prints what README.md shows.
set -eu

readme_block() { sed -n '/^```'"$1"'$/,/^```$/p' README.md | sed '1d;$d'; }

readme_block stet | sh test/support/expect_release.sh "$(readme_block text)"
