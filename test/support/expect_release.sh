# Releases the program on standard input from a fresh start, in a new project that adds this
# package, and checks that it prints $1. Such a project proves the package's claims again, under
# stricter rules than `stet prove` applies here.
set -eu

package=$PWD
project=$(mktemp -d)
trap 'rm -rf "$project"' EXIT
source=$(cat)
cd "$project"

stet new . tool empty
stet add "$package" local/visits
printf '%s\n' "$source" > src/main.stet
stet release --fresh

out/main > printed.txt
printf '%s\n' "$1" | diff - printed.txt
