#!/bin/sh
# Releases programs that add this package, as its users would.
set -eu
package=$PWD
work=$(mktemp -d)
trap 'rm -rf "$work"' EXIT

# Releases the program on standard input, and checks that it prints $2.
try_program() (
  stet new "$work/$1" tool empty > /dev/null
  cd "$work/$1"
  cat > src/main.stet
  stet add "$package" local/costlymap > /dev/null
  stet release
  printed=$(out/main)
  [ "$printed" = "$2" ] || { echo "$1 printed: $printed"; exit 1; }
)

sed -n '/^```stet$/,/^```$/p' README.md | grep -v '^```' | try_program readme "stone = notes
avoided 40
cat is on page 1"
