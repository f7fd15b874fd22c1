#!/bin/sh
# Runs the commands of the README's example of the demo, and checks that they print what it shows.
set -eu
work=$(mktemp -d)
trap 'rm -rf "$work"' EXIT
example=$(awk '/^```/ { inside = /console/; next } inside' README.md)
[ -n "$example" ] || { echo "the README has no example of the demo"; exit 1; }
stet build demo/main.stet -o "$work/tmp/demo" > /dev/null
cd "$work"

printed=$(echo "$example" | sed -n 's/^[$] //p' | sh -e)
[ "$printed" = "$(echo "$example" | grep -v '^[$] ')" ] || { echo "it printed: $printed"; exit 1; }
