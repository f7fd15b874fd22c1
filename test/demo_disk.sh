#!/bin/sh
# Runs the built demo on a real disk, which may give a new file the inode number of the one that it
# replaces. All the files have one size and modification time.
set -eu
work=$(mktemp -d)
trap 'rm -rf "$work"' EXIT
stet build demo/main.stet -o "$work/demo" > /dev/null
cd "$work"

expect() {
  printed=$(./demo trio record)
  [ "$printed" = "$1" ] || { echo "after '$change', the demo printed: $printed"; exit 1; }
}

for change in 'mv trio/3 trio/2' 'rm trio/2; cp -p trio/3 trio/2; rm trio/3' 'cp -p trio/3 trio/2; rm trio/3'
do
  rm -rf trio record
  mkdir trio
  printf aaaa > trio/1; printf aaaa > trio/2; printf bbbb > trio/3
  touch -t 202601010000 trio/*
  expect "1 = 2
asked for 20 bytes, reused 0, and avoided 4"

  sleep 1  # A change can't be seen until the disk's clock has ticked.
  eval "$change"
  expect "asked for 4 bytes, reused 8, and avoided 4"
  expect "asked for 0 bytes, reused 12, and avoided 4"
done
