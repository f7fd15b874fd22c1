#!/bin/sh
# Checks that the only place the demo is listed as writing to is its record, the second argument.
set -eu
written=$(stet needs -v demo/main.stet | awk -F ' [|] ' '$1 == "write" { print $2 }' | sort -u)
[ "$written" = '$2' ] || { echo "the demo may write to: $written"; exit 1; }
