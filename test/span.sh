#!/bin/sh
# Merges a short span of twenty million sightings in an optimized build, which checks every entry.
set -e
folder=$(mktemp -d)
trap 'rm -r "$folder"' EXIT

stet build bench/span.stet -o "$folder/span"

# It takes under a second. The limit leaves room for a slow, busy machine.
timeout 20 "$folder/span" > "$folder/output"
grep -x '40,000 entries from time 2000 to 2009' "$folder/output"
