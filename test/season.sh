#!/bin/sh
# Merges a season in an optimized build. The checksum is the one that the untuned merger gave.
set -e
folder=$(mktemp -d)
trap 'rm -r "$folder"' EXIT

stet build bench/season.stet -o "$folder/season"

# It takes under a second. The limit leaves room for a slow, busy machine.
timeout 20 "$folder/season" 1 > "$folder/output"
grep -x 'merged 20,000,000 sightings, with checksum 16807126714434735140' "$folder/output"
