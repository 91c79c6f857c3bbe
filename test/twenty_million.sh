#!/bin/sh
# Merges the spec's twenty million sightings in an optimized build, which checks every entry.
set -e
folder=$(mktemp -d)
trap 'rm -r "$folder"' EXIT

stet build bench/main.stet -o "$folder/bench"

# It takes under a second. The limit leaves room for a slow, busy machine.
timeout 20 "$folder/bench" > "$folder/output"
grep '^merged 20,000,000 sightings from 4,000 cameras in ' "$folder/output"
