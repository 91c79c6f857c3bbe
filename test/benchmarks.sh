#!/bin/sh
# Puts twenty million sightings through each benchmark, in an optimized build, and checks what it
# prints.
set -e
folder=$(mktemp -d)
trap 'rm -r "$folder"' EXIT

# Usage: run BENCHMARK SECONDS [ARGUMENTS]
# Each takes a few seconds at most. The limits leave room for a slow, busy machine.
run() {
  name=$1 seconds=$2
  shift 2
  stet build "bench/$name.stet" -o "$folder/$name"
  timeout "$seconds" "$folder/$name" "$@" > "$folder/output"
}

run even_spread 20
grep '^merged 20,000,000 sightings from 4,000 cameras in ' "$folder/output"

# The checksum is the one that the untuned merger gave.
run season 20 1
grep -x 'merged 20,000,000 sightings, with checksum 16807126714434735140' "$folder/output"

run span 20
grep -x '40,000 entries from time 2000 to 2009' "$folder/output"

run salvage 40
diff - "$folder/output" <<END
kept 4,000, set aside 19,996,000, 4000 cameras listed
kept 20,000,000, set aside 0, whole
END
