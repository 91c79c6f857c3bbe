#!/bin/sh
# Salvages twenty million sightings in an optimized build, without corrections and then with them.
set -e
folder=$(mktemp -d)
trap 'rm -r "$folder"' EXIT

stet build bench/salvage.stet -o "$folder/salvage"

# It takes a few seconds. The limit leaves room for a slow, busy machine.
timeout 40 "$folder/salvage" > "$folder/output"
diff - "$folder/output" <<END
kept 4,000, set aside 19,996,000, 4000 cameras listed
kept 20,000,000, set aside 0, whole
END
