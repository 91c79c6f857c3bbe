#!/bin/sh
# Runs each of README.md's programs as a user would, and compares what it prints with the text that
# follows it there.
set -e
package=$PWD
folder=$(mktemp -d)
trap 'rm -rf "$folder"' EXIT

cp package.stet "$folder"
cd "$folder"
stet add "$package" forest/timeline

awk '
  /^```stet/ { count++; file = "sample_" count ".stet"; next }
  /^```text/ { file = "sample_" count ".expected"; next }
  /^```/ { file = "" }
  file { print > file }
' "$package/README.md"

for sample in sample_*.stet; do
  stet run "$sample" > output
  diff "${sample%.stet}.expected" output
done

after_imports() { sed -n '/^import /,$p' "$1" | grep -v '^import '; }

# Tests can only reach a program's copy in demo/, so README.md has to show the same code.
check_is_shown() {
  after_imports "$package/$1" > tested
  for sample in sample_*.stet; do
    if after_imports "$sample" | cmp -s - tested; then return; fi
  done

  echo "README.md doesn't show $1 as it is" >&2
  exit 1
}

check_is_shown demo/dead_cards.stet
check_is_shown demo/one_species.stet
