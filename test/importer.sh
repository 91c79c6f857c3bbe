#!/bin/sh
# Checks a library whose own public source and iterators name this package's types. Stet refuses
# those if a type is only an alias for one in a private module, which no other test would notice.
set -e
package=$PWD
folder=$(mktemp -d)
trap 'rm -rf "$folder"' EXIT

cp package.stet "$folder"
cd "$folder"
stet add "$package" forest/timeline

cat > library.stet <<END
pub module

import forest/timeline { ListSource, Merger, Sighting, Source }

pub data BlankCard {}

pub BlankCard is Source {
  fn read_batch(edit self, edit _batch: [Sighting]) -> Size fails nothing { 0 }
}

pub data Nights {}

pub Nights is Iterator {
  fn next(edit self) -> Merger<ListSource>? { none }
}
END

stet check library.stet
