#!/bin/sh
# Whichever side lists many keys, comparing takes under 1 GB, and a refusal at most a tenth more.
# Each is a run of its own, since a program has only one peak.
set -eu

if [ "$(uname)" != Linux ]; then
  echo "it reads a program's peak memory from /proc" > "$SKIP_FILE"
  exit 0
fi

mkdir -p tmp
stet build test/support/many_keys.stet -o tmp/many_keys
status=0
for side in old new; do
  compared=$(tmp/many_keys $side 200000)
  refused=$(tmp/many_keys $side 199999)
  echo "many keys on the $side records: $compared bytes to compare, and $refused to refuse"
  [ "$compared" -lt 1000000000 ] && [ "$refused" -le $((compared * 11 / 10)) ] || status=1
done

exit $status
