#!/bin/sh
# A script gets a development build, but README.md's figures are of an optimized one.
set -eu

mkdir -p tmp
for name in large large_by_keys; do
  stet build "test/$name.stet" -o "tmp/$name"
  "tmp/$name"
done
