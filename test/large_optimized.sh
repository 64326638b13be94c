#!/bin/sh
# A script gets a development build, but README.md's figure for memory is of an optimized one.
set -eu

mkdir -p tmp
stet build test/large.stet -o tmp/large
tmp/large
