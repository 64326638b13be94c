#!/bin/sh
# README.md's first example runs as shown, and its examples of keys compile beside it.
set -eu

readme=$PWD/README.md
. test/support/new_importer.sh

# Prints README.md's nth block in a language.
block() {
  awk -v fence="\`\`\`$1" -v n="$2" '
    $0 == "```" { is_inside = 0 }
    is_inside { print }
    $0 == fence && ++seen == n { is_inside = 1 }
  ' "$readme"
}

block stet 1 > src/main.stet
test "$(stet run)" = "$(block text 1)"

{ block stet 2 && block stet 3; } >> src/main.stet
stet check
