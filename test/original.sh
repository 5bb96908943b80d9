#!/bin/sh
# Checks that the original drawing isn't replaced. A simulated machine can't redirect from a file.
set -eu

original='<svg><g><path/></g></svg>'
echo "$original" > in.svg

is_refused() {
  code=0
  "$PROGRAM" "$@" 2> report || code=$?
  test "$code" = 2
  grep -qxF 'untangle: --out would replace the original drawing' report
  test "$(cat in.svg)" = "$original"
}

is_refused -o in.svg < in.svg
