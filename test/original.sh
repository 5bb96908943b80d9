#!/bin/sh
# Checks that the original drawing isn't replaced. A simulated machine can't redirect from a file.
set -eu

original='<svg><g><path/></g></svg>'
echo "$original" > in.svg

is_refused() {
  code=0
  "$PROGRAM" "$@" 2> report || code=$?
  test "$code" = 2
  grep -qxF 'untangle: --out would replace the original drawing' report
  test "$(cat in.svg)" = "$original"
}

ln -s in.svg symbolic.svg
ln in.svg hard.svg
names='in.svg ./in.svg symbolic.svg hard.svg'
for input in $names; do
  for output in $names; do
    is_refused "$input" -o "$output"
    is_refused -o "$output" < "$input"
    is_refused - -o "$output" < "$input"
  done
done

# A copy is another file.
cp in.svg copy.svg
"$PROGRAM" -o copy.svg < in.svg 2> report
test "$(tr -d ' \n' < copy.svg)" = '<svg><path/></svg>'
