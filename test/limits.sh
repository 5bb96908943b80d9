#!/bin/sh
# Runs the built program at its limits on nesting and on copies.
. "$(dirname "$0")/helpers.sh"

nest() {
  echo '<svg>'
  repeat "$1" '<g transform="translate(1)">'
  echo "$path"
  repeat "$1" '</g>'
  echo '</svg>'
}

check "the deepest drawing that's allowed is untangled"
nest 4094 | "$PROGRAM" > out.svg 2> report
grep -qF '<path d="M4094 0 L4095 0"/>' out.svg

check "one more level is refused, and nothing is written"
code=0
nest 4095 | "$PROGRAM" > out.svg 2> report || code=$?
test "$code" = 1
test ! -s out.svg
grep -qxF 'untangle: elements are nested more than 4096 deep' report

check "--deep and --names reach the bottom of the deepest drawing"
{
  echo '<svg>'
  repeat 4093 '<g opacity=".5">'
  echo "<g id='a'>$path</g>"
  repeat 4093 '</g>'
  echo '</svg>'
} | "$PROGRAM" --deep --names > out.svg 2> report
grep -qF '<path id="a-1" d="m0 0h1"/>' out.svg

check "uses stay if their copies would come to over 100 MB"
{
  printf '<svg><defs><image id="photo" href="data:,'
  repeat 1000000 A | tr -d '\n'
  echo '"/></defs>'
  repeat 200 '<use href="#photo"/>'
  echo '</svg>'
} > tiled.svg
"$PROGRAM" tiled.svg -o out.svg 2> report
grep -qxF 'groups: 0 -> 0, uses: 200 -> 200' report
grep -qxF 'line 2: kept <use>: copies of its target would make the drawing too large' report
