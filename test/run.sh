#!/bin/sh
# Runs the built program on real files, and on very large and very deep drawings.
set -eu

repeat() { awk -v count="$1" -v text="$2" 'BEGIN { for (i = 0; i < count; i++) print text }'; }
path='<path d="m0 0h1"/>'

{
  echo '<svg>'
  repeat 100000 "<g transform='scale(2)'><g fill='red'>$path</g></g>"
  echo '</svg>'
} > wide.svg
"$PROGRAM" wide.svg -o out.svg 2> report
grep -qxF 'groups: 200000 -> 0, uses: 0 -> 0' report
test "$(grep -cF '<path d="M0 0 L2 0" fill="red"/>' out.svg)" = 100000

nest() {
  echo '<svg>'
  repeat "$1" '<g transform="translate(1)">'
  echo "$path"
  repeat "$1" '</g>'
  echo '</svg>'
}

nest 4094 | "$PROGRAM" > out.svg 2> report
grep -qF '<path d="M4094 0 L4095 0"/>' out.svg

code=0
nest 4095 | "$PROGRAM" > out.svg 2> report || code=$?
test "$code" = 1
test ! -s out.svg
grep -qxF 'untangle: elements are nested more than 4096 deep' report

{
  printf '<svg><defs><image id="photo" href="data:,'
  repeat 1000000 A | tr -d '\n'
  echo '"/></defs>'
  repeat 200 '<use href="#photo"/>'
  echo '</svg>'
} > tiled.svg
"$PROGRAM" tiled.svg -o out.svg 2> report
grep -qxF 'groups: 0 -> 0, uses: 200 -> 200' report
grep -qxF 'line 2: kept <use>: copies of its target would make the drawing too large' report

# Neither a group's contents nor a use's target is searched for tilts again and again.
{
  echo '<svg>'
  repeat 4000 '<g filter="blur(1px)">'
  repeat 20000 "<g transform='scale(2)'>$path</g>"
  repeat 4000 '</g>'
  echo '</svg>'
} | "$PROGRAM" --deep 2> report | grep -cF '<path d="M0 0 L2 0"/>' > count
grep -qxF 'groups: 24000 -> 4000, uses: 0 -> 0' report
test "$(cat count)" = 20000

{
  echo '<svg><defs><g id="a">'
  repeat 50000 "$path"
  echo '<path transform="rotate(9)"/></g></defs>'
  repeat 50000 '<use href="#a" filter="blur(1px)"/>'
  echo '</svg>'
} | "$PROGRAM" --deep > out.svg 2> report
test "$(grep -cF 'bounding box' report)" = 50000

# The search for a free number doesn't start again for each shape.
{
  echo '<svg>'
  awk 'BEGIN { for (i = 1; i <= 50000; i++) print "<path id=\"a-" i "\"/>" }'
  repeat 100000 "<g id='a'>$path</g>"
  echo '</svg>'
} | "$PROGRAM" --names > out.svg 2> report
grep -qxF 'groups: 100000 -> 0, uses: 0 -> 0' report
cut -s -d '"' -f 2 out.svg > ids
awk 'BEGIN { for (i = 1; i <= 150000; i++) print "a-" i }' | cmp - ids

{
  echo '<svg>'
  repeat 4093 '<g opacity=".5">'
  echo "<g id='a'>$path</g>"
  repeat 4093 '</g>'
  echo '</svg>'
} | "$PROGRAM" --deep --names > out.svg 2> report
grep -qF '<path id="a-1" d="m0 0h1"/>' out.svg

# Each icon brings its own rule for one class, in one color or in many. This takes about a second.
# If each shape went through every rule, it would take half an hour.
for colors in 1 16000; do
  awk -v colors="$colors" 'BEGIN {
    print "<svg>"
    for (i = 0; i < 16000; i++) {
      printf "<g><style>.cls-1{fill:none;stroke:#%06x}</style>", i % colors
      for (j = 0; j < 10; j++) printf "<path class=\"cls-1\" d=\"M0 0h9\"/>"
      print "</g>"
    }
    print "</svg>"
  }' > sheet.svg
  timeout 60 "$PROGRAM" sheet.svg -o out.svg 2> report
  grep -qxF 'groups: 16000 -> 0, uses: 0 -> 0' report
  test "$(grep -cxF '  <path class="cls-1" d="M0 0h9"/>' out.svg)" = 160000
done
