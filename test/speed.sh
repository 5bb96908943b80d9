#!/bin/sh
# Runs the built program on very large drawings, where any repeated work would take minutes.
. "$(dirname "$0")/helpers.sh"

check "200,000 groups side by side are all dissolved"
{
  echo '<svg>'
  repeat 100000 "<g transform='scale(2)'><g fill='red'>$path</g></g>"
  echo '</svg>'
} > wide.svg
"$PROGRAM" wide.svg -o out.svg 2> report
grep -qxF 'groups: 200000 -> 0, uses: 0 -> 0' report
test "$(grep -cF '<path d="M0 0 L2 0" fill="red"/>' out.svg)" = 100000

check "nested groups don't each search the same contents for tilts"
{
  echo '<svg>'
  repeat 4000 '<g filter="blur(1px)">'
  repeat 20000 "<g transform='scale(2)'>$path</g>"
  repeat 4000 '</g>'
  echo '</svg>'
} | "$PROGRAM" --deep 2> report | grep -cF '<path d="M0 0 L2 0"/>' > count
grep -qxF 'groups: 24000 -> 4000, uses: 0 -> 0' report
test "$(cat count)" = 20000

check "uses don't each search the same target for tilts"
{
  echo '<svg><defs><g id="a">'
  repeat 50000 "$path"
  echo '<path transform="rotate(9)"/></g></defs>'
  repeat 50000 '<use href="#a" filter="blur(1px)"/>'
  echo '</svg>'
} | "$PROGRAM" --deep > out.svg 2> report
test "$(grep -cF 'bounding box' report)" = 50000

check "the search for a free number doesn't start again for each shape"
{
  echo '<svg>'
  awk 'BEGIN { for (i = 1; i <= 50000; i++) print "<path id=\"a-" i "\"/>" }'
  repeat 100000 "<g id='a'>$path</g>"
  echo '</svg>'
} | "$PROGRAM" --names > out.svg 2> report
grep -qxF 'groups: 100000 -> 0, uses: 0 -> 0' report
cut -s -d '"' -f 2 out.svg > ids
awk 'BEGIN { for (i = 1; i <= 150000; i++) print "a-" i }' | cmp - ids

# Each icon brings its own rule for one class, in one color or in many. This takes about a second.
# If each shape went through every rule, it would take half an hour.
for colors in 1 16000; do
  check "a sheet of icons that each have a <style> takes seconds, in $colors colors"
  awk -v colors="$colors" 'BEGIN {
    print "<svg>"
    for (i = 0; i < 16000; i++) {
      printf "<g><style>.cls-1{fill:none;stroke:#%06x}</style>", i % colors
      for (j = 0; j < 10; j++) printf "<path class=\"cls-1\" d=\"M0 0h9\"/>"
      print "</g>"
    }
    print "</svg>"
  }' > sheet.svg
  timeout 60 "$PROGRAM" sheet.svg -o out.svg 2> report
  grep -qxF 'groups: 16000 -> 0, uses: 0 -> 0' report
  test "$(grep -cxF '  <path class="cls-1" d="M0 0h9"/>' out.svg)" = 160000
done
