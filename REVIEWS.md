# Reviews
Bugs 1, 2, 3, 6 and 7 below have since been fixed, and the others are open. The owner has decided
that the known gaps stay as they are.

## 2027-01-08, of 209f20e
I read all the code, and compared librsvg 2.54's pixels before and after, on about 70 hand-made
drawings, 654 real SVG files and 16,000 random drawings. The random ones had shapes reused from
clips, masks, markers and patterns, and were run with and without `--deep` and `--names`. I also
tried very large drawings, running the program on its own output, a file cut short, links and a full
disk. There was no panic and no lost file, and I found nothing wrong with `--names`. No browser was
at hand, so each picture below is librsvg's.

### Bugs, worst first
None of them gives a warning, and each run exits with 0.

**1. The picture changes if the root has a filter, clip or mask that's sized by its bounding box.**
```xml
<svg xmlns="http://www.w3.org/2000/svg" viewBox="0 0 160 160" filter="url(#f)">
  <filter id="f"><feOffset dx="20" dy="20"/></filter>
  <g transform="rotate(45 80 80)"><circle cx="80" cy="80" r="40"/></g>
</svg>
```
It should still be a whole disc, by rule 1 in NOTES.md. With the same filter on a `<g>`, the program
keeps the tilt because "its bounding box could change". Here it folds the tilt in, with no option
given, and two sides of the disc are cut off: 5,024 painted pixels become 4,192. A root's
`clip-path` or `mask` in `objectBoundingBox` units changes too. A browser may size a root's effects
differently.

**2. A sheet of icons that each bring their own `<style>` takes minutes.**
```sh
python3 -c "print('<svg>' + ('<g><style>.cls-1{fill:none;stroke:#000}</style>'
  + '<path class=\"cls-1\" d=\"M0 0h9\"/>' * 10 + '</g>') * 4000 + '</svg>')" > sheet.svg
```
Exporters use the same class names in every file, so this is what joining their files gives. It's
1.5 MB, and takes 0.2 s if the rule is written once. As it is, it takes 98 s in a release build.
Twice the icons take four times as long.

**3. An id is lost if a link reaches it through the file's own name, and it has a space, a bracket
or a %-escape.** Save this as `logo.svg`:
```xml
<svg xmlns="http://www.w3.org/2000/svg">
  <g id="Leaf 1"><rect width="9" height="9"/></g>
  <use href="logo.svg#Leaf 1" x="20"/>
</svg>
```
The group should stay, as it does when it's called `Leaf`. SPEC.md says that a referenced id
remains, and NOTES.md that one which follows a `#` is referenced. The program dissolves the group
and keeps the `<use>`, so the output, saved under the same name, shows one square of the two. So it
does with `Leaf(2)`. The id is also lost with `logo.svg#Leaf%201`, and with `logo.svg#caf%C3%A9` for
`café`, though librsvg doesn't follow those.

**4. Groups that each mention the next take about a minute.**
```sh
python3 -c "print('<svg><a href=\"#g0\"/>' + ''.join(f'<g id=\"g{i}\" data-next=\"#g{i+1}\">'
  + '<path d=\"M0 0h9\"/>' * 50 + '</g>' for i in range(1000)) + '</svg>')" > frames.svg
```
It's 0.9 MB, and takes 0.2 s without the links. As it is, it takes 53 s in a release build, and
twice the groups take over four times as long. Few drawings will have so long a chain.

**5. Three rare inputs change the picture,** against rule 1. Each is shown without the root's
`xmlns`.
- `<!DOCTYPE svg [<?xml-stylesheet type="text/css" href="data:text/css,g%20rect%7Bfill:red%7D"?>]>`
  and then `<svg><g><rect width="50" height="50"/></g></svg>`. NOTES.md says that such a stylesheet
  counts anywhere in the file, so the group should stay. It goes, and the red square turns black.
- `<g stop-color="red"><g><linearGradient id="a" stop-color="inherit"><stop stop-color="inherit"/>
  </linearGradient></g></g><rect width="50" height="50" fill="url(#a)"/>`. The square should stay
  black, since the gradient inherits from the inner group. That group goes, and the square turns
  red.
- `<!DOCTYPE svg [<!ENTITY a "x⏎y">]>`, where ⏎ is a line break, and then `&a;` in a `<text>`. XML
  keeps the line break there, and librsvg draws "xy". The program writes "x y". In a `<script>`, the
  same change joins the next line onto a `//` comment.

### Known gaps, for the owner to decide
- **A definition that's used once in the file is removed without a word.** With
  `<defs><g id="icon">…</g></defs><use href="#icon"/>`, the id goes. So a sprite sheet that has a
  preview of its icons no longer works for pages that link to `sheet.svg#icon`. Only NOTES.md says
  that a drawing is taken to stand alone. Should README.md or the report say so too?
- **A script may stop working when a repeated id is made unique.** There's a warning, but the
  drawing is written, and `querySelectorAll("#dot")` would then find one element of the two.
- **`--deep` changes librsvg's picture of a `<use>`** that has a mask, clip or filter and a target
  with a transform. The owner has chosen this. It came up in about 1 of 1,200 random drawings, and
  the report doesn't say that it may happen.
- **`--names` can split a repeated name.** If two groups in "Logo" are both "Leaves" and a `<use>`
  names that id, their shapes become `Leaves-1` and `Logo-1`. This is the open question in NOTES.md.
- **`cat logo.svg | untangle -o logo.svg` replaces the original,** since a pipe hides where the
  drawing came from. Should `-o` refuse a file that holds just what was read?

## 2027-01-08, a second review, of 5c78413
The code is as it was, so the bugs above are still open. I read it all again, and tried what the
first review doesn't list: encodings, coordinates far from the origin, odd file names and outputs,
and 27 kinds of large drawing. I compared librsvg 2.54's pixels on about 200 hand-made drawings and
30,000 random ones. Those had repeated ids, links, switches, nested `<svg>`, images, `inherit`, and
definitions inside styled groups. Another 380,000 had slips put in, and none of them gave a panic or
turned good XML into bad. I found nothing wrong with the command line, saving the file, `--deep` or
`--names`. There was no browser or Inkscape to try.

### Bugs, worst first
None needs an option. Unless it says otherwise, each run exits with 0 and gives no warning.

**6. Shapes move or vanish if the `viewBox` is far from the origin,** as in a plan that's drawn in
map coordinates.
```xml
<svg xmlns="http://www.w3.org/2000/svg" viewBox="500000 5400000 4 4">
  <g transform="translate(500000 5400000)">
    <rect y="1.3" width="4" height=".2" fill="red"/>
    <rect y="1.7" width="4" height=".2" fill="blue"/>
  </g>
</svg>
```
It should still show a red bar above a blue one, by rule 1 in NOTES.md. The program writes
`y="5400001.3"` and `y="5400001.7"`. Those are right on paper, but they're the same number to a
viewer that reads 32-bit floats, as librsvg does. So the blue bar covers the red one.

**7. A definition that was never used is deleted, if it's inside one that was.**
```xml
<svg xmlns="http://www.w3.org/2000/svg">
  <symbol id="logo" overflow="visible">
    <defs><path id="spare" d="M0 0h9v9z"/><linearGradient id="brand"/></defs>
    <circle r="9"/>
  </symbol>
  <use href="#logo"/>
</svg>
```
`spare` and `brand` should stay, since NOTES.md says "One that was never used stays". The output has
only the circle. So a logo that was pasted in as a symbol loses its spare artwork and swatches.

**8. Groups that each hold some shapes and the next group take minutes.**
```sh
python3 -c "print('<svg>' + ('<g transform=\"rotate(1)\" fill=\"none\" stroke=\"red\"'
  + ' stroke-width=\"2\">' + '<path d=\"M0 0h9\"/>' * 25) * 4000
  + '</g>' * 4000 + '</svg>')" > spiral.svg
```
An exporter that opens a group at every turn of the pen writes this, and it's within the limit on
nesting. It's 2 MB, and takes 0.5 s with the same groups side by side. As it is, it takes 94 s in a
release build, and 18 s with half the groups.

**9. A file in ISO-2022-JP becomes one that can't be opened.**
```sh
echo '<?xml version="1.0" encoding="ISO-2022-JP"?>
<svg xmlns="http://www.w3.org/2000/svg"><title>ロゴ</title><rect width="9" height="9"/></svg>' |
  iconv -f UTF-8 -t ISO-2022-JP > logo.svg
```
librsvg draws this. It should be refused, as Shift_JIS is, since NOTES.md allows only UTF-8, UTF-16
and Latin-1. The program copies its escape bytes into a file that it labels UTF-8, and both librsvg
and Expat reject that. UTF-7 gets through too, and `café` is then drawn as `caf+AOk-`.

**10. Four rare inputs.**
- `<g id="Leaves">…</g>` beside `<a href="javascript:document.getElementById('Leaves').remove()">`.
  README.md says that a script keeps the whole drawing's structure. The group and its id go.
- `<g transform="scale(2)"><path ns1:type="star" ns1:cx="5" d="M0 0h9v9z"/></g>`, where `ns1` is
  Sodipodi's namespace, as after a trip through Python's ElementTree. NOTES.md says that a shape
  which Inkscape redraws keeps its transform, and it does with the prefix `sodipodi`. Here `d` is
  doubled, and the star's own numbers aren't.
- A Latin-1 file that declares `encoding="ISO_8859-1"`, which is a registered name for it, and has
  an `é`. It should be read. It exits with 1, and "the file isn't text in UTF-8, UTF-16 or Latin-1".
- `<svg><g style="font-family:'url(#x';fill:red"><text>a</text></g></svg>` is valid, and should be
  untangled. It panics with "a referenced id was lost or repeated". No real font has such a name.

### Known gaps, for the owner to decide
- **The 100 MB limit on copies doesn't count the styles that each shape is handed.** A 40 KB file,
  with 1,000 uses of a group that has 800 paths and 14 style properties, becomes 234 MB. That takes
  11 s and 2 GB of memory. Should the limit be on what's written?
- **librsvg's picture changes in three more cases,** where by the standards it shouldn't. Should
  they be left, as the misdrawn `<use>` was?
  - A square dot can vanish. At one pixel to the unit, that happens to
    `<g transform="scale(2)"><path d="M5 5h0" stroke="red" stroke-linecap="square"/></g>`.
  - A shape with `fill="url(#)"` or `fill="url(a.svg)"` in a red group turns from red to black.
  - A text with a double space is spaced differently, if one `<use>` of it has
    `xml:space="preserve"` and another doesn't.
