# Reviews

## 2027-01-08, of 209f20e
I read all the code, and compared librsvg 2.54's pixels before and after, on about 70 hand-made
drawings, 654 real SVG files and 16,000 random drawings. The random ones had shapes reused from
clips, masks, markers and patterns, and were run with and without `--deep` and `--names`. I also
tried very large drawings, running the program on its own output, a file cut short, links and a full
disk. There was no panic and no lost file, and I found nothing wrong with `--names`. No browser was
at hand, so each picture below is librsvg's.

### Bugs, worst first
None of them gives a warning, and each run exits with 0.

**1. The picture changes if the root has a filter, clip or mask that's sized by its bounding box.**
```xml
<svg xmlns="http://www.w3.org/2000/svg" viewBox="0 0 160 160" filter="url(#f)">
  <filter id="f"><feOffset dx="20" dy="20"/></filter>
  <g transform="rotate(45 80 80)"><circle cx="80" cy="80" r="40"/></g>
</svg>
```
It should still be a whole disc, by rule 1 in NOTES.md. With the same filter on a `<g>`, the program
keeps the tilt because "its bounding box could change". Here it folds the tilt in, with no option
given, and two sides of the disc are cut off: 5,024 painted pixels become 4,192. A root's
`clip-path` or `mask` in `objectBoundingBox` units changes too. A browser may size a root's effects
differently.

**2. A sheet of icons that each bring their own `<style>` takes minutes.**
```sh
python3 -c "print('<svg>' + ('<g><style>.cls-1{fill:none;stroke:#000}</style>'
  + '<path class=\"cls-1\" d=\"M0 0h9\"/>' * 10 + '</g>') * 4000 + '</svg>')" > sheet.svg
```
Exporters use the same class names in every file, so this is what joining their files gives. It's
1.5 MB, and takes 0.2 s if the rule is written once. As it is, it takes 98 s in a release build.
Twice the icons take four times as long.

**3. An id is lost if a link reaches it through the file's own name, and it has a space, a bracket
or a %-escape.** Save this as `logo.svg`:
```xml
<svg xmlns="http://www.w3.org/2000/svg">
  <g id="Leaf 1"><rect width="9" height="9"/></g>
  <use href="logo.svg#Leaf 1" x="20"/>
</svg>
```
The group should stay, as it does when it's called `Leaf`. SPEC.md says that a referenced id
remains, and NOTES.md that one which follows a `#` is referenced. The program dissolves the group
and keeps the `<use>`, so the output, saved under the same name, shows one square of the two. So it
does with `Leaf(2)`. The id is also lost with `logo.svg#Leaf%201`, and with `logo.svg#caf%C3%A9` for
`café`, though librsvg doesn't follow those.

**4. Groups that each mention the next take about a minute.**
```sh
python3 -c "print('<svg><a href=\"#g0\"/>' + ''.join(f'<g id=\"g{i}\" data-next=\"#g{i+1}\">'
  + '<path d=\"M0 0h9\"/>' * 50 + '</g>' for i in range(1000)) + '</svg>')" > frames.svg
```
It's 0.9 MB, and takes 0.2 s without the links. As it is, it takes 53 s in a release build, and
twice the groups take over four times as long. Few drawings will have so long a chain.

**5. Three rare inputs change the picture,** against rule 1. Each is shown without the root's
`xmlns`.
- `<!DOCTYPE svg [<?xml-stylesheet type="text/css" href="data:text/css,g%20rect%7Bfill:red%7D"?>]>`
  and then `<svg><g><rect width="50" height="50"/></g></svg>`. NOTES.md says that such a stylesheet
  counts anywhere in the file, so the group should stay. It goes, and the red square turns black.
- `<g stop-color="red"><g><linearGradient id="a" stop-color="inherit"><stop stop-color="inherit"/>
  </linearGradient></g></g><rect width="50" height="50" fill="url(#a)"/>`. The square should stay
  black, since the gradient inherits from the inner group. That group goes, and the square turns
  red.
- `<!DOCTYPE svg [<!ENTITY a "x⏎y">]>`, where ⏎ is a line break, and then `&a;` in a `<text>`. XML
  keeps the line break there, and librsvg draws "xy". The program writes "x y". In a `<script>`, the
  same change joins the next line onto a `//` comment.

### Known gaps, for the owner to decide
- **A definition that's used once in the file is removed without a word.** With
  `<defs><g id="icon">…</g></defs><use href="#icon"/>`, the id goes. So a sprite sheet that has a
  preview of its icons no longer works for pages that link to `sheet.svg#icon`. Only NOTES.md says
  that a drawing is taken to stand alone. Should README.md or the report say so too?
- **A script may stop working when a repeated id is made unique.** There's a warning, but the
  drawing is written, and `querySelectorAll("#dot")` would then find one element of the two.
- **`--deep` changes librsvg's picture of a `<use>`** that has a mask, clip or filter and a target
  with a transform. The owner has chosen this. It came up in about 1 of 1,200 random drawings, and
  the report doesn't say that it may happen.
- **`--names` can split a repeated name.** If two groups in "Logo" are both "Leaves" and a `<use>`
  names that id, their shapes become `Leaves-1` and `Logo-1`. This is the open question in NOTES.md.
- **`cat logo.svg | untangle -o logo.svg` replaces the original,** since a pipe hides where the
  drawing came from. Should `-o` refuse a file that holds just what was read?
