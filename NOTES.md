# Notes

## Rules that must always hold
1. A run that succeeds never changes how the drawing looks, even if ids are repeated.
2. Shapes are painted in exactly the same order, and none is lost or added.
3. A group with opacity, clipping or an unsupported feature stays intact, and so do its contents.
   The only exception is a group that `--deep` opens.
4. Uneven scaling is never folded into a stroked shape.
5. Every identifier that's still referenced is still there, exactly once. So is every definition
   that was never used, wherever it is.
6. Every group that's kept is reported, with the reason. If that's uneven scaling, the group has
   uneven scaling in the output.
7. Setting one property on an element leaves its other properties as they were.
8. With `--deep`, each shape is under the same effects as in the original, nested in the same order
   and in the same coordinates. Shapes that shared an effect still share it, and no others join.
9. `--names` changes nothing but the ids that it adds, and leaves the report as it is. A new id is
   never one that the output already has or refers to, even by a reference that leads nowhere.

## Other rules
### Groups and shapes
- A dissolved group's or resolved `<use>`'s id, class, `data-` attributes and editor's notes go
  with it, so layers are dissolved too. Shapes keep their ids, and copies have none of their own.
- A kept group, even an intact one, may take in the transform and styles of the dissolved groups
  around it. It's judged by the transform that it then has, so one whose transform they cancel can
  go. A kept group cancels nothing, and neither does a shape's own transform. A group's uneven
  scaling never moves to a stroked shape's `transform` attribute.
- A rectangle or an ellipse that's tilted or skewed becomes a path.
- An arc that's half an ellipse, and is both stretched and tilted, is written with its radii a
  ten-thousandth short. Viewers lengthen them to fit.
- A shape keeps its transform as an attribute if it's malformed, isn't measured in user units, is
  one that Inkscape redraws, or has dashes, square dots or a nearly closed arc that could shift.

### What's unsupported
- A style value is unsupported if it's invalid, is relative, such as `2em`, or has `!`, a brace or a
  CSS escape in it. So is CSS whose quotes or brackets don't pair up, a transform that flattens the
  drawing or has a number beyond 1e12, and an element with no namespace.
- A color that only some viewers know, such as `oklch()` or `color()`, is unsupported too, unless
  its element has a plain color to fall back on. Then both stay on it, so such a group is kept.

### References
- An id is referenced if it follows a `#` in any attribute or stylesheet, unless it could be a
  color, as `#face` could. In a selector, `#dot:hover` refers to `dot`. A file's name before the `#`
  of a link or a `url()` may be the drawing's own, so `logo.svg#face` refers to `face`. A reference
  to a missing id is left, with a warning unless it names a file.

### Uses
- A `<use>` is read as the standards say, even where librsvg would draw nothing for it: its link may
  have spaces around it or %-escapes, and an unknown unit in its size is passed over.
- A `<use>` is kept if its width or height isn't above zero, or if it gives a symbol any size but
  100%. It's also kept if it sets `xml:space`, `xml:lang` or a namespace, unless it's empty and only
  declares XLink. That declaration and its XLink attributes then go with the link.
- With `--deep`, a `<use>` with an effect is opened as the standards say. librsvg 2.54 departs from
  them: it leaves the target's own transform out of a use's bounding box, and doesn't move the
  effect by `x` and `y` if the target is a symbol.
- If such a `<use>` can't be resolved, the report says what stopped it, and its bounding box comes
  first.

### Definitions
- A definition is a symbol, gradient, pattern, marker, clip path, mask or filter, or any child of a
  `<defs>`. A drawn shape isn't one merely because it has an id. A `<defs>` is only a holder, and so
  is a `<g>` with no attributes in a holder: its children are the definitions, and it goes once it's
  empty. A definition is spent once all its uses are resolved. It's then removed, but stays whole if
  it holds a stylesheet, a font, a color profile, an animation or a definition that was never used.

### Effects and bounding boxes
- `isolation` and `enable-background` count as blending.
- A clip, mask or filter is wholly in user space only if its region and its contents both are, and
  so is each clip, mask, filter or template that its own element names. A CSS function such as
  `blur()` or `circle()` isn't, nor is an animated definition, or a filter that reads `FillPaint`
  or `StrokePaint`.
- The rule for bounding boxes is the same for a group, a `<use>` and the root. It judges all that's
  inside, even what's hidden or in a definition, but not the element's own transform. A quarter turn
  tilts, and each `transform` attribute is judged by itself, so two tilts that cancel still count.
  An animation counts as unsupported there. A gradient's stops, a filter's steps and a `<use>` of a
  missing id or of another file don't.

### Drawings that are kept whole
- A stylesheet has more than plain class rules if it has any other selector, `!important`, an
  `@import`, a `media` condition or a mistake. `<?xml-stylesheet?>` counts anywhere in the file.
- In a drawing that's far from the origin, any `transform` attribute or CSS property counts, even
  the root's or one that does nothing. A `gradientTransform` or a `patternTransform` doesn't. A
  `viewBox` that's malformed or has a negative side isn't judged.
- The report gives one reason. A script, a stylesheet or an unsupported root comes first, then the
  root's bounding box, and then being far from the origin.

### `--names`
- An id that went with a dissolved group, a resolved `<use>` or a removed definition is free again.
- Groups that have the same id share one count.
- An element that loses a repeated id counts as having none, so such a shape is named and such a
  group or `<use>` gives no name. An empty id gives no name either, but a shape that has one keeps
  it. The search goes on outward past those, and stops at a `<use>` that becomes a kept group.
- A hidden shape is named like any other.

### Files and limits
- Input may be UTF-8, UTF-16 or Latin-1, and output is reindented UTF-8. Rewritten numbers have 12
  significant digits. The report's line numbers are the original's.
- `--out` may not be the input file, even one that standard input is redirected from.
- A `<use>` that stands for over 100,000 elements is kept. If all the copies would come to over
  100 MB, counting 100 bytes for each element besides its text, the targets that would add most keep
  their uses. The ids that `--names` adds don't count.
- Nesting deeper than 4,096, counting references, is refused. `--deep` counts the whole of each
  copy, even what stays intact in it, so it may refuse a drawing that's accepted without it.
- A DOCTYPE is refused if it declares anything but plain-text entities, or if its entities make the
  file over 100 times as long.
