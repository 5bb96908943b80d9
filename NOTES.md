# Notes

## Open questions
None.

## Rules that must always hold
1. A run that succeeds never changes how the drawing looks, even if ids are repeated.
2. Shapes are painted in exactly the same order, and none is lost or added.
3. A group with opacity, clipping or an unsupported feature stays intact, and so do its contents.
   The only exception is a group that `--deep` opens.
4. Uneven scaling is never folded into a stroked shape.
5. Every identifier that's still referenced is still there, exactly once. So is every definition
   that was never used, wherever it is.
6. Every group that's kept is reported, with the reason.
7. A group that's reported as kept for uneven scaling has uneven scaling in the output.
8. Setting one property on an element leaves its other properties as they were.
9. With `--deep`, each shape is under the same effects as in the original, nested in the same order
   and in the same coordinates. Shapes that shared an effect still share it, and no others join.
10. `--names` changes nothing but the ids that it adds, and leaves the report as it is. A new id is
    never one that the output already has or refers to, even by a reference that leads nowhere.

## Other rules
- An intact group may itself take on the transform and styles of dissolved groups around it.
- A group's uneven scaling doesn't move to a stroked shape's `transform` attribute. The group is
  kept instead.
- A group is judged by the transform that it has once it has taken in the dissolved groups around
  it, so one whose transform they cancel can go. A kept group cancels nothing, and neither does a
  shape's own transform.
- A drawing is taken to stand alone, so a web page's CSS or links into it aren't allowed for.
- A `<use>` is read as the standards say, even where librsvg would draw nothing for it: its link may
  have spaces around it or %-escapes, and an unknown unit in its size is passed over.
- A `<use>` that sets `xml:space`, `xml:lang` or a namespace is kept, unless it's empty and only
  declares XLink. An element with no namespace is unsupported.
- A dissolved group's or resolved `<use>`'s id, class, `data-` attributes and editor's notes go
  with it. So layers are dissolved too. Shapes keep their ids, and copies have none unless
  `--names` gives them new ones.
- A reference to a missing id is left, with a warning.
- An id that follows a `#` in any attribute or stylesheet counts as referenced, unless it could be a
  color, as `#face` could and `logo.svg#face` couldn't. In a selector, `#dot:hover` refers to `dot`.
- A file's name before the `#` of a link or a `url()` may be the drawing's own. So the id counts as
  referenced, just as it would without the name. There's no warning if the drawing lacks that id.
- A stylesheet has more than plain class rules if it has any other selector, `!important`, an
  `@import`, a `media` condition or a mistake. `<?xml-stylesheet?>` counts anywhere in the file.
- The rule for bounding boxes judges all that's in the root, so a tilt in a definition counts even
  if it's never drawn. The root's own transform doesn't. What's said of that rule under `--deep`
  holds for the root too.
- In a drawing that's far from the origin, any `transform` attribute or CSS property counts, even
  the root's or one that does nothing. A `gradientTransform` or a `patternTransform` doesn't. A
  `viewBox` that's malformed or has a negative side isn't judged.
- A drawing that's kept whole is reported with one reason. A script, a stylesheet or an unsupported
  root comes first, then the root's bounding box, and then being far from the origin.
- Where an id is repeated, an XInclude counts as an external stylesheet. A script alone doesn't.
- A definition is removed once all its uses are resolved, and so is an empty `<defs>`. It stays
  whole if it holds one that was never used, a stylesheet, a font, a color profile or an animation.
- A definition is a child of a `<defs>`, or a symbol, gradient, pattern, marker, clip path, mask or
  filter. A drawn shape isn't one merely because it has an id. In a `<defs>`, another `<defs>` or a
  `<g>` with no attributes is only a holder: its children are the definitions, and it goes when
  they do.
- A rectangle or an ellipse that's tilted or skewed becomes a path.
- An arc that's half an ellipse, and is both stretched and tilted, is written with its radii a
  ten-thousandth short. Viewers lengthen them to fit.
- A shape also keeps its transform as an attribute if it's malformed, isn't measured in user units,
  is one that Inkscape redraws, or has dashes, square dots or a nearly closed arc that could shift.
- A style value that's invalid, is relative, such as `2em`, or has `!`, a brace or a CSS escape in
  it counts as unsupported. So does CSS whose quotes or brackets don't pair up, and a transform that
  flattens the drawing, or has a number beyond 1e12.
- A color that only some viewers know, such as `oklch()` or `color()`, is unsupported too, unless
  its element has a plain color to fall back on. Then both stay on it, so such a group is kept.
- Rewritten numbers have 12 significant digits. Input may be UTF-8, UTF-16 or Latin-1, and output is
  reindented UTF-8. The report's line numbers are the original's.
- A `<use>` is kept if its width or height isn't above zero, or if it gives a symbol any size but
  100%.
- A `<use>` that stands for over 100,000 elements is kept. If all the copies would come to over
  100 MB, counting 100 bytes for each element besides its text, the targets that would add most keep
  their uses.
- Nesting deeper than 4,096, counting references, is refused. So is a DOCTYPE that declares anything
  but plain-text entities, or whose entities make the file over 100 times as long.
- `--out` may not be the input file, even one that standard input is redirected from.

## With `--deep`
- `isolation` and `enable-background` count as blending.
- A clip, mask or filter is wholly in user space only if its region and its contents both are, and
  so is each clip, mask, filter or template that its own element names. A CSS function such as
  `blur()` or `circle()` isn't, nor is an animated definition, or a filter that reads `FillPaint`
  or `StrokePaint`.
- A quarter turn tilts, and a half turn or a flip doesn't. Each `transform` attribute is judged by
  itself, so two tilts that cancel still count. So does one that's hidden, or in a definition.
- A gradient's stops and a filter's steps don't count as unsupported, and an animation does.
- A `<use>` of a missing id or of another file doesn't count as unsupported either.
- A `<use>` with an effect is opened as the standards say, even where librsvg 2.54 misdraws it. That
  leaves the target's own transform out of a use's bounding box, and doesn't move the effect by `x`
  and `y` if the target is a symbol. It draws the output rightly, so there its picture changes.
- A `<use>` with an effect that can't be resolved is reported with what stopped it. The bounding box
  comes first.
- If a `<use>` declares XLink itself, that and its XLink attributes go with the link.
- The limit on nesting counts the whole of each copy, even what stays intact in it. So `--deep` may
  refuse a drawing that's accepted without it.

## With `--names`
- An id that went with a dissolved group, a resolved `<use>` or a spent definition is free again.
- Groups that have the same id share one count.
- A `<use>` that becomes a kept group stops the search, as any kept group does.
- A hidden shape is named like any other.
- An empty id gives no name, so the search goes on outward. A shape that has one keeps it.
- A group or `<use>` that loses a repeated id gives no name, so the search goes on outward.
- A shape that loses a repeated id is named like any other that has none.
- New ids don't count toward the limit on the size of copies.
