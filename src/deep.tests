// What `--deep` opens, and what it leaves. src/untangle.tests compares it with the model.
import ./untangle { Outcome, untangle }

fn outcome(body: Str) -> Outcome { untangle("<svg>{body}</svg>", is_deep: true) }

// The contents of the untangled drawing, on one line.
fn drawn(body: Str) -> Text {
  lines = outcome(body).drawing.lines().map(line => "{line.trim()}")
  lines.join("").trim_prefix("<svg>").trim_suffix("</svg>")
}

fn reasons(body: Str) -> List<Text> { outcome(body).report.kept.map(each => each.reason.explain()) }

fn totals(body: Str) -> Text {
  outcome(body).report.format().lines().last() else panic("a report ends with its totals")
}

const nested = `<g transform="scale(2)"><path d="m1 1h1"/></g>`
const folded = `<path d="M2 2 L4 2"/>`

test "a group with effects stays, even around nothing, and its contents are untangled" {
  (attribute, reason) = each(
    (`opacity=".5"`, "it has opacity"),
    (`style="mix-blend-mode:multiply"`, "it has its own blending"),
    (`style="isolation:isolate;opacity:.5"`, "it has its own blending and opacity"),
    (`opacity=".5" aria-label="eye"`, "it has opacity"),
  )

  expect drawn("<g {attribute}>{nested}</g>") == "<g {attribute}>{folded}</g>"
  expect reasons("<g {attribute}>{nested}</g>") == [reason]
  expect drawn("<g {attribute}><g/></g>") == "<g {attribute}/>"
}

test "two opened groups are never merged" {
  group = "<g opacity=\".5\">{folded}</g>"
  body = each(group + group, "<g opacity=\".5\">{group}</g>")
  expect drawn(body) == body
}

test "an opened group takes in the groups around it, at any depth, and keeps its own look" {
  body = `<g transform="translate(10 0)" fill="blue"><g opacity=".5"><g transform="scale(2)">`
    + `<rect x="1" y="1" width="4" height="4"/>`
    + `<g opacity=".5"><g transform="translate(3 3)" fill="red"><circle cx="1" cy="1" r="2"/></g></g>`
    + `<rect x="4" y="4" width="4" height="4"/></g></g></g>`
  expect drawn(body)
    == `<g opacity=".5" fill="blue" transform="translate(10 0)">`
      + `<rect x="2" y="2" width="8" height="8"/>`
      + `<g opacity=".5" transform="scale(2 2)"><circle cx="4" cy="4" r="2" fill="red"/></g>`
      + `<rect x="8" y="8" width="8" height="8"/></g>`
  expect totals(body) == "groups: 5 -> 2, uses: 0 -> 0"
}

test "a stroke that's inherited through an opened group still counts" {
  start = `<g opacity=".5" stroke="red" stroke-width="2" transform="scale(2 1)">`
  stretched = `<g transform="scale(0.5 1)"><line x1="4" y1="10" x2="4" y2="20"/></g>`
  body =
    start + `<g transform="scale(3)"><line x1="1" y1="1" x2="5" y2="1"/></g>` + stretched + "</g>"
  expect drawn(body)
    == start + `<line x1="3" y1="3" x2="15" y2="3" stroke-width="6"/>` + stretched + "</g>"
  expect reasons(body)
    == ["it has opacity", "its uneven scaling can't be folded into the stroked <line> on line 1"]
  expect reasons("<g stroke='red'><g opacity='.5'>{stretched}</g></g>") == reasons(body)
}

test "a group is opened in a copy too, and in the original once nothing refers to it" {
  expect drawn("<g id='a' opacity='.5'>{nested}</g><use href='#a' x='1'/>")
    == "<g id=\"a\" opacity=\".5\">{folded}</g>"
      + "<g opacity=\".5\" transform=\"translate(1 0)\">{folded}</g>"
}

test "inside an opened group, uses are resolved and spent definitions go" {
  body = "<g opacity='.5'><defs><g id='a'>{nested}</g></defs><use href='#a'/><use href='#b'/></g>"
  expect drawn(body) == "<g opacity=\".5\">{folded}<use href=\"#b\"/></g>"
  expect reasons(body) == ["it has opacity", "its target isn't in this file"]
}

test "a hidden or a referenced group stays intact inside an opened one" {
  intact = `<g display="none" opacity=".5"><g><circle r="1"/></g></g>`
    + `<g id="badge" opacity=".5"><g><circle r="2"/></g></g>`
  label = `<rect width="9" height="9" aria-labelledby="badge"/>`
  body = "<g opacity='.5'><g>{intact}</g></g>{label}"
  expect drawn(body) == "<g opacity=\".5\">{intact}</g>{label}"
  expect totals(body) == "groups: 6 -> 5, uses: 0 -> 0"
}

test "whatever else was intact still is, and is reported as it was" {
  faded = "<g opacity=\".5\">{nested}</g>"
  body = each(
    "<g opacity='.5' display='none'>{faded}</g>",
    "<g opacity='.5' vector-effect='non-scaling-stroke'>{faded}</g>",
    "<g opacity='.5' systemLanguage='en'>{faded}</g>",
    "<g opacity='.5'><set/>{faded}</g>",
    "<g opacity='.5' id='a'>{faded}</g><a href='#a'/>",
    "<clipPath>{faded}</clipPath><mask>{faded}</mask><pattern>{faded}</pattern>",
    "<marker>{faded}</marker><symbol>{faded}</symbol><defs>{faded}</defs>",
    "<script/>{faded}",
    "<style>g\{fill:red\}</style>{faded}",
  )

  expect outcome(body) == untangle("<svg>{body}</svg>")
  expect drawn(body).contains(faded)
}
