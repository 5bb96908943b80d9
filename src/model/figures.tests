// Each kind of shape, and each kind of segment in a path, as a tag's name and attributes.
pub table Figure | tag: Str {
  rect           | `rect x="-9" y="4" width="30" height="17px"`
  rounded        | `rect x="3" y="-20" width="24" height="14" rx="5" ry="2"`
  pill           | `rect width="24" height="14" rx="9"`
  lozenge        | `rect width="8" height="30" ry="20"`
  circle         | `circle cx="-12" cy="-7" r="13"`
  ellipse        | `ellipse cx="8" cy="9" rx="19" ry="8"`
  line           | `line x1="-20" x2="15" y2="22"`
  polyline       | `polyline points="0,0 20,5 -5,25"`
  polygon        | `polygon points="0 -20 12 16 -19 -6"`
  steps          | `path d="m1 2 3 4 h5 v6 H-7 V8 z l2 1 m3 3 L9 1 Z"`
  cubics         | `path d="M-20 -5 c5 -9 14 -9 19 0 s9 14 3 19 h2 S1 2 3 4 C5 6 7 9 1 1"`
  quadratics     | `path d="M1 1 q-6 9 -14 4 t-12 3 5 5 v2 T3 3 Q1 9 4 4 z"`
  arcs           | `path d="M-5 3 a18 9 25 1 0 14 -6 A30 40 -70 0 1 -9 20 a9 9 0 1 1 3 3"`
  odd_arcs       | `path d="M0 0 a5 5 0 0 0 10 0 a1 2 30 0 1 9 9 a0 4 0 0 1 2 2 a-8 9 0 0 0 1 5"`
}

// A rectangle or an ellipse may start elsewhere once it's turned, which only dashes would show.
pub fn has_no_start(tag: Str) -> Bool { tag.cut(' ').0 is "rect" | "circle" | "ellipse" }
