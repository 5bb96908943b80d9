fn moved(text: Str, transform: Str = "") -> Text? {
  format(try transformed(try parse(text), try matrix.parse(transform)))
}

test "relative, implied and packed commands become absolute ones" {
  expect moved("m1 1 2 0h1v1H0V0zl1-1") == "M1 1 L3 1 L4 1 L4 2 L0 2 L0 0 Z L2 0"
  expect moved("M1,1c1 0 2 0 2 1s1 1 2 2q1 0 1 1t1 1,1 1")
    == "M1 1 C2 1 3 1 3 2 S4 3 5 4 Q6 4 6 5 T7 6 T8 7"
  expect moved("M0 0a1 2 30 01.5.5") == "M0 0 A1 2 30 0 1 0.5 0.5"
}

test "a path with a mistake isn't read" {
  expect parse(
    each("", "L1 1", "M1", "M1 1,", "M1 1,L2 2", "M1 1z2 2", "M1 1X", "M0 0A1 1 0 2 0 1 1")
  ) is none
}

test "control points move with the path" {
  expect moved("M0 0H2Q3 0 3 1", "translate(10) rotate(90)") == "M10 0 L10 2 Q10 3 9 3"
}

test "arcs are resized, turned and mirrored" {
  expect moved("M0 0A1 1 0 0 1 2 0", "scale(-2 2)") == "M0 0 A2 2 0 0 0 -4 0"
  expect moved("M0 0A2 1 0 1 1 2 0", "rotate(90)") == "M0 0 A2 1 90 1 1 0 2"
  expect moved("M0 0A1 1 0 0 1 2 0", "scale(3 1)") == "M0 0 A3 1 0 0 1 6 0"
  expect moved("M0 0A0 1 0 0 1 2 0", "skewY(45)") == "M0 0 A0 1 0 0 1 2 2"
}

test "an arc whose ends all but meet isn't moved" {
  expect moved("M0 0a5 5 0 1 0 .000001 0", "translate(1000)") is none
}

test "every point of an ellipse lands on the transformed ellipse" (
  entries: [i8; 4],
  radii: (u8, u8),
  degrees: i16,
) {
  transform = Matrix {
    a: F64(entries[0]),
    b: F64(entries[1]),
    c: F64(entries[2]),
    d: F64(entries[3]),
  }

  if transform.is_extreme() { return }
  arc = Arc { rx: F64(radii.0) + 1.0, ry: F64(radii.1) + 1.0, degrees: F64(degrees) }
  image = arc.transformed(transform)
  for step in 0..6 {
    point = Point { x: arc.rx * F64(step).cos(), y: arc.ry * F64(step).sin() }
    landed = transform.apply(matrix.rotation(arc.degrees).apply(point))
    upright = matrix.rotation(-image.degrees).apply(landed)
    expect (upright.x / image.rx).hypot(upright.y / image.ry).is_near(1.0, 1e-6)
  }
}
