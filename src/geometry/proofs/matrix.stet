// Why a matrix that passes the test for evenness keeps squares square. The prover follows rounding
// only once it knows each entry's sign, and which entry is the larger.
part of matrix

proof fn even_keeps_squares(a: F64, b: F64, c: F64, d: F64) {
  require 1e-12 <= a.abs() + b.abs() <= 1e13

  spec tolerance = 1e-9 * (a.abs() + b.abs())

  require ((a - d).abs() <= tolerance and (b + c).abs() <= tolerance)
    or ((a + d).abs() <= tolerance and (b - c).abs() <= tolerance)

  claim keeps_squares(a, b, c, d)

  // Swapping the axes puts the larger entry first, and makes a turn a mirror.
  turns = (a - d).abs() <= tolerance and (b + c).abs() <= tolerance
  if b.abs() <= a.abs() {
    if turns { near_turn_keeps_squares(a, b, c, d) } else { near_mirror_keeps_squares(a, b, c, d) }
  } else {
    if turns { near_mirror_keeps_squares(b, a, d, c) } else { near_turn_keeps_squares(b, a, d, c) }
  }
}

proof fn near_turn_keeps_squares(a: F64, b: F64, c: F64, d: F64) {
  require 1e-13 <= a.abs() <= 1e13, b.abs() <= a.abs(), c.abs() <= 1e14, d.abs() <= 1e14
  require (a - d).abs() <= 3e-9 * a.abs(), (b + c).abs() <= 3e-9 * a.abs()

  claim keeps_squares(a, b, c, d)

  prove (c * c + d * d - (a * a + b * b)).abs() <= 1e-6 * (a * a + b * b) by {
    cases a >= 0.0
    cases b >= 0.0
  }

  prove (a * c + b * d).abs() <= 1e-6 * (a * a + b * b) by {
    cases a >= 0.0
    cases b >= 0.0
  }
}

proof fn near_mirror_keeps_squares(a: F64, b: F64, c: F64, d: F64) {
  require 1e-13 <= a.abs() <= 1e13, b.abs() <= a.abs(), c.abs() <= 1e14, d.abs() <= 1e14
  require (a + d).abs() <= 3e-9 * a.abs(), (b - c).abs() <= 3e-9 * a.abs()

  claim keeps_squares(a, b, c, d)

  prove (c * c + d * d - (a * a + b * b)).abs() <= 1e-6 * (a * a + b * b) by {
    cases a >= 0.0
    cases b >= 0.0
  }

  prove (a * c + b * d).abs() <= 1e-6 * (a * a + b * b) by {
    cases a >= 0.0
    cases b >= 0.0
  }
}
