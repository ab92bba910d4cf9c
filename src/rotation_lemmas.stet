// Lemmas about how little rounding does to a rotation, for the proof in frame.stet.
import vectors { Vec2 }

spec fn is_within(v: Vec2<F64>, most: F64) -> Bool { v.x.abs() <= most and v.y.abs() <= most }

pub proof fn rotation_is_linear(origin: Vec2<F64>, a: Vec2<F64>, b: Vec2<F64>, r: Vec2<F64>) {
  require is_within(origin, 10_800.0), is_within(a, 10_800.0), is_within(b, 10_800.0)
  require is_within(r, 1.0)

  spec between = (b - origin).rotate(r) - (a - origin).rotate(r)
  claim (between.x - (b - a).rotate(r).x).abs() <= 1e-10
  claim (between.y - (b - a).rotate(r).y).abs() <= 1e-10
}

pub proof fn rotation_keeps_length(v: Vec2<F64>, r: Vec2<F64>) {
  require is_within(v, 21_600.0)
  require is_within(r, 1.0), (r.x * r.x + r.y * r.y - 1.0).abs() <= 1e-15
  claim (v.rotate(r).length() - v.length()).abs() <= 4e-7

  (p, q) = (v.rotate(r).length_squared(), v.length_squared())
  prove (p - q).abs() <= 1e-13 * q + 1e-20
  near_squares_have_near_roots(p, q)
}

pub proof fn near_vectors_have_near_lengths(u: Vec2<F64>, v: Vec2<F64>) {
  require is_within(u, 1e5), is_within(v, 5e4)
  require (u.x - v.x).abs() <= 1e-10, (u.y - v.y).abs() <= 1e-10
  claim (u.length() - v.length()).abs() <= 4e-7

  (p, q) = (u.length_squared(), v.length_squared())
  prove (p - q).abs() <= 1e-9 * (v.x.abs() + v.y.abs()) + 1e-18
  prove v.x.abs() <= 2.0 * q.sqrt() + 1e-12
  prove v.y.abs() <= 2.0 * q.sqrt() + 1e-12
  near_squares_have_near_roots(p, q)
}

proof fn near_squares_have_near_roots(p: F64, q: F64) {
  require 0.0 <= p <= 1e11, 0.0 <= q <= 1e10
  require (p - q).abs() <= 1e-8 * q.sqrt() + 1e-16
  claim (p.sqrt() - q.sqrt()).abs() <= 4e-7
}
