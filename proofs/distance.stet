// The lemmas behind distance.stet's claims.

part of distance

pub proof fn digits_keep_the_order(a: Distance, b: Distance) {
  claim (a.digits() < b.digits()) == a.is_shorter_by_rule(b)

  digits_are_rounded_down(a)

  // Both are rounded the same way.
  digits_are_rounded_down(b)
  spec (p, q) = (a.divisor * a.divisor, b.divisor * b.divisor)
  rounding_keeps_the_order(a.squared, p, value(a.digits()), b.squared, q, value(b.digits()))
  prove (a.digits() < b.digits()) == (value(a.digits()) < value(b.digits()))
}

spec fn is_rounded_down(rounded: Int, numerator: Int, denominator: Int) -> Bool {
  rounded * denominator <= numerator * (1 << 256) < (rounded + 1) * denominator
}

proof fn digits_are_rounded_down(distance: Distance) {
  claim is_rounded_down(
    value(distance.digits()),
    distance.squared,
    distance.divisor * distance.divisor,
  )

  spec d = distance.divisor
  spec half = value(divided([u64(distance.squared), 0, 0, 0, 0], u64(d)))
  spec whole = value(distance.digits())
  prove whole * d * d <= half * d
  prove (half + 1) * d <= (whole + 1) * d * d
}

proof fn rounding_keeps_the_order(m: Int, p: Int, x: Int, n: Int, q: Int, y: Int) {
  require 1 <= p < (1 << 126), 1 <= q < (1 << 126)
  require is_rounded_down(x, m, p), is_rounded_down(y, n, q)
  claim (x < y) == (m * q < n * p)

  // The fractions differ by a multiple of 1 / (p * q), which is more than rounding can hide.
  prove 0 < p * q < (1 << 252)

  // Over that common denominator, the first fraction lies between its rounding and the next one up.
  prove x * p * q <= m * q * (1 << 256) < (x + 1) * p * q

  // The same goes for the other fraction.
  prove y * p * q <= n * p * (1 << 256) < (y + 1) * p * q
  prove if x < y { (x + 1) * p * q <= y * p * q } else { y * p * q <= x * p * q }
}
