// The terms that distance.stet's claims are written in.

part of distance

// The rule, with both sides squared and multiplied out, in numbers of any size.
pub spec fn Distance.is_shorter_by_rule(self, other: Distance) -> Bool {
  @squared * (other.divisor * other.divisor) < other.squared * (@divisor * @divisor)
}

spec fn value(digits: Digits) -> Int {
  (((digits[0] * base + digits[1]) * base + digits[2]) * base + digits[3]) * base + digits[4]
}
