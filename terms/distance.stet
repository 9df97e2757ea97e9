// The terms that distance.stet's claims are written in.

part of distance

pub spec fn Distance.is_less_than(self, other: Distance) -> Bool {
  @squared * (other.divisor * other.divisor) < other.squared * (@divisor * @divisor)
}

spec fn value(digits: Digits) -> Int {
  (((digits[0] * base + digits[1]) * base + digits[2]) * base + digits[3]) * base + digits[4]
}
