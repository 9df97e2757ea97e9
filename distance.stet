// A distance that's divided by a whole number, and is compared exactly.

part terms/distance, proofs/distance

must only panic explicitly

import u128 { mul_wide }

// It stands for √squared / divisor.
pub data Distance { squared: Int, divisor: Int } where squared >= 0, divisor >= 1

// Works out `is_shorter_by_rule` in machine words. It's several times as quick as comparing digits.
pub inline fn Distance.is_shorter(self, other: Distance) -> Bool {
  claim result == @is_shorter_by_rule(other)

  times_square(@squared, other.divisor) < times_square(other.squared, @divisor)
}

const base: i128 = 1 << 64

// The product takes up to 189 bits, so it's returned as a high part and the low 64 bits.
inline fn times_square(n: Int, root: Int) -> (i128, u64) {
  require n >= 0, root >= 0
  claim result.0 * base + result.1 == n * (root * root)

  once = mul_wide(u64(n), u64(root))
  (high, low) = (mul_wide(once.high, u64(root)), mul_wide(once.low, u64(root)))
  (i128(high.high) * base + high.low + low.high, low.low)
}

// A number in base 2^64, most significant first.
pub type Digits = [u64; 5]

// Returns its square to 256 binary places, for use in a sorted key. Two squares that differ do so
// by more than 2^-252, so the places that are cut off never decide.
pub fn Distance.digits(self) -> Digits {
  divided(divided([u64(@squared), 0, 0, 0, 0], u64(@divisor)), u64(@divisor))
}

fn divided(digits: Digits, divisor: u64) -> Digits {
  require divisor > 0
  claim value(result) * divisor <= value(digits) < (value(result) + 1) * divisor

  (a, after_a) = u64(0).div_wide(digits[0], divisor)
  (b, after_b) = after_a.div_wide(digits[1], divisor)
  (c, after_c) = after_b.div_wide(digits[2], divisor)
  (d, after_d) = after_c.div_wide(digits[3], divisor)
  (e, _) = after_d.div_wide(digits[4], divisor)
  [a, b, c, d, e]
}
