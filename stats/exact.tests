// A slow model of a rate's range, for tests that have to see a single rounding. It takes the
// mixture's defining formula as it stands, in big integers, and shares no code with the package.
// The log of its evidence is good to about 1e-23 at any counts.

import big { Integer }

// A real number is held as a whole count of 2^-places.
const places = 192

const one = Integer.from_int(1).shl(places)
const ln_2 = ln_by_series(one.shl(1))

// Its ends are seldom floats, so it only says which side of an end a given float is on. A rate is
// ruled out if the log of the chance that it gives the outcomes is at most `cutoff`.
pub type ExactRange { successes: Integer, failures: Integer, cutoff: Integer }

pub fn ExactRange.new(successes: Int, failures: Int, log_threshold: F64) -> ExactRange {
  (digits, shift) = as_fraction(log_threshold)
  range_for(successes, failures, digits.shl(places).shr(shift))
}

// Returns the range for one side of a metric, which may miss with half of the metric's share of the
// error probability. A judge counts as one metric.
pub fn ExactRange.of_side(
  successes: Int,
  failures: Int,
  error_probability: F64,
  metric_count: Int = 1,
) -> ExactRange {
  (digits, shift) = as_fraction(error_probability)
  range_for(successes, failures, ln(Integer.from_int(2 * metric_count)).sub(ln(digits, shift)))
}

pub fn ExactRange.starts_at_or_above(self, rate: F64) -> Bool {
  rate <= 0.0 or (@compare_with_observed(rate) < 0 and @rules_out(rate))
}

pub fn ExactRange.ends_at_or_below(self, rate: F64) -> Bool {
  rate >= 1.0 or (@compare_with_observed(rate) > 0 and @rules_out(rate))
}

// A range that's too narrow breaks the bound on false verdicts, and one that's too wide holds up a
// true verdict.
pub fn ExactRange.expect_just_inside(self, low: F64, high: F64) {
  expect @starts_at_or_above(low)
  expect @ends_at_or_below(high)

  slack = 1e-10 * (high - low) + 2e-14 * high + 1e-19
  expect not @starts_at_or_above(low + slack)
  expect not @ends_at_or_below(high - slack)
}

// A side's range starts where it would if all its open requests were successes, and ends where it
// would if all were failures. The slack has room for the further margin at huge counts.
pub fn expect_just_around(all_succeed: ExactRange, all_fail: ExactRange, low: F64, high: F64) {
  expect all_succeed.starts_at_or_above(low)
  expect all_fail.ends_at_or_below(high)

  slack = 1e-10 * (high - low) + 3e-14 * high + 1e-19
  expect not all_succeed.starts_at_or_above(low + slack)
  expect not all_fail.ends_at_or_below(high - slack)
}

// Returns the sign of rate - (ratio * baseline + tolerance), with no rounding at all.
pub fn compare_with_limit(rate: F64, ratio: F64, baseline: F64, tolerance: F64) -> Int {
  excess = in_units(rate).sub(in_units(tolerance))
  excess.mul(in_units(1.0)).compare(in_units(ratio).mul(in_units(baseline)))
}

// Every float is a whole count of 2^-1200.
fn in_units(number: F64) -> Integer {
  (digits, shift) = as_fraction(number)
  digits.shl(1200 - shift)
}

// Jeffreys' prior gives the outcomes a chance of (2s)! (2f)! / (s! f! n! 4^n).
fn range_for(successes: Int, failures: Int, log_threshold: Integer) -> ExactRange {
  (s, f) = (Integer.from_int(successes), Integer.from_int(failures))
  n = s.add(f)
  top = ln_factorial(s.shl(1)).add(ln_factorial(f.shl(1)))
  bottom = ln_factorial(s).add(ln_factorial(f)).add(ln_factorial(n)).add(ln_2.mul(n.shl(1)))
  ExactRange { successes: s, failures: f, cutoff: top.sub(bottom).sub(log_threshold) }
}

// A rate gives the outcomes a chance of rate^f (1 - rate)^s.
fn ExactRange.rules_out(self, rate: F64) -> Bool {
  (digits, shift) = as_fraction(rate)
  complement = Integer.from_int(1).shl(shift).sub(digits)
  log_chance = ln(digits, shift).mul(@failures).add(ln(complement, shift).mul(@successes))
  log_chance.compare(@cutoff) <= 0
}

fn ExactRange.compare_with_observed(self, rate: F64) -> Int {
  (digits, shift) = as_fraction(rate)
  digits.mul(@successes.add(@failures)).compare(@failures.shl(shift))
}

// Returns the digits and the shift for which the number is exactly digits / 2^shift.
fn as_fraction(number: F64) -> (Integer, Int) {
  (fraction, exponent) = number.frexp()
  (Integer.from_float(fraction.ldexp(53)) else panic("the number is finite"), 53 - exponent)
}

// Returns ln(digits / 2^shift).
fn ln(digits: Integer, shift: Int = 0) -> Integer {
  require digits.sign() > 0

  exponent = digits.magnitude.bit_length() - 1
  ln_by_series(digits.shl(places).shr(exponent)).add(ln_2.mul_int(exponent - shift))
}

// For x from 1 to 2, ln x is 2 (z + z^3 / 3 + z^5 / 5 + ...), where z = (x - 1) / (x + 1).
fn ln_by_series(x: Integer) -> Integer {
  z = divide(x.sub(one).shl(places), x.add(one))
  square = z.mul(z).shr(places)
  var sum = Integer.from_int(0), power = z, odd = 1
  while not power.is_zero() {
    sum = sum.add(divide(power, Integer.from_int(odd)))
    power = power.mul(square).shr(places)
    odd += 2
  }

  sum.shl(1)
}

// Factorials up to this one are multiplied out. From here, Stirling's series is within 2e-24.
const largest_product = 200

// This is ln(2 pi) / 2, found from where the two ways meet.
const stirling_constant =
  ln(factorial(largest_product)).sub(stirling(Integer.from_int(largest_product)))

fn ln_factorial(n: Integer) -> Integer {
  if n.to_int() is some(small) and small <= largest_product { return ln(factorial(small)) }
  stirling(n).add(stirling_constant)
}

fn factorial(n: Int) -> Integer {
  var product = Integer.from_int(1)
  for factor in 2..=n { product = product.mul_int(factor) }
  product
}

// Returns (n + 1/2) ln n - n + 1 / 12n - 1 / 360n^3 + 1 / 1260n^5 - 1 / 1680n^7.
fn stirling(n: Integer) -> Integer {
  var sum = ln(n).mul(n.shl(1).add_int(1)).shr(1).sub(n.shl(places))
  for index, divisor in [12, -360, 1260, -1680] {
    sum = sum.add(divide(one, n.pow(2 * index + 1).mul_int(divisor)))
  }

  sum
}

fn divide(a: Integer, b: Integer) -> Integer {
  (a.div_rem_floor(b) else panic("the divisor isn't 0")).quotient
}
