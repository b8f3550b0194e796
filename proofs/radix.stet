// Numbers whose digits each have a base of their own. They give each combination of choices a
// different number, below the product of the bases.

pub spec fn product(factors: [Int]) -> Int {
  claim if every factor in factors { factor >= 0 } { result >= 0 }

  last = factors.last() else return 1
  product(factors[..factors.size - 1]) * last
}

pub spec fn are_digits(digits: [Int], bases: [Int]) -> Bool {
  digits.size == bases.size and every at, digit in digits { 0 <= digit < bases[at] }
}

pub spec fn number(digits: [Int], bases: [Int]) -> Int {
  if digits.size == 0 or digits.size != bases.size { return 0 }
  last = digits.size - 1
  number(digits[..last], bases[..last]) * bases[last] + digits[last]
}

pub proof fn pair_fits(high: Int, low: Int, high_base: Int, low_base: Int) {
  require 0 <= high < high_base, 0 <= low < low_base
  claim 0 <= high * low_base + low < high_base * low_base
}

pub proof fn pair_is_unique(high: Int, low: Int, other_high: Int, other_low: Int, base: Int) {
  require 0 <= low < base, 0 <= other_low < base, high * base + low == other_high * base + other_low
  claim high == other_high and low == other_low
}

pub proof fn number_fits(digits: [Int], bases: [Int]) {
  require are_digits(digits, bases)
  claim 0 <= number(digits, bases) < product(bases)
  decreases digits.size

  if digits.size > 0 {
    last = digits.size - 1
    number_fits(digits[..last], bases[..last])
  }
}

pub proof fn number_is_unique(a: [Int], b: [Int], bases: [Int]) {
  require are_digits(a, bases), are_digits(b, bases), number(a, bases) == number(b, bases)
  claim a == b
  decreases a.size

  if a.size > 0 {
    last = a.size - 1
    pair_is_unique(
      number(a[..last], bases[..last]),
      a[last],
      number(b[..last], bases[..last]),
      b[last],
      bases[last],
    )
    number_is_unique(a[..last], b[..last], bases[..last])
  }
}
