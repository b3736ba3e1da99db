// Exact fractions. Generations of heirs give denominators that don't fit in an Int.
import big { Nat }
import bytes { Bytes }

// How long a denominator may be, whether it's typed or it's shared by a parcel's deeds.
pub const max_digits = 100

// It needn't be in lowest terms, so compare two with `compare`, and not with `==`.
pub data Fraction { numerator: Nat, denominator: Nat } where not denominator.is_zero()

pub Fraction is Bytes

pub fn Fraction.one() -> Fraction {
  Fraction { numerator: Nat.from_u64(1), denominator: Nat.from_u64(1) }
}

// Reads a share such as "3/8" or "1", which is more than 0 and at most 1.
pub fn read_share(word: Str) -> Fraction? {
  (top, bottom) = word.cut('/')
  numerator = try Nat.parse_decimal(top, max_digits)
  denominator = try Nat.parse_decimal(bottom else "1", max_digits)
  if numerator.is_zero() or numerator.compare(denominator) > 0 { return none }
  Fraction { numerator, denominator }
}

// Returns -1, 0 or 1, as this is less than, equal to or more than `other`.
pub fn Fraction.compare(self, other: Fraction) -> Int {
  spec left = @numerator.value() * other.denominator.value()
  spec right = other.numerator.value() * @denominator.value()
  claim (result < 0) == (left < right) and (result > 0) == (left > right)

  @numerator.mul(other.denominator).compare(other.numerator.mul(@denominator))
}

pub fn Fraction.times(self, other: Fraction) -> Fraction {
  Fraction {
    numerator: @numerator.mul(other.numerator),
    denominator: @denominator.mul(other.denominator),
  }
}

pub fn Fraction.divided_by(self, count: u64) -> Fraction {
  require count > 0

  Fraction { numerator: @numerator, denominator: @denominator.mul(Nat.from_u64(count)) }
}

// A fraction prints in lowest terms.
pub Fraction is Shown {
  fn text(self) -> Text {
    common = @numerator.gcd(@denominator)
    top = divide_exactly(@numerator, common)
    bottom = divide_exactly(@denominator, common)
    if bottom.to_u64() == 1 { "{top}" } else { "{top}/{bottom}" }
  }
}

pub fn divide_exactly(dividend: Nat, divisor: Nat) -> Nat {
  claim result.value() * divisor.value() == dividend.value()

  division = dividend.div_rem(divisor) else panic("the divisor isn't zero")
  if not division.remainder.is_zero() { panic("the divisor is a factor") }
  division.quotient
}
