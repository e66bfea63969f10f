// Exact fractions of a lot. Nothing here is rounded, apart from a percentage that's only for show.

// A share that would need a larger denominator is refused.
pub const max_denominator = 1_000_000_000_000_000

pub type Parts = Int where 0 <= it <= max_denominator
pub type Denominator = Int where 1 <= it <= max_denominator

// A fraction from 0 to 1, in its lowest terms.
pub type Fraction { pub readonly numerator: Parts, pub readonly denominator: Denominator }
  where numerator <= denominator

pub fn Fraction.new(parts: Parts, whole: Denominator) -> Fraction {
  require parts <= whole
  claim result.numerator * whole == parts * result.denominator

  divisor = parts.gcd(whole)
  Fraction { numerator: parts / divisor, denominator: whole / divisor }
}

pub Fraction is Shown {
  fn text(self) -> Text {
    if @denominator == 1 { "{@numerator}" } else { "{@numerator}/{@denominator}" }
  }
}

pub Fraction is FromText {
  misfit = "must be a share of the lot, such as 1/3 or 12.5%"

  fn read(text: Str) -> Fraction? {
    (top, bottom) = try if text.trim().strip_suffix("%") is some(percentage) {
      read_percentage(percentage.trim())
    } else {
      read_ratio(text)
    }

    (parts, whole) = (try Parts.of(top), try Denominator.of(bottom))
    if parts <= whole { Fraction(parts, whole) } else { none }
  }
}

fn read_ratio(text: Str) -> (Int, Int)? {
  (top, bottom) = text.cut('/')
  (try top.trim().parse_digits(10), try (bottom else "1").trim().parse_digits(10))
}

fn read_percentage(text: Str) -> (Int, Int)? {
  (units, after_point) = text.cut('.')
  var decimals = after_point else ""

  // Zeros at the end would only make the denominator too large. One digit stays, for ".0".
  while decimals.size > 1 and decimals.strip_suffix("0") is some(shorter) { decimals = shorter }

  (try "{units}{decimals}".parse_digits(10), try "100{"0".repeat(decimals.size)}".parse_digits(10))
}

// For drawing and sorting. No decision is made from this.
pub fn Fraction.percent(self) -> F64 { 100.0 * F64(@numerator) / F64(@denominator) }

// A rounded percentage says that it is, so that a bare majority never reads as "50%".
pub fn Fraction.percent_text(self) -> Text {
  tenths = (2000 * @numerator + @denominator) / (2 * @denominator)
  number = if tenths % 10 == 0 { "{tenths / 10}" } else { "{tenths / 10}.{tenths % 10}" }
  if 1000 * @numerator % @denominator == 0 { "{number}%" } else { "about {number}%" }
}

// How many of `whole` equal parts this comes to.
pub fn Fraction.parts_of(self, whole: Denominator) -> Parts {
  require whole % @denominator == 0
  claim result * @denominator == @numerator * whole

  @numerator * (whole / @denominator)
}

// The least number of equal parts in which each of these can be counted, unless that's too many.
pub fn common_denominator(fractions: [Fraction]) -> Denominator? {
  claim never panics
  claim if result is some(whole) {
    every fraction in fractions { whole % fraction.denominator == 0 }
  }

  var common: Denominator = 1
  for fraction in fractions {
    factor = fraction.denominator / fraction.denominator.gcd(common)
    common = try Denominator.of(try common.checked_mul(factor))
  }

  common
}

// These two are none if the answer isn't from 0 to 1, or the common denominator is too large.
pub fn Fraction.plus(self, other: Fraction) -> Fraction? {
  whole = try common_denominator([self, other])
  parts = try Parts.of(Int(@parts_of(whole)) + other.parts_of(whole))
  if parts <= whole { Fraction(parts, whole) } else { none }
}

pub fn Fraction.minus(self, other: Fraction) -> Fraction? {
  whole = try common_denominator([self, other])
  Fraction(try Parts.of(Int(@parts_of(whole)) - other.parts_of(whole)), whole)
}

// What the shares come to, if the lot is cut into `whole` parts that suit them all.
pub spec fn total_parts(shares: [Fraction], whole: Denominator) -> Int {
  shares.sum(share => Int(share.numerator) * (whole / share.denominator))
}

pub type Total = one | short_by(Fraction) | over | too_fine

pub fn total(shares: [Fraction]) -> Total {
  claim never panics
  claim (result is :one)
    == (common_denominator(shares) is some(common) and total_parts(shares, common) == common)

  whole = common_denominator(shares) else return :too_fine
  var left: Parts = whole
  for at, share in shares {
    invariant left == whole - total_parts(shares[..at], whole)

    prove total_parts(shares[..at + 1], whole) <= total_parts(shares, whole)
    left = Parts.of(left - share.parts_of(whole)) else return :over
  }

  if left == 0 { :one } else { :short_by(Fraction(left, whole)) }
}

pub fn Total.sentence(self) -> Text {
  match self {
    :one => "The shares total exactly one."
    :short_by(left) if left.denominator == 1 => "The shares have to total one."
    :short_by(left) => "The shares leave {left} of the lot without an owner."
    :over => "The shares total more than the whole lot."
    :too_fine => "Those shares divide the lot too finely to be kept exactly."
  }
}
