// Numbers with a fixed count of places, and how the figures that are worked out are rounded.

pub type Tenths = Decimal(1)
pub type Hundredths = Decimal(2)
pub type Thousandths = Decimal(3)

// `quotient` is the whole number nearest to total / divisor. Of two that are as near, it's the
// higher.
pub spec fn is_rounded(quotient: Int, total: Int, divisor: Int) -> Bool {
  divisor > 0 and -divisor < (quotient * divisor - total) * 2 <= divisor
}

pub fn nearest_quotient(total: i128, divisor: i128) -> Int {
  require divisor > 0
  claim is_rounded(result, total, divisor)

  Int((2 * total + divisor).floor_div(2 * divisor))
}

expect nearest_quotient(5, 2) == 3 and nearest_quotient(-5, 2) == -2 and nearest_quotient(7, 3) == 2
