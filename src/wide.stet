// Exact arithmetic on numbers that are too large for an i128.
import big { Integer }

// A big integer for each product would be slow. So each factor is split into two digits of this
// base, and the products are summed place by place.
const base = 1 << 50

pub type ProductSum { high: i128 = 0, middle: i128 = 0, low: i128 = 0 }

pub fn ProductSum.new() -> ProductSum {
  claim result.value() == 0

  ProductSum {}
}

pub spec fn ProductSum.value(self) -> Int { (@high * base + @middle) * base + @low }

pub fn ProductSum.add_product(edit self, a: i128, b: i128) {
  claim @value() == (old self).value() + a * b

  (a_high, a_low) = digits(a)
  (b_high, b_low) = digits(b)
  @high += a_high * b_high
  @middle += a_high * b_low + a_low * b_high
  @low += a_low * b_low
}

pub fn ProductSum.total(self) -> Integer {
  claim result.value() == @value()

  upper = Integer.from_i128(@high).mul_int(base).add(Integer.from_i128(@middle))
  upper.mul_int(base).add(Integer.from_i128(@low))
}

fn digits(number: i128) -> (i128, i128) {
  claim result.0 * base + result.1 == number

  high = number.floor_div(base)
  (high, number - high * base)
}
