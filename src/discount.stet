// What credits are worth to an estate that takes them before the board would have repaid them.
import big { Nat }
import time { Year }
import ./money { Percent, Usd }

// The upper limit catches a year that was typed in its place, which would leave an estate nothing.
pub type Cycle = Int where 0 <= it <= 100

// The board expects to repay each year's credits `cycle` years later, and discounts them by `rate`
// for each year of the wait.
pub data Terms { rate: Percent, cycle: Cycle }

pub fn Terms.years_early(self, earned: Year, paid: Year) -> Size { max(earned + @cycle - paid, 0) }

// Returns `face / (1 + rate)^years`, to the nearest cent, with half a cent going to the estate.
pub fn present_value(face: Usd, rate: Percent, years: Size) -> Usd {
  require face >= 0

  claim 0 <= result <= face
  claim if years == 0 or rate == 0 { result == face }

  // The powers soon outgrow an Int, and rounding at each year would lose cents.
  part = power_of(10_000, years)
  whole = power_of(10_000 + rate.units, years)
  proof power_grows_with_base(10_000, 10_000 + rate.units, years)
  Usd.units(rounded_fraction(face.units, part, whole))
}

fn power_of(base: Int, exponent: Size) -> Nat {
  require base >= 0

  claim result.value() == base.power(exponent)

  proof powers_agree(base, exponent)
  Nat.from_u64(u64(base)).pow(exponent)
}

// Returns `cents * part / whole`, rounded half up.
fn rounded_fraction(cents: Int, part: Nat, whole: Nat) -> Int {
  require cents >= 0

  claim result >= 0
  claim if part.value() <= whole.value() { result <= cents }
  claim if part.value() == whole.value() { result == cents }

  product = Nat.from_u64(u64(cents)).mul(part)
  division =
    product.add(product).add(whole).div_rem(whole.add(whole)) else panic("whole is above 0")
  proof rounding_keeps_bounds(cents, part.value(), whole.value())
  Int(division.quotient.to_u64() else panic("part is at most whole"))
}

proof fn rounding_keeps_bounds(cents: Int, part: Int, whole: Int) {
  require cents >= 0, whole > 0

  claim if 0 <= part <= whole {
    (cents * part + cents * part + whole) / (whole + whole) <= cents
  }

  claim if part == whole {
    (cents * part + cents * part + whole) / (whole + whole) == cents
  }
}

// The library of big numbers has its own definition of a power.
proof fn powers_agree(base: Int, exponent: Int) {
  require exponent >= 0

  claim big.power(base, exponent) == base.power(exponent)

  if exponent > 0 { powers_agree(base, exponent - 1) }
}
