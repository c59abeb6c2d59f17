// Probabilities as exact decimals, so that a tiny chance of failure is never rounded away.
import big { Nat }
import decimal

// Far finer than any real figure. Without a limit, "1e-999999999" would exhaust the memory.
pub const max_places = 100

const significant_digits = 4

// The probability `parts / 10^places`.
pub type Chance { pub readonly parts: Nat, pub readonly places: Size }
  claim @parts.value() <= 10.power(@places)

pub fn ten_to(exponent: Size) -> Nat {
  claim result.value() == 10.power(exponent)

  proof powers_agree(exponent)
  Nat.from_u64(10).pow(exponent)
}

proof fn powers_agree(exponent: Size) {
  claim big.power(10, exponent) == 10.power(exponent)

  if exponent > 0 { powers_agree(exponent - 1) }
}

// Returns none if that's more than 1.
pub fn Chance.of_parts(parts: Nat, places: Size) -> Chance? {
  claim (result is not none) == (parts.value() <= 10.power(places))
  claim if result is some(chance) { chance.parts == parts and chance.places == places }

  if parts.compare(ten_to(places)) > 0 { none } else { Chance { parts, places } }
}

// Reads "0.001", "1e-3" or "0.1%".
pub fn Chance.read(text: Str) -> Chance? {
  written = try decimal.split(text.trim_suffix("%").trim_end())
  (digits, power) = written.significant()
  if digits.is_empty() { return Chance.of_parts(Nat.zero(), 0) }

  places = (if text.ends_with("%") { 2 } else { 0 }) - power
  if written.is_negative or not (0 <= places <= max_places) { return none }
  Chance.of_parts(try Nat.parse_decimal(digits), places)
}

// Reads what follows a chance's =, such as " 0.1%  # per the vendor".
pub fn Chance.read_before_comment(text: Str) -> Chance? {
  (figure, _comment) = text.cut('#')
  Chance.read(figure.trim())
}

pub fn Chance.complement(self) -> Chance {
  claim result.places == @places
  claim result.parts.value() == 10.power(@places) - @parts.value()

  parts = ten_to(@places).checked_sub(@parts) else panic("a chance is at most 1")
  Chance { parts, places: @places }
}

// The chance that two independent events both happen.
pub fn Chance.times(self, other: Chance) -> Chance {
  claim result.parts.value() == @parts.value() * other.parts.value()
  claim result.places == @places + other.places

  proof power_of_sum(10, @places, other.places)
  Chance { parts: @parts.mul(other.parts), places: @places + other.places }
}

// `rounded` is the least figure of four significant digits that isn't below `parts / 10^places`.
pub spec fn is_rounded_up(rounded: Chance, parts: Int, places: Int) -> Bool {
  kept = rounded.parts.value()
  unit = 10.power(places - rounded.places)
  rounded.places <= places
    and (kept - 1) * unit < parts <= kept * unit
    and kept <= 10_000
    and (rounded.places == places or parts >= 1000 * unit)
}

// Keeps four significant digits. It rounds up, so that a risk is never understated.
pub fn Chance.rounded_up(self) -> Chance {
  claim is_rounded_up(result, @parts.value(), @places)

  // A risk is never understated, and never overstated by more than a thousandth of itself.
  claim result.places <= @places
  claim result.parts.value() * 10.power(@places - result.places) >= @parts.value()
  claim 1000 * result.parts.value() * 10.power(@places - result.places) <= 1001 * @parts.value()

  proof digits_bound(@parts.value())
  dropped = max(@parts.decimal().size - significant_digits, 0)
  proof power_of_sum(10, dropped, 3)
  division = @parts.div_rem(ten_to(dropped)) else panic("a power of ten isn't 0")
  parts = division.quotient.add(Nat.from_u64(if division.remainder.is_zero() { 0 } else { 1 }))
  Chance.of_parts(parts, @places - dropped) else panic("rounding stops at 1")
}

proof fn digits_bound(number: Int) {
  require number >= 0
  decreases number
  claim signed_decimal(number).size >= 1 and number < 10.power(signed_decimal(number).size)
  claim number == 0 or 10.power(signed_decimal(number).size - 1) <= number

  if number >= 10 { digits_bound(number / 10) }
}

// A key that sorts as the values do.
pub fn Chance.magnitude(self) -> (Int, Text) {
  if @parts.is_zero() { return (Int.min_value(), "") }

  digits = @parts.decimal()
  (digits.size - @places, with_point(digits, 1))
}

// Writes the exact value, as in "2.5e-4".
pub fn Chance.scientific(self) -> Text {
  claim result == @scientific_text()

  if @parts.is_zero() { return "0" }

  digits = @parts.decimal()
  mantissa = with_point(digits, 1)
  exponent = digits.size - 1 - @places
  if exponent == 0 { mantissa } else { "{mantissa}e{exponent}" }
}

// Writes the exact value, as in "99.975%".
pub fn Chance.percent(self) -> Text {
  claim result == percent_text(@parts.value(), @places)

  digits = @parts.mul(ten_to(2)).decimal().pad_start(@places + 1, '0')
  with_point(digits, digits.size - @places) + "%"
}

fn with_point(digits: Str, point: Size) -> Text {
  claim result == pointed(digits, point)

  fraction = digits[point..].trim_end_chars("0")
  if fraction.is_empty() { digits[..point] } else { "{digits[..point]}.{fraction}" }
}

pub spec fn Chance.scientific_text(self) -> [u8] {
  digits = signed_decimal(@parts.value())
  exponent = if @parts.value() == 0 { 0 } else { digits.size - 1 - @places }
  pointed(digits, 1) + if exponent == 0 { [] } else { "e".bytes + signed_decimal(exponent) }
}

pub spec fn percent_text(parts: Int, places: Int) -> [u8] {
  digits = signed_decimal(100 * parts).pad_start(places + 1, '0')
  pointed(digits, digits.size - places) + "%".bytes
}

// The digits with a point after the first few, and with no zeros at the end of the fraction.
pub spec fn pointed(digits: [u8], point: Int) -> [u8] {
  if not (0 <= point <= digits.size) { return [] }
  fraction = digits[point..].trim_end_chars("0")
  digits[..point] + if fraction.size == 0 { [] } else { ".".bytes + fraction }
}
