fn read(text: Str) -> Chance { Chance.read(text) else panic("{text} isn't a chance") }

test "a chance can be a decimal, a power of ten or a percentage" {
  chance = read(each("0.0025", ".00250", "2.5e-3", "25E-4", "0.25%", "0.25 %"))
  expect chance.scientific() == "2.5e-3"
  expect chance.percent() == "0.25%"
  expect chance.complement().percent() == "99.75%"
}

test "each way to write a chance is read exactly" (parts: u32, extra_places: u8) {
  places = 10 + Int(extra_places % 91)
  digits = "{parts}".pad_start(places, '0')
  chance = read(each("0.{digits}", "{parts}e-{places}", "{digits[..2]}.{digits[2..]}%"))
  expect chance.parts.mul(ten_to(places - chance.places)).decimal() == "{parts}"
}

test "both ends of the range are chances" {
  never_fails = read(each("0", "0.000", "0%", "0e999"))
  expect (never_fails.scientific(), never_fails.percent()) == ("0", "0%")
  always_fails = read(each("1", "1.0", "100%", "10e-1"))
  expect (always_fails.scientific(), always_fails.percent()) == ("1", "100%")
  expect read("1e-100").scientific() == "1e-100"
}

test "nothing else is a chance" {
  text = each("", "%", "1%%", "-0.1", "1.0001", "2", "10", "101%", "0,5", "nan", "1e-101", "1e9999")
  expect Chance.read(text) is none
  expect Chance.read("1".repeat(6000)) is none
}

test "products are exact, however small" {
  expect read("0.1").times(read("0.3")).scientific() == "3e-2"
  expect read("1e-100").times(read("7e-100")).scientific() == "7e-200"
  expect read("1e-20").complement().percent() == "99.999999999999999999%"
}

test "rounding carries, and leaves a short figure alone" {
  expect read("0.00123400001").rounded_up().scientific() == "1.235e-3"
  expect read("0.001234").rounded_up().scientific() == "1.234e-3"
  expect read("0.099991").rounded_up().scientific() == "1e-1"
  expect read("0.99991").rounded_up().scientific() == "1"
}

test "rounding never lowers a risk, and adds at most a thousandth of it" (parts: u32) {
  rounded = read("{parts}e-10").rounded_up()
  units = decimal.read(rounded.scientific(), 10) else panic("it has ten places at most")
  expect parts <= units <= Int(parts) + parts / 1000
  expect decimal.read(rounded.percent().trim_suffix("%"), 8) == units
}

test "magnitudes sort as the values do" (one: u16, other: u16) {
  expect (read("{one}e-5").magnitude() < read("{other}e-5").magnitude()) == (one < other)
}

test "equal chances tie, however they were reached" {
  expect read("0.2").times(read("0.5")).magnitude() == read("0.1").magnitude()
}
