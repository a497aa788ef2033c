fn scaled(raw: Raw, scale: Str) -> Text {
  (Scale.read(scale) else panic("that's a scale")).apply(raw)
}

expect scaled(3, "0.1") == "0.3"
expect scaled(-1, "0.0625") == "-0.0625"
expect scaled(0, "0.25") == "0.00"
expect scaled(-7, "1e3") == "-7000"
expect scaled(5, "0.50") == "2.5"

test "the largest readings lose no digits" {
  expect scaled(18_446_744_073_709_551_615, "0.000000000000000001") == "18.446744073709551615"
  expect scaled(18_446_744_073_709_551_615, "9223372036854775807")
    == "170141183460469231704017187605319778305"
  expect scaled(-9_223_372_036_854_775_808, "9223372036854775807")
    == "-85070591730234615856620279821087277056"
}

test "a scale that isn't positive, or would have to be rounded, is refused" {
  expect Scale.read(each("0", "-1", "-0.5", "1e-37", "1e19", "1.0000000000000000001", "", "NaN"))
    is none
}

// Writes digits / 10^places in each of the ways that a script might.
fn spellings(digits: Str, places: Int) -> List<Text> {
  padded = digits.pad_start(places + 1, '0')
  (whole, fraction) = (padded[..padded.size - places], padded[padded.size - places..])
  [
    if places == 0 { copy whole } else { "{whole}.{fraction}" },
    "000{whole}.{fraction}{"0".repeat(40)}",
    "{digits}e-{places.zero_pad(2)}",
    "{digits}000E-{places + 3}",
    "{digits[..1]}.{digits[1..]}0e{digits.size - 1 - places}",
  ]
}

type Digit = Int where 0 <= it <= 9
type NonZero = Int where 1 <= it <= 9

test "a scale of up to 18 digits and 36 places is taken as it is, and a longer one is refused" (
  first: NonZero,
  middle: [Digit; 22],
  last: NonZero,
) {
  for size in 1..=22 {
    digits = "{first}{middle.map(digit => "{digit}").join("")}".first_bytes(size - 1) + "{last}"
    for places in 0..=40 {
      // Of those with 19 digits, the ones that fit an Int have always been accepted.
      fits = places <= 36 and (size <= 18 or (size == 19 and digits <= "9223372036854775807"))
      written = spellings(digits, places)
      for text in written {
        expect Scale.read(text).map(scale => "{scale}")
          == if fits { some(written[0]) } else { none }
      }
    }
  }
}

test "a saved scale reads back as the same number" (scale: Scale) {
  read_back = Scale.read("{scale}") else panic("a scale can be read")
  expect decimal.Unbounded.read("{read_back}") == decimal.Unbounded.read("{scale}")
}

test "a value is printed as std prints it" (scale: Scale, raw: Raw) {
  (value, units) = (scale.apply(raw), raw * i128(scale.units))
  if decimal.Places.of(scale.places) is some(places) { expect value == decimal.text(units, places) }

  // std can read the finer ones, though it doesn't print them with all of their places.
  expect decimal.Unbounded.read(value) == decimal.Unbounded.read("{units}e-{scale.places}")
  expect (value.cut('.').1 else "").size == scale.places
}
