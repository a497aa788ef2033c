// A field's scale is an exact decimal, so that a reading is never rounded.

must only panic explicitly

import decimal
import ./bits { Raw }

// A scale is positive, or an unsigned field could give a negative reading.
type Units = Int where it >= 1

const max_places = 36

type Places = Int where 0 <= it <= max_places

// This stands for units / 10^places.
pub type Scale { pub readonly units: Units, pub readonly places: Places }

pub Scale is Shown {
  fn text(self) -> Text { @apply(1) }
}

pub Scale is FromText {
  is_number = true
  misfit = "must be a positive number with at most 18 digits and 36 decimal places"

  fn read(text: Str) -> Scale? {
    // `decimal.read` is proved never to round.
    claim if result is some(scale) { decimal.read(text, scale.places) == some(scale.units) }

    (_, exponent) = (try decimal.split(text)).significant()
    places = try Places.of(max(-exponent, 0))
    Scale { units: try Units.of(try decimal.read(text, places)), places }
  }
}

// Returns `raw` times the scale, in decimal, with as many places as the scale has.
pub fn Scale.apply(self, raw: Raw) -> Text {
  claim never panics
  claim result == fixed_point_text(raw * @units, @places)
  claim result.starts_with("-") == (raw < 0)

  // `decimal.text` stops at 18 places.
  units = @scaled_units(raw)
  if @places == 0 { return "{units}" }
  one = power_of_ten(@places)
  sign = if units < 0 { "-" } else { "" }
  fraction = "{units.abs() % one}"
  "{sign}{units.abs() / one}.{"0".repeat(@places - fraction.size)}{fraction}"
}

// An Int only holds powers up to 10^18.
fn power_of_ten(exponent: Places) -> i128 {
  claim never panics
  claim result == pow10(exponent)

  half = exponent / 2
  i128(Int(10).pow(half)) * Int(10).pow(exponent - half)
}

fn Scale.scaled_units(self, raw: Raw) -> i128 {
  claim never panics
  claim result == raw * @units
  claim (result < 0) == (raw < 0)

  raw * i128(@units)
}
