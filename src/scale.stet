// A field's scale is an exact decimal, so that a reading is never rounded.

must only panic explicitly

import decimal { Places }
import ./bits { Raw }

// A scale is positive, or an unsigned field could give a negative reading.
type Units = Int where it >= 1

// This stands for units / 10^places.
pub type Scale { pub readonly units: Units, pub readonly places: Places }

pub Scale is Shown {
  fn text(self) -> Text { decimal.text(@units, @places) }
}

pub Scale is FromText {
  is_number = true
  misfit = "must be a positive number with at most 18 digits and 18 decimal places"

  fn read(text: Str) -> Scale? {
    // `decimal.read` is proved never to round.
    claim if result is some(scale) { decimal.read(text, scale.places) == some(scale.units) }

    (_, exponent) = (try decimal.split(text)).significant()
    places = try Places.of(max(-exponent, 0))
    Scale { units: try Units.of(try decimal.read(text, places)), places }
  }
}

// Returns `raw` times the scale, in decimal, with as many places as the scale has.
pub fn Scale.apply(self, raw: Raw) -> Text {
  claim never panics
  claim result == fixed_point_text(raw * @units, @places)
  claim result.starts_with("-") == (raw < 0)

  // `decimal.text` prints the same, but it has no claim for a proof to use.
  units = @scaled_units(raw)
  if @places == 0 { return "{units}" }
  one = i128(Int(10).pow(@places))
  sign = if units < 0 { "-" } else { "" }
  "{sign}{units.abs() / one}.{Int(units.abs() % one).zero_pad(@places)}"
}

fn Scale.scaled_units(self, raw: Raw) -> i128 {
  claim never panics
  claim result == raw * @units
  claim (result < 0) == (raw < 0)

  raw * i128(@units)
}
