// A field's scale is an exact decimal, so that a reading is never rounded.

must only panic explicitly

import decimal { Places }
import ./bits { Raw }

// A scale is positive, or an unsigned field could give a negative reading.
type Units = Int where it >= 1

// This stands for units / 10^places.
pub type Scale { pub readonly units: Units, pub readonly places: Places }

pub Scale is Shown {
  fn text(self) -> Text { decimal.text(@units, @places) }
}

pub Scale is FromText {
  is_number = true
  misfit = "must be a positive number with at most 18 digits and 18 decimal places"

  fn read(text: Str) -> Scale? {
    (_, exponent) = (try decimal.split(text)).significant()
    places = try Places.of(max(-exponent, 0))
    Scale { units: try Units.of(try decimal.read(text, places)), places }
  }
}

// Returns `raw` times the scale, in decimal, with as many places as the scale has.
pub fn Scale.apply(self, raw: Raw) -> Text { decimal.text(@scaled_units(raw), @places) }

fn Scale.scaled_units(self, raw: Raw) -> i128 {
  claim never panics
  claim result == raw * @units
  claim (result < 0) == (raw < 0)

  raw * i128(@units)
}
