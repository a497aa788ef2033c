// Reads a filter that a person wrote, and refuses one whose time the library would misread.
import error
import filters { Filter }

pub fn parse(text: Str) -> Filter {
  filter = filters.parse(text)
  error.check(
    not has_too_fine_a_time(text),
    "a time in a filter can't be less than a microsecond after a whole second",
  )

  filter
}

// `text` is a valid filter, so any colon that isn't in quotes is part of a time.
fn has_too_fine_a_time(text: [u8]) -> Bool {
  var open_quote: u8? = none, is_escaped = false
  for at, byte in text {
    if open_quote is some(quote) {
      if byte == quote and not is_escaped { open_quote = none }
      is_escaped = byte == '\\' and not is_escaped
    } else if byte is '"' | '\'' | '`' {
      open_quote = byte
    } else if byte == ':' and is_just_after_a_second(text[at + 1..]) {
      return true
    }
  }

  false
}

// Whether `text` starts with a time's seconds, as in 07.0000001Z, that `filters.parse` would cut to
// a whole number. Readings have whole seconds, so no other cut changes what a filter finds.
fn is_just_after_a_second(text: [u8]) -> Bool {
  fraction = text.slice(2, text.size) else return false
  dropped = fraction.strip_prefix(".000000") else return false
  dropped.get(dropped.skip(0, "0")) is some(next) and next.is_digit()
}
