import keys
import server/scenarios
import ./batch { Record }
import ./fixtures { frame, signed, t0 }
import ./scenes {
  add_sensor, register_two_bytes, send, session_of, set_up_two_sensors, try_registering, try_saving,
  values_on_every_route, with_server,
}

with scenarios, Keys, keys.KeyChecks = scenes.test_keys()

test "a date in a filter is its midnight in UTC" {
  with_server(() => {
    (admin, north, _) = set_up_two_sensors()
    register_two_bytes(admin)
    midnight = t0 - 28_800
    frames = [frame(midnight - 1, [1, 2]), frame(midnight, [3, 4]), frame(midnight + 1, [5, 6])]
    expect send(north, [Record.marker(2)] + frames).status() == 200

    for (operator, values) in [("<=", "1 2 3 4"), ("=", "3 4"), (">", "5 6")] {
      query = "filter={"time {operator} 2027-01-15".percent_encode()}"
      expect values_on_every_route(admin, 2, query).join(" ") == values
    }
  })
}

test "a filter with a number like 47.0000001 isn't taken for one with a time" {
  with_server(() => {
    admin = session_of("admin")
    expect try_registering(admin, 4, [signed("lat", 32, "1e-7")]).status() == 201
    records: List<Record> = [:marker(4), frame(t0, [0; 4]), frame(t0 + 1, [0x1C, 0x03, 0xA1, 0x85])]
    expect send(add_sensor(admin, "north"), records).status() == 200

    accepted: List<(Text, List<Text>)> = [
      ("47.0000001 < value", ["47.0000005"]),
      ("47.0000005 = value", ["47.0000005"]),
      ("-0.0000001 < value and value < 0.0000001", ["0.0000000"]),
      (`field = "a:07.0000001"`, []),
    ]
    for (filter, values) in accepted {
      id = try_saving(admin, filter, filter).int_at("id")
      for query in ["filter={filter.percent_encode()}", "saved={id}"] {
        expect values_on_every_route(admin, 4, query) == values
      }
    }

    too_fine = "time < 2027-01-15T08:00:00.0000001Z"
    for filter in ["{too_fine}", "47.0000001 < value and {too_fine}"] {
      expect try_saving(admin, filter, filter).status() == 400
      for path in ["/readings", "/readings.csv", "/schemas/4/readings.csv"] {
        expect admin.get("{path}?filter={filter.percent_encode()}").status() == 400
      }
    }
  })
}

// Each but the first two has a time's digits, and no time.
type Spelling = time | listed_time | number | double_quoted | single_quoted | field_name

table Fraction           | digits: Str    | is_too_fine: Bool {
  zero                   | "0000000"      | false
  tenth_of_a_microsecond | "0000001"      | true
  picosecond             | "000000000001" | true
  microsecond            | "0000010"      | false
}

// What's on either side of the digits, inside quotes.
table Padding | text: Str {
  nothing     | ""
  quotes      | "\"'`"
  backslash   | "\\"
  colon       | ":"
}

data Comparison { spelling: Spelling, fraction: Fraction, padding: Padding }

fn Comparison.text(self) -> Text {
  moment = "2027-01-15T08:00:47.{@fraction.digits}+05:30"
  padded = "{@padding.text}{moment}{@padding.text}"
  match @spelling {
    :time => "{moment} < time"
    :listed_time => "not time in (2027-01-15, {moment})"
    :number => "47.{@fraction.digits} < value"
    :double_quoted => "field = {quoted(padded, `"`)}"
    :single_quoted => "field = {quoted(padded, "'")}"
    :field_name => "{quoted(padded, "`")} = 1"
  }
}

fn quoted(text: Str, quote: Str) -> Text {
  "{quote}{text.replace("\\", "\\\\").replace(quote, "\\{quote}")}{quote}"
}

test "a filter is refused for a time just when it has one that would be misread" (
  drawn: [Comparison; 3],
) {
  comparisons = drawn[..each(1..=3)]
  text = comparisons.map(one => one.text()).join(" or ")
  if comparisons.any(one => one.fraction.is_too_fine and one.spelling is :time | :listed_time) {
    expect parse(text) fails error.Error { status: 400, .. }
  } else {
    _ = parse(text)
  }
}
