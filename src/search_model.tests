// Checks drawn searches against a plain list of readings, which shares no code with the server.
// Each thing has few values, so that readings tie with each other and with a search's bounds.
import decimal
import json
import keys
import time
import server/scenarios { TestClient }
import ./batch { Record }
import ./fixtures { frame, signed, unsigned }
import ./scenes { add_sensor, send, session_of, try_registering, try_saving, with_server }

with scenarios, Keys, keys.KeyChecks = scenes.test_keys()

// Some of these would match each other if case, a wildcard or a quote were mishandled.
table SensorName | text: Str {
  lower          | "n-1"
  upper          | "N-1"
  wildcard       | "n_1"
}

table FieldName | text: Str {
  plain         | "heat"
  longer        | "heat%"
  odd           | `it's "é", & +1`
}

type Small = Int where -3 <= it <= 3
type Nibble = Int where 0 <= it <= 3

// ## Readings

data Reading { sensor: Text, field: Text, ms: Int, hundredths: Int, raw: Int, version: Int }

data Sent { is_second_version: Bool, seconds: Nibble, first: Small, second: Nibble, is_short: Bool }
data Upload { sensor: SensorName, frames: [Sent; 4] }

fn register_versions(admin: TestClient) {
  (plain, longer, odd) = (FieldName.plain.text, FieldName.longer.text, FieldName.odd.text)
  expect try_registering(admin, 1, [signed(plain, 8, "0.5"), unsigned(longer, 8)]).status() == 201
  expect try_registering(admin, 2, [signed(odd, 8, "0.25"), unsigned(plain, 8, "0.1")]).status()
    == 201
}

fn Sent.version(self) -> Int {
  if @is_second_version { 2 } else { 1 }
}

fn Sent.records(self) -> List<Record> {
  payload = [u8.wrap(@first), u8(@second)]
  [:marker(@version()), frame(u32(@seconds), if @is_short { payload[..1] } else { payload[..] })]
}

fn Sent.readings(self, sensor: SensorName) -> List<Reading> {
  if @is_short { return [] }
  fields: [(FieldName, Int, Int); 2] = if @is_second_version {
    [(:odd, @first, 25), (:plain, @second, 10)]
  } else {
    [(:plain, @first, 50), (:longer, @second, 100)]
  }

  fields.map(((field, raw, scale)) => Reading {
    sensor: sensor.text,
    field: field.text,
    ms: 1000 * @seconds,
    hundredths: raw * scale,
    raw,
    version: @version(),
  })
}

// ## Filters

table Operator | text: Str {
  equal        | "="
  unequal      | "!="
  less         | "<"
  at_most      | "<="
  greater      | ">"
  at_least     | ">="
}

fn Operator.holds(self, a: Int, b: Int) -> Bool {
  match self {
    :equal => a == b
    :unequal => a != b
    :less => a < b
    :at_most => a <= b
    :greater => a > b
    :at_least => a >= b
  }
}

table Instant | ms: Int {
  before_all  | -1
  zero        | 0
  just_before | 999
  one         | 1000
  just_after  | 1001
  two         | 2000
  last        | 3000
  after_all   | 3001
}

table Value | hundredths: Int {
  low       | -150
  negative  | -25
  zero      | 0
  tenths    | 30
  between   | 49
  half      | 50
  two       | 200
}

fn Instant.text(self) -> Text { "{Moment.from_ms(@ms)}" }

type Term =
  | sensor_in(SensorName, SensorName)
  | field(FieldName)
  | time(Operator, Instant)
  | time_in(Instant, Instant)
  | value(Operator, Value)
  | raw(Operator, Small)
  | version(Operator, Nibble)

fn Term.text(self) -> Text {
  match self {
    :sensor_in(a, b) => "sensor in ({json.quote(a.text)}, {json.quote(b.text)})"
    :field(name) => "field = {json.quote(name.text)}"
    :time(operator, instant) => "time {operator.text} {instant.text()}"
    :time_in(a, b) => "time in ({a.text()}, {b.text()})"
    :value(operator, value) => "value {operator.text} {decimal.text(value.hundredths, 2)}"
    :raw(operator, raw) => "raw {operator.text} {raw}"
    :version(operator, version) => "version {operator.text} {version}"
  }
}

fn Term.holds(self, reading: Reading) -> Bool {
  match self {
    :sensor_in(a, b) => reading.sensor == a.text or reading.sensor == b.text
    :field(name) => reading.field == name.text
    :time(operator, instant) => operator.holds(reading.ms, instant.ms)
    :time_in(a, b) => reading.ms == a.ms or reading.ms == b.ms
    :value(operator, value) => operator.holds(reading.hundredths, value.hundredths)
    :raw(operator, raw) => operator.holds(reading.raw, raw)
    :version(operator, version) => operator.holds(reading.version, version)
  }
}

type Filter = one(Term) | either(Term, Term) | either_and_not(Term, Term, Term)

fn Filter.text(self) -> Text {
  match self {
    :one(a) => a.text()
    :either(a, b) => "{a.text()} or {b.text()}"
    :either_and_not(a, b, c) => "({a.text()} or {b.text()}) and not {c.text()}"
  }
}

fn Filter.holds(self, reading: Reading) -> Bool {
  match self {
    :one(a) => a.holds(reading)
    :either(a, b) => a.holds(reading) or b.holds(reading)
    :either_and_not(a, b, c) => (a.holds(reading) or b.holds(reading)) and not c.holds(reading)
  }
}

// ## Searches

type Part =
  | sensor(SensorName)
  | field(FieldName)
  | from(Instant)
  | to(Instant)
  | filter(Filter)
  | saved(Filter)

// Returns the parameter's name and value.
fn Part.parameter(self, by: TestClient) -> (Text, Text) {
  match self {
    :sensor(name) => ("sensor", name.text)
    :field(name) => ("field", name.text)
    :from(instant) => ("from", instant.text())
    :to(instant) => ("to", instant.text())
    :filter(filter) => ("filter", filter.text())
    :saved(filter) => {
      saved = try_saving(by, "{Random.below(1 << 50)}", filter.text())
      ("saved", "{saved.int_at("id")}")
    }
  }
}

fn Part.holds(self, reading: Reading) -> Bool {
  match self {
    :sensor(name) => reading.sensor == name.text
    :field(name) => reading.field == name.text
    :from(instant) => reading.ms >= instant.ms
    :to(instant) => reading.ms < instant.ms
    :filter(filter) | :saved(filter) => filter.holds(reading)
  }
}

type Limit = Int where 1 <= it <= 20
data Search { parts: [Part; 3], limit: Limit }

const columns: List<Text> = ["sensor", "field", "time", "value", "raw", "version"]

fn Reading.of(cells: [Text]) -> Reading {
  [sensor, field, moment, value, raw, version] = cells else panic("a reading has six cells")
  Reading {
    sensor,
    field,
    ms: (time.parse(moment) else panic("that's a time")).ms(),
    hundredths: decimal.read(value, 2) else panic("that's a value"),
    raw: raw.to_int() else panic("that's a raw number"),
    version: version.to_int() else panic("that's a version"),
  }
}

fn listed(by: TestClient, query: Str, limit: Int) -> List<Reading> {
  var readings = List<Reading>(), after = ""
  loop {
    page = by.get("/readings?limit={limit}&after={after}{query}")
    expect page.int_at("items.size") <= limit
    for at in 0..page.int_at("items.size") {
      readings.push(Reading.of(columns.map(column => page.text_at("items.{at}.{column}"))))
    }

    after = json.parse(page.body).at("next").opt_text() else return readings
  }
}

fn downloaded(by: TestClient, query: Str) -> List<Reading> {
  scenes.sheet_of(by.get("/readings.csv?{query}"))[1..].map(row => Reading.of(row))
}

table fields_of(version: Int) -> [FieldName; 2] {
  1    => [:plain, :longer]
  else => [:odd, :plain]
}

// `frames` has each frame's readings that match, of every version. Frames of one sensor and time
// are in the order that they were sent.
fn check_by_field(by: TestClient, query: Str, version: Int, frames: [List<Reading>]) {
  fields: List<Text> = fields_of(version).map(field => field.text)
  sheet = scenes.sheet_of(by.get("/schemas/{version}/readings.csv?{query}"))
  expect sheet[0] == ["sensor", "time"] + fields

  expected = frames
    .filter(readings => readings.any(one => one.version == version))
    .sorted_by(readings => (readings[0].ms, readings[0].sensor[..]))
  expect sheet.size == 1 + expected.size
  for at, readings in expected {
    row = sheet[1 + at]
    expect row[..2] == [readings[0].sensor, "{Moment.from_ms(readings[0].ms)}"]
    expect row[2..].map(cell => hundredths_in(cell))
      == fields.map(field => readings.first_where(one => one.field == field)?.hundredths)
  }
}

fn hundredths_in(cell: Str) -> Int? {
  if cell.is_empty() { return none }
  some(decimal.read(cell, 2) else panic("that's a value"))
}

// Tries the first part alone, and then with each further part that's of a new kind.
fn check_search(by: TestClient, search: Search, oldest_first: [List<Reading>]) {
  var query = "", names = Set<Text>(), frames = copy oldest_first
  for part in search.parts {
    (name, value) = part.parameter(by)
    if names.has(name) { continue }
    names.add(name)
    query.add("&{name}={value.percent_encode()}")
    for edit readings in frames { readings.retain(reading => part.holds(reading)) }
    expected = frames.flat_map(readings => readings)
    expect listed(by, query, search.limit) == expected
    expect downloaded(by, query) == expected
    for version in [1, 2] { check_by_field(by, query, version, frames) }
  }
}

test "a search and its download have the readings that match, once each and oldest first" (
  uploads: [Upload; 6],
  searches: [Search; 4],
) {
  set_time_limit(5m)
  with_server(() => {
    admin = session_of("admin")
    register_versions(admin)
    sensors = SensorName.all.map(name => add_sensor(admin, name.text))

    var model = List<List<Reading>>()  // Each frame's readings.
    for upload in uploads {
      frames = upload.frames.map(sent => sent.readings(upload.sensor))
      receipt = send(sensors[Int(upload.sensor)], upload.frames.flat_map(sent => sent.records()))
      expect receipt.int_at("readings") == frames.sum(readings => readings.size)
      model.append(frames.filter(readings => not readings.is_empty()))
    }

    model.sort_by(readings => readings[0].ms)  // Ties stay in the order that they were sent.
    expect downloaded(admin, "") == model.flat_map(readings => readings)
    for version in [1, 2] { check_by_field(admin, "", version, model) }
    for search in searches { check_search(admin, search, model) }
  })
}

// ## Slips

// Every name that's one keystroke from this one, and some ways that clients decorate a name.
fn misspellings(name: Str) -> List<Text> {
  var names: List<Text> = ["", "{name}[]", "{name} ", "{name}\u{0}", "?{name}", "amp;{name}"]
  for at in 0..name.size {
    (start, letter, end) = (name[..at], name[at..at + 1], name[at + 1..])
    for typed in ["", letter.upper_ascii(), letter.repeat(2)] { names.push("{start}{typed}{end}") }
  }

  names
}

fn expect_refusal(by: TestClient, query: Str, naming: Str) {
  for path in ["/readings", "/readings.csv", "/schemas/1/readings.csv"] {
    refusal = by.get("{path}?{query}")
    expect refusal.status() == 400
    expect (json.parse(refusal.body).at("field").opt_text() else "") == naming
  }
}

test "a condition is applied or refused, however it's written and whatever is beside it" (
  upload: Upload,
  parts: [Part; 2],
  other_name: Text,
) {
  set_time_limit(5m)
  with_server(() => {
    admin = session_of("admin")
    register_versions(admin)
    sensor = add_sensor(admin, upload.sensor.text)
    expect send(sensor, upload.frames.flat_map(sent => sent.records())).status() == 200
    model = upload.frames.flat_map(sent => sent.readings(upload.sensor)).sorted_by(one => one.ms)

    (name, value) = parts[0].parameter(admin)
    escaped = name.bytes.map(byte => "%{Int(byte).hex(2)}").join("")
    expected = model.filter(reading => parts[0].holds(reading))
    expect listed(admin, "&&{escaped}={value.percent_encode()}&", 20) == expected
    expect downloaded(admin, "{escaped}={value.percent_encode()}") == expected

    (good_name, good_value) = parts[1].parameter(admin)
    good = "{good_name}={good_value.percent_encode()}"
    for empty in [name, "{name}=", "{escaped}="] {
      for query in [empty, "{good}&{empty}", "{empty}&{good}"] {
        expect_refusal(admin, query, name)
      }
    }

    for wrong in misspellings(name) + ["x{other_name.first_bytes(30)}"] {
      slip = "{wrong.percent_encode()}={value.percent_encode()}"
      for query in ["{good}&{slip}", "{slip}&{good}"] { expect_refusal(admin, query, wrong) }
    }
  })
}

// ## Times that are finer than a millisecond

// Every place of a fraction, and both ends of a second.
const nanos_tried: List<Int> =
  [0, 999, 999_999_999] + List.filled_by(9, place => Int(10).pow(place))

test "a search's time is compared with all of its digits, or the search is refused" {
  with_server(() => {
    admin = session_of("admin")
    register_versions(admin)
    sent = List.filled_by(3, seconds => Sent {
      is_second_version: false,
      seconds,
      first: 0,
      second: 0,
      is_short: false,
    })

    expect send(add_sensor(admin, "n-1"), sent.flat_map(one => one.records())).status() == 200
    model = sent.flat_map(one => one.readings(:lower))

    for nanos in nanos_tried {
      fraction = nanos.zero_pad(9)
      for moment in ["1970-01-01T00:00:01.{fraction}Z", "1970-01-01T05:30:01.{fraction}+05:30"] {
        for operator in Operator.all {
          expected =
            model.filter(reading => operator.holds(reading.ms * 1_000_000, 1_000_000_000 + nanos))
          if operator is :at_least | :less {
            bound = "{if operator is :less { "to" } else { "from" }}={moment.percent_encode()}"
            expect listed(admin, "&{bound}", 20) == expected
            expect downloaded(admin, bound) == expected
            frames = sent.map(one => one.readings(:lower).filter(reading => expected.has(reading)))
            check_by_field(admin, bound, 1, frames)
          }

          // The library that reads a filter can't tell these times from the whole second.
          filter = "time {operator.text} {moment}"
          if 0 < nanos < 1_000 {
            expect admin.get("/readings?filter={filter.percent_encode()}").status() == 400
            expect try_saving(admin, filter, filter).status() == 400
          } else {
            expect listed(admin, "&filter={filter.percent_encode()}", 20) == expected
          }
        }
      }
    }
  })
}
