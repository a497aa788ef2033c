// Operators search the readings, by sensor, field and time, or with a filter that they write.
import csv
import error
import filters { Filter }
import json { Json }
import sql { Row }
import time { Timestamp }
import url
import server/db { Page, PageRequest }
import server/db_query { FieldOf, Query }
import server/http { Request, SignedIn }
import server/owned
import server/sheets
import server/verbs { Verbs }
import ./access { Readings }
import ./filter_text
import ./pivot { Pivot }
import ./schema { Version }
import ./searches
import ./versions
import ./windows { Window }
import ./ranges

pub fn add_routes(edit router: http.Router<Text>) {
  router.read("GET /readings", list)
  router.stream("GET /readings.csv", download)
  router.stream("GET /schemas/:version/readings.csv", download_by_field)
}

// The numbers are sent as text, since many JSON readers would round those of over 15 digits.
data Reading is Json, Row {
  sensor: Text,
  field: Text,
  time: Moment,
  value: Text,
  raw: Text,
  version: Int,
}

// A reading has to meet all that are given. `from` is included and `to` isn't.
data Search is http.Query {
  sensor: Text? = none,
  field: Text? = none,
  from: Timestamp? = none,
  to: Timestamp? = none,
  filter: Text? = none,
  saved: Int? = none,  // the id of one of the caller's saved searches
}

const conditions: List<Text> = ["sensor", "field", "from", "to", "filter", "saved"]

// The library skips a parameter that it doesn't know, and takes an empty one for none. Either would
// widen the search. `others` are the route's parameters that aren't in a Search.
fn check_parameters(request: Request, others: [Text] = []) {
  (_, query) = request.target().cut('?')
  for given in url.parse_query(query else "") {
    if others.has(given.name) { continue }
    if not conditions.has(given.name) {
      fail error.with_field(error.bad_request("this route has no such parameter"), given.name)
    }

    if given.value.is_empty() {
      fail error.with_field(error.bad_request("it needs a value"), given.name)
    }
  }
}

// Fails with 400 unless a search can have these conditions.
fn Search.to_filter(self, person: SignedIn<Text>) -> Filter {
  var all = List<Filter>()
  if @sensor is some(name) { all.push(filters.compare("sensor", :equal, :text(name))) }
  if @field is some(name) { all.push(filters.compare("field", :equal, :text(name))) }
  if @from is some(start) { all.push(at_or_after(start)) }
  if @to is some(end) { all.push(before(end)) }
  if @filter is some(text) { all.push(filter_text.parse(text)) }
  if @saved is some(id) { all.push(searches.filter_of(person, id)) }
  filter = Filter.all_of(all)
  check_filter(filter)
  filter
}

// A Moment has whole microseconds, so a bound's may be a little earlier than the bound.
fn is_exact(bound: Timestamp) -> Bool { Timestamp.of(bound.moment()) == bound }

fn at_or_after(bound: Timestamp) -> Filter {
  filters.compare("time", if is_exact(bound) { :at_least } else { :greater }, :time(bound.moment()))
}

fn before(bound: Timestamp) -> Filter {
  filters.compare("time", if is_exact(bound) { :less } else { :at_most }, :time(bound.moment()))
}

fn searchable_columns() -> List<FieldOf<Readings>> {
  [
    db_query.column("id", :int),
    db_query.column("sensor", :text),
    db_query.column("field", :text),
    db_query.column("time", :time),
    db_query.column("value", :decimal),
    db_query.column("raw", :decimal),
    db_query.column("version", :int),
  ]
}

// Oldest first. Ties go by id, which keeps a version's frames and a frame's fields in order.
fn query_of(
  filter: Filter,
  rows: sql.Rows<Readings>,
  columns: List<FieldOf<Readings>>,
  limits: db_query.Limits,
) -> Query {
  table = db_query.table(rows, fields: columns, rule: filters.everything())
  db_query.build("readings", filter, [filters.Sort { path: ["time"] }], _ => table, limits)
}

const client_limits = db_query.Limits {}

// Fails with 400 if the filter is too large, or names something that can't be searched.
pub fn check_filter(filter: Filter) {
  _ = query_of(filter, access.readings(), searchable_columns(), client_limits)
}

// `ranges.for_equalities` turns a comparison into two, at most two levels deeper.
const limits_with_ranges = db_query.Limits {
  max_terms: 2 * client_limits.max_terms,
  max_depth: client_limits.max_depth + 2,
}

fn matching(filter: Filter, rows: sql.Rows<Readings>) -> Query {
  columns = searchable_columns() + [db_query.column("frame_id", :int)]
  query_of(ranges.for_equalities(filter, "time"), rows, columns, limits_with_ranges)
}

fn list(
  person: SignedIn<Text>,
  request: Request,
  search: Search,
  paging: owned.Wanted<1000>,
) -> Page<Reading> {
  check_parameters(request, others: ["after", "limit"])
  matching(search.to_filter(person), access.readings()).page<Reading>(paging.page())
}

fn download(person: SignedIn<Text>, edit out: http.Stream, request: Request, search: Search) {
  check_parameters(request)
  filter = search.to_filter(person)
  send_csv(edit out, "readings.csv", to => {
    var sheet = csv.Writer.for_people(',')
    sheet.write_row(["sensor", "field", "time", "value", "raw", "version"])
    windows.each_page(
      rows_per_query,
      (window, wanted) => page_by_id(filter, window, wanted),
      reading => reading.time,
      (readings, _) => {
        for reading in readings { reading.write_to(edit sheet) }
        to.add(sheet.take_text())
      },
    )
  })
}

data Found is Row { id: Int, version: Int, reading: pivot.Reading }

fn download_by_field(
  person: SignedIn<Text>,
  edit out: http.Stream,
  request: Request,
  version: Version,
  search: Search,
) {
  check_parameters(request)
  filter = search.to_filter(person)
  var table = Pivot(versions.field_names(version))
  send_csv(edit out, "readings-{version}.csv", to => {
    var sheet = csv.Writer.for_people(',')
    header = table.header()
    sheet.write_row_with_nulls(header, nulls: [], kinds: header.map(name => format_of(name)))
    to.add(sheet.take_text())

    windows.each_page(
      rows_per_query,
      (window, wanted) => page_by_sensor(version, filter, window, wanted),
      found => found.reading.time,
      (page, is_last) => {
        for row in table.add_page(page.map(found => found.reading), is_last) {
          cells = table.cells(row)
          sheet.write_row_with_nulls(cells, nulls: [], kinds: [format_of(cells[0])])

          // A page may fill millions of cells, and a stream's CPU limit starts again as it sends.
          to.add(sheet.take_text())
        }
      },
    )
  })
}

// A failure partway breaks the response off, so it can't pass for a whole file.
fn send_csv(edit out: http.Stream, name: Str, fill: fn(edit http.BodyWriter) fails error.Error) {
  out.send_with(http.bytes(200, sheets.content_type, []).as_attachment(name), to => {
    to.add("\u{feff}")  // Without this mark, Excel garbles names that aren't ASCII.
    fill(edit to)
  })
}

const rows_per_query = 5_000

fn page_by_id(filter: Filter, window: Window, wanted: PageRequest) -> Page<Reading> {
  query = matching(filter, window.readings(wanted))
  db.snapshot(tx => {
    window.limit_plans(edit tx)
    query.page_in<Reading>(edit tx, wanted)
  })
}

fn page_by_sensor(
  version: Version,
  filter: Filter,
  window: Window,
  wanted: PageRequest,
) -> Page<Found> {
  // Across many seconds an equality is faster, since that can use the index reading_by_sensor.
  seekable = if window.is_one_second() { ranges.for_equalities(filter, "sensor") } else { filter }

  // The cast is what lets Postgres use the index reading_by_version.
  found =
    matching(seekable, window.readings(wanted)).rows<Found>().where("version::bigint = {version}")
  db.snapshot(tx => {
    window.limit_plans(edit tx)

    // A Query's own pages can't seek to a sensor's name, so they'd read all of a time's readings.
    tx.page<Found>(found, "time, sensor, id", wanted)
  })
}

fn Reading.write_to(self, edit sheet: csv.Writer) {
  sheet.write_row_with_nulls(
    [@sensor, @field, "{@time}", @value, @raw, "{@version}"],
    nulls: [],
    kinds: [format_of(@sensor), format_of(@field)],
  )
}

const months: List<Text> = [
  "january", "february", "march", "april", "may", "june", "july", "august", "september", "october",
  "november", "december",
]

const around_a_month = ascii_set("0123456789-/., ")

// A spreadsheet reads oct-1 as a date. Only :codes marks that, but it would mark north-1 as well.
fn format_of(name: Str) -> csv.ColumnFormat {
  word = name.trim_chars(around_a_month)
  is_month =
    word.size >= 3 and months.any(month => month.first_bytes(word.size).equals_no_case_ascii(word))
  if is_month { :codes } else { :words }
}
