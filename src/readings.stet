// Operators search the readings, by sensor, field and time, or with a filter that they write.
import csv
import error
import server/db { Page }
import server/http { Request, SignedIn }
import server/owned
import server/sheets
import server/verbs { Verbs }
import ./conditions { Conditions }
import ./pivot { Pivot }
import ./queries { Reading }
import ./schema { Version }
import ./versions
import ./windows

pub fn add_routes(edit router: http.Router<Text>) {
  router.read("GET /readings", list)
  router.stream("GET /readings.csv", download)
  router.stream("GET /schemas/:version/readings.csv", download_by_field)
}

fn list(
  person: SignedIn<Text>,
  request: Request,
  given: Conditions,
  paging: owned.Wanted<1000>,
) -> Page<Reading> {
  conditions.check_parameters(request, others: ["after", "limit"])
  queries.page_for_search(given.to_filter(person), paging.page())
}

fn download(person: SignedIn<Text>, edit out: http.Stream, request: Request, given: Conditions) {
  conditions.check_parameters(request)
  filter = given.to_filter(person)
  send_csv(edit out, "readings.csv", to => {
    var sheet = csv.Writer.for_people(',')
    sheet.write_row(["sensor", "field", "time", "value", "raw", "version"])
    windows.each_page(
      rows_per_query,
      (window, wanted) => queries.page_for_download(filter, window, wanted),
      reading => reading.time,
      (readings, _) => {
        for reading in readings { write_reading(reading, edit sheet) }
        to.add(sheet.take_text())
      },
    )
  })
}

fn download_by_field(
  person: SignedIn<Text>,
  edit out: http.Stream,
  request: Request,
  version: Version,
  given: Conditions,
) {
  conditions.check_parameters(request)
  filter = given.to_filter(person)
  var table = Pivot(versions.field_names(version))
  send_csv(edit out, "readings-{version}.csv", to => {
    var sheet = csv.Writer.for_people(',')
    header = table.header()
    sheet.write_row_with_nulls(header, nulls: [], kinds: header.map(name => format_of(name)))
    to.add(sheet.take_text())

    windows.each_page(
      rows_per_query,
      (window, wanted) => queries.page_for_download_by_field(version, filter, window, wanted),
      found => found.reading.time,
      (page, is_last) => {
        for row in table.add_page(page.map(found => found.reading), is_last) {
          cells = table.cells(row)
          sheet.write_row_with_nulls(cells, nulls: [], kinds: [format_of(cells[0])])

          // A page may fill millions of cells, and a stream's CPU limit starts again as it sends.
          to.add(sheet.take_text())
        }
      },
    )
  })
}

// A failure partway breaks the response off, so it can't pass for a whole file.
fn send_csv(edit out: http.Stream, name: Str, fill: fn(edit http.BodyWriter) fails error.Error) {
  out.send_with(http.bytes(200, sheets.content_type, []).as_attachment(name), to => {
    to.add("\u{feff}")  // Without this mark, Excel garbles names that aren't ASCII.
    fill(edit to)
  })
}

const rows_per_query = 5_000

fn write_reading(reading: Reading, edit sheet: csv.Writer) {
  sheet.write_row_with_nulls(
    [
      reading.sensor,
      reading.field,
      "{reading.time}",
      reading.value,
      reading.raw,
      "{reading.version}",
    ],
    nulls: [],
    kinds: [format_of(reading.sensor), format_of(reading.field)],
  )
}

const months: List<Text> = [
  "january", "february", "march", "april", "may", "june", "july", "august", "september", "october",
  "november", "december",
]

const around_a_month = ascii_set("0123456789-/., ")

// A spreadsheet reads oct-1 as a date. Only :codes marks that, but it would mark north-1 as well.
fn format_of(name: Str) -> csv.ColumnFormat {
  word = name.trim_chars(around_a_month)
  is_month =
    word.size >= 3 and months.any(month => month.first_bytes(word.size).equals_no_case_ascii(word))
  if is_month { :codes } else { :words }
}
