// Operators download the readings that a search would find, with a row for each reading, or with a
// row for each frame and a column for each field.
import error
import server/db { Page, PageRequest }
import server/http { BodyWriter, Request, SignedIn }
import server/verbs { Verbs }
import ./conditions { Conditions }
import ./pivot { Pivot }
import ./queries
import ./schema { Version }
import ./spreadsheet { Sheet }
import ./versions
import ./windows { Window }

pub fn add_routes(edit router: http.Router<Text>) {
  router.stream("GET /readings.csv", download)
  router.stream("GET /schemas/:version/readings.csv", download_by_field)
}

fn download(person: SignedIn<Text>, edit out: http.Stream, request: Request, given: Conditions) {
  conditions.check_parameters(request)
  filter = given.to_filter(person)
  send_pages(
    edit out,
    "readings.csv",
    header: ["sensor", "field", "time", "value", "raw", "version"],
    load: (window, wanted) => queries.page_for_download(filter, window, wanted),
    time_of: reading => reading.time,
    write: (sheet, body, page, _) => {
      for row in page {
        cells: [Text; 6] = [
          row.sensor,
          row.field,
          "{row.time}",
          row.value,
          row.raw,
          "{row.version}",
        ]
        sheet.add_row(cells, name_count: 2)
      }

      sheet.flush_to(edit body)
    },
  )
}

fn download_by_field(
  person: SignedIn<Text>,
  edit out: http.Stream,
  request: Request,
  version: Version,
  given: Conditions,
) {
  conditions.check_parameters(request)
  filter = given.to_filter(person)
  var table = Pivot(versions.field_names(version))
  send_pages(
    edit out,
    "readings-{version}.csv",
    header: table.header(),
    load: (window, wanted) => queries.page_for_download_by_field(version, filter, window, wanted),
    time_of: found => found.reading.time,
    write: (sheet, body, page, is_last) => {
      for row in table.add_page(page.map(found => found.reading), is_last) {
        sheet.add_row(table.cells(row), name_count: 1)

        // A page may fill millions of cells, and a stream's CPU limit starts again as it sends.
        sheet.flush_to(edit body)
      }
    },
  )
}

const rows_per_query = 5_000

// `write` is given each page in turn, and whether it's the last.
fn send_pages<R: Owned>(
  edit out: http.Stream,
  file_name: Str,
  header: [Text],
  load: fn(Window, PageRequest) -> Page<R> fails error.Error,
  time_of: fn(R) -> Moment,
  write: fn(edit Sheet, edit BodyWriter, [R], Bool) fails error.Error,
) {
  spreadsheet.send_csv(edit out, file_name, header, (sheet, body) => {
    windows.each_page(rows_per_query, load, time_of, (page, is_last) => {
      write(edit sheet, edit body, page, is_last)
    })
  })
}
