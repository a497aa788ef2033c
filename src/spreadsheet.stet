// Sends CSV that's meant to be opened in a spreadsheet.
import csv
import error
import server/http { BodyWriter }
import server/sheets

// The rows that haven't been sent yet.
pub type Sheet {
  writer: csv.Writer,
  formats: List<csv.ColumnFormat>,  // Each row reuses this list.
}

// A failure partway breaks the response off, so it can't pass for a whole file.
pub fn send_csv(
  edit out: http.Stream,
  file_name: Str,
  header: [Text],
  fill: fn(edit Sheet, edit BodyWriter) fails error.Error,
) {
  out.send_with(http.bytes(200, sheets.content_type, []).as_attachment(file_name), body => {
    body.add("\u{feff}")  // Without this mark, Excel garbles names that aren't ASCII.
    var sheet = Sheet { writer: csv.Writer.for_people(','), formats: [] }
    sheet.add_row(header, name_count: header.size)
    sheet.flush_to(edit body)
    fill(edit sheet, edit body)
  })
}

// The row starts with `name_count` names, which are marked if a spreadsheet would change them.
pub fn Sheet.add_row(edit self, cells: [Text], name_count: Size) {
  @formats.clear()
  for name in cells[..name_count] { @formats.push(format_of(name)) }
  @writer.write_row_with_nulls(cells, nulls: [], kinds: @formats)
}

pub fn Sheet.flush_to(edit self, edit body: BodyWriter) { body.add(@writer.take_text()) }

const months: List<Text> = [
  "january", "february", "march", "april", "may", "june", "july", "august", "september", "october",
  "november", "december",
]

const around_a_month = ascii_set("0123456789-/., ")

// A spreadsheet reads oct-1 as a date. Only :codes marks that, but it would mark north-1 as well.
fn format_of(name: Str) -> csv.ColumnFormat {
  word = name.trim_chars(around_a_month)
  is_month =
    word.size >= 3 and months.any(month => month.first_bytes(word.size).equals_no_case_ascii(word))
  if is_month { :codes } else { :words }
}
