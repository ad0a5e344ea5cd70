// Reads the engineer's spreadsheets, saved as CSV.
import csv
import unicode

// Something in a sheet that its author has to correct.
pub data Mistake { line: Int, message: Text }

// Names are printed in the plan, and `;` separates them in a list.
pub type Name = Text
  where not unicode.trim(it).is_empty(), "can't be blank",
    not it.has(';'), "can't have a semicolon",
    not it.char_list().any(c => c.is_unsafe_to_print()), "can't have a control character"

pub data Row<T> { line: Int, cells: T }

// Columns are found by their headings, in any order and case. Other columns are ignored, and so are
// the rows that are empty without them, such as those that a spreadsheet leaves at the end.
pub fn rows<T: csv.Csv + Owned>(text: Str) -> List<Row<T>> {
  decode_rows<T>(text) catch e {
    fail match e {
      csv.ParseError(bad) => Mistake { line: bad.line, message: "{bad.kind.message()}" }
      csv.RecordError(bad) => Mistake { line: bad.line, message: "{bad.column}: {bad.message}" }
    }
  }
}

fn decode_rows<T: csv.Csv + Owned>(text: Str) -> List<Row<T>> {
  wanted = csv.column_names<T>()
  sheet = number_other_columns(text, wanted)
  var reader = csv.named_reader(sheet, ','), found = List<Row<T>>()
  reader.rename_columns(column_name)
  while reader.next() {
    if reader.row.all(cell => cell.is_blank()) { continue }
    if wanted.all(name => reader.get(name) is some(cell) and cell.is_blank()) { continue }
    cells = reader.decode<T>(csv.RecordOptions { trim_cells: true })
    found.push(Row { line: reader.line, cells })
  }

  found
}

fn column_name(heading: Str) -> Text { heading.trim().lower_ascii() }

// The reader refuses any heading that's there twice, so this tells the unwanted ones apart by a
// number. They keep their text, since it may have line breaks that count in a mistake's line.
fn number_other_columns(text: Str, wanted: [Text]) -> Text {
  var header = csv.reader(text, ','), changes = List<csv.Change>()
  if not header.next() { return text }
  names = header.row.map(column_name)
  if Set.of(names).size == names.size { return text }

  for column, heading in header.row {
    if not wanted.has(names[column]) {
      changes.push(:set(header.row_number, column, "{column} {heading}"))
    }
  }

  csv.with_changes(text, csv.Writer.for_programs(','), changes) catch csv.MissingRow(_) {
    panic("the header is a row of the text")
  }
}
