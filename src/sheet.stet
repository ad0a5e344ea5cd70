// Reads the engineer's spreadsheets, saved as CSV.
import csv
import unicode

// Something in a sheet that its author has to correct.
pub data Mistake { line: Int, message: Text }

// Names are printed in the plan, and `;` separates them in a list.
pub type Name = Text
  where not unicode.trim(it).is_empty(), "can't be blank",
    not it.has(';'), "can't have a semicolon",
    not it.char_list().any(c => c.is_unsafe_to_print()), "can't have a control character"

pub data Row<T> { line: Int, cells: T }

// Columns are found by their headings, in any order and case. Other columns are ignored, and so are
// the empty rows that a spreadsheet leaves at the end.
pub fn rows<T: csv.Csv + Owned>(text: Str) -> List<Row<T>> {
  decode_rows<T>(text) catch e {
    fail match e {
      csv.ParseError(bad) => Mistake { line: bad.line, message: "{bad.kind.message()}" }
      csv.RecordError(bad) => Mistake { line: bad.line, message: "{bad.column}: {bad.message}" }
    }
  }
}

fn decode_rows<T: csv.Csv + Owned>(text: Str) -> List<Row<T>> {
  var reader = csv.named_reader(text, ','), found = List<Row<T>>()
  reader.rename_columns(heading => heading.trim().lower_ascii())
  while reader.next() {
    if reader.row.all(cell => cell.is_blank()) { continue }
    cells = reader.decode<T>(csv.RecordOptions { trim_cells: true })
    found.push(Row { line: reader.line, cells })
  }

  found
}
