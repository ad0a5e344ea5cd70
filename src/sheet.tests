data Trip { place: Name, minutes: Int }
Trip is csv.Csv

// What an engineer might type in a column of his own, as a heading or as a cell.
table Remark | typed: Str {
  blank      | ""
  space      | " "
  plain      | "Remarks"
  capitals   | " REMARKS "
  numbered   | "1 remarks"
  similar    | "places"
  quoted     | "\"gate, \"\"east\"\"\""
  two_lines  | "\"see\nnote\""
}

// A column that isn't read. Its position wraps around the sheet's width.
data Extra { position: u8, heading: Remark, cells: [Remark; 3] }

// The last row is empty, as a spreadsheet may leave it.
fn sheet_with(extras: [Extra], minutes: Str) -> List<List<Text>> {
  var sheet: List<List<Text>> = [[" Minutes", "place"], ["60", "Kuje"], [minutes, "Dobi"], ["", ""]]
  for extra in extras {
    position = extra.position % (sheet[0].size + 1)
    sheet[0].insert(position, extra.heading.typed)
    for row, cell in extra.cells { sheet[row + 1].insert(position, cell.typed) }
  }

  sheet
}

fn saved(sheet: [List<Text>]) -> Text { sheet.map(row => row.join(",") + "\r\n").join("") }

test "other columns change nothing, whatever they're headed and whatever they hold" (
  extras: List<Extra>,
  has_byte_order_mark: Bool,
) {
  text = (if has_byte_order_mark { "\u{feff}" } else { "" }) + saved(sheet_with(extras, "15"))
  expect rows<Trip>(text).map(row => row.cells)
    == [Trip { place: "Kuje", minutes: 60 }, Trip { place: "Dobi", minutes: 15 }]
}

test "a mistake is reported on its own line, whatever other columns there are" (
  extras: List<Extra>,
) {
  sheet = sheet_with(extras, "soon")
  _ = rows<Trip>(saved(sheet)) catch mistake {
    expect mistake.line == saved(sheet[..2]).count("\n") + 1
    expect mistake.message.starts_with("minutes: ")
    return
  }

  panic("the sheet has to be refused")
}

test "a heading that's read is refused if it's there twice" (extras: List<Extra>) {
  var sheet = sheet_with(extras, "15")
  sheet[0].push(each("place", "PLACE", "minutes "))
  for edit row in sheet[1..] { row.push("1") }
  expect rows<Trip>(saved(sheet)) fails Mistake {
    line: 1,
    message: "two columns have the same name",
  }
}

test "a sheet with none of the headings is told which one is missing" {
  expect rows<Trip>("place;minutes\nKuje;60\n") fails Mistake {
    message: "place: there's no column with this name",
    ..,
  }
}
