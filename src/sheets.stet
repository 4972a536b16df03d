// Reads the CSV files that schedulers edit, and says where each mistake in them is.
import csv

// A CSV file, and what messages call it.
pub data Sheet { name: Text, text: Text }

// Why one row can't be used.
pub data BadRow { message: Text }

// All that's wrong with a sheet, with a message for each line at fault.
pub data BadSheet { name: Text, mistakes: List<(Int, Text)> }

pub fn bad_cell(column: Str, cell: Str, complaint: Str) -> BadRow {
  BadRow { message: "{column}: \"{cell}\" {complaint}" }
}

pub fn refuse_blank(column: Str, cell: Str) {
  if cell.is_blank() { fail BadRow { message: "{column}: can't be blank" } }
}

pub fn BadSheet.messages(self) -> List<Text> {
  @mistakes.map(((line, message)) => "{@name}:{line}: {message}")
}

// Passes on each row that isn't blank, with its line number. It goes on after a bad row, so that
// one run shows them all, and fails at the end.
//
// Columns that T lacks are ignored, so a misspelled heading shows up only as a missing column. List
// one in `optional` only if little is lost without it.
pub fn Sheet.each_row<T: csv.Csv + Owned>(
  self,
  optional: [Str] = [],
  handle: fn(T, Int) fails BadRow,
) {
  var mistakes = List<(Int, Text)>()
  {
    var reader = csv.named_reader(@text, separator_of(@text))
    reader.rename_columns(name => name.trim().lower_ascii())
    missing =
      csv.column_names<T>().filter(name => not reader.names.has(name) and not optional.has(name))
    if not missing.is_empty() {
      fail BadSheet {
        name: @name,
        mistakes: missing.map(name => (1, "there's no column called {name}")),
      }
    }

    options = csv.RecordOptions { allow_missing: optional, trim_cells: true }
    while reader.next() {
      if reader.row.all(cell => cell.is_blank()) { continue }
      handle(reader.decode<T>(options), reader.line) catch e {
        mistakes.push(
          (
            reader.line,
            match e {
              BadRow(row) => row.message
              csv.RecordError(cell) => "{cell.column}: {cell.message}"
            },
          )
        )
      }
    }
  } catch csv.ParseError(e) {
    mistakes.push((e.line, "{e.kind.message()}"))
  }

  if not mistakes.is_empty() { fail BadSheet { name: @name, mistakes } }
}

// Only the header is asked, since the cells below it hold lists with semicolons.
fn separator_of(text: Str) -> csv.Separator {
  (header, _) = text.trim_start().cut('\n')
  csv.guess_separator(header)
}

// Splits a cell such as "Elton John; Kiki Dee".
pub fn items(cell: Str) -> List<Str> {
  cell.split(';').map(item => item.trim()).filter(item => not item.is_empty())
}
