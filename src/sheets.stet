// Reads the CSV files that schedulers edit, and says where each mistake in them is.
import csv

// A CSV file, and what messages call it.
pub data Sheet { name: Text, text: Text }

pub fn Sheet.decode(name: Str, contents: [u8]) -> Sheet {
  if contents.utf8() is some(text) { return Sheet { name, text } }
  index = contents.split('\n').list().find_where(line => line.utf8() is none)
    else panic("a line break is never part of another character")
  fail BadSheet { name, mistakes: [(index + 1, "this line isn't UTF-8")] }
}

// Why one row can't be used.
pub data BadRow { message: Text }

// All that's wrong with a sheet, with a message for each line at fault.
pub data BadSheet { name: Text, mistakes: List<(Int, Text)> }

pub fn bad_cell(column: Str, cell: Str, complaint: Str) -> BadRow {
  BadRow { message: "{column}: \"{cell}\" {complaint}" }
}

pub fn refuse_blank(column: Str, cell: Str) {
  if cell.is_blank() { fail BadRow { message: "{column}: can't be blank" } }
}

pub fn BadSheet.messages(self) -> List<Text> {
  @mistakes.map(((line, message)) => "{@name}:{line}: {message}")
}

// Passes on each row that isn't blank, with its line number. It goes on after a bad row, so that
// one run shows them all, and fails at the end.
//
// Columns that T lacks are ignored, so a misspelled heading shows up only as a missing column. List
// one in `optional` only if little is lost without it.
pub fn Sheet.each_row<T: csv.Csv + Owned>(
  self,
  optional: [Str] = [],
  handle: fn(T, Int) fails BadRow,
) {
  separator = separator_of(@text)
  mistakes = read_rows<T>(with_blank_rows_emptied(@text, separator), separator, optional, handle)
  if not mistakes.is_empty() { fail BadSheet { name: @name, mistakes } }
}

// Returns the mistakes, each with its line.
fn read_rows<T: csv.Csv + Owned>(
  text: Str,
  separator: csv.Separator,
  optional: [Str],
  handle: fn(T, Int) fails BadRow,
) -> List<(Int, Text)> {
  // With no mistakes, the text was read to its end and no row was refused.
  claim if result.is_empty() { pass_on never failed and last csv.Reader.next returned false }

  var mistakes = List<(Int, Text)>()
  {
    var reader = csv.named_reader(text, separator)
    reader.rename_columns(name => name.trim().lower_ascii())
    missing =
      csv.column_names<T>().filter(name => not reader.names.has(name) and not optional.has(name))
    if not missing.is_empty() {
      return missing.map(name => (reader.line, "there's no column called {name}"))
    }

    options = csv.RecordOptions { allow_missing: optional, trim_cells: true }
    while reader.next() {
      invariant if mistakes.is_empty() { pass_on never failed }

      if reader.row.all(cell => cell.is_blank()) { continue }
      pass_on<T>(reader, options, handle) catch e {
        message = match e {
          BadRow(row) => row.message
          csv.RecordError(cell) => "{cell.column}: {cell.message}"
        }

        mistakes.push((reader.line, message))
      }
    }
  } catch csv.ParseError(e) {
    mistakes.push((e.line, "{e.kind.message()}"))
  }

  mistakes
}

// A claim can't name a closure's calls, so they go through here.
fn pass_on<T: csv.Csv + Owned>(
  reader: csv.Reader,
  options: csv.RecordOptions,
  handle: fn(T, Int) fails BadRow,
) {
  handle(reader.decode<T>(options), reader.line)
}

// The CSV reader skips empty lines, but would refuse a blank row that has too few cells.
fn with_blank_rows_emptied(text: Str, separator: csv.Separator) -> Text {
  var emptied = ""
  for line in text.split('\n') {
    if not line.split(separator).all(cell => cell.is_blank()) { emptied.add(line) }
    emptied.push('\n')
  }

  emptied
}

// Only the header is asked, since the cells below it hold lists with semicolons.
fn separator_of(text: Str) -> csv.Separator {
  header = text.split('\n').first_where(line => line.bytes.any(byte => byte.is_letter()))
  csv.guess_separator(header else "")
}

// Splits a cell such as "Elton John; Kiki Dee".
pub fn items(cell: Str) -> List<Str> {
  cell.split(';').map(item => item.trim()).filter(item => not item.is_empty())
}
