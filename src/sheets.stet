// Reads the CSV files that schedulers edit, and says where each mistake in them is.
import csv
import ./spelling

// A CSV file, and what messages call it.
pub data Sheet { name: Text, text: Text }

pub fn Sheet.decode(name: Str, contents: [u8]) -> Sheet {
  if contents.utf8() is some(text) { return Sheet { name, text } }
  index = contents.split('\n').list().find_where(line => line.utf8() is none)
    else panic("a line break is never part of another character")
  fail BadSheet { name, mistakes: [(index + 1, "this line isn't UTF-8")] }
}

// Why one row can't be used.
pub data BadRow { message: Text }

// All that's wrong with a sheet, with a message for each line at fault.
pub data BadSheet { name: Text, mistakes: List<(Int, Text)> }

pub fn bad_cell(column: Str, cell: Str, complaint: Str) -> BadRow {
  BadRow { message: "{column}: \"{cell}\" {complaint}" }
}

pub fn refuse_blank(column: Str, cell: Str) {
  if cell.is_blank() { fail BadRow { message: "{column}: can't be blank" } }
}

pub fn BadSheet.messages(self) -> List<Text> {
  @mistakes.map(((line, message)) => "{@name}:{line}: {message}")
}

// A row that a scheduler would edit. A file's rows share one copy of its name.
pub data Source { file: Frozen<Text>, line: Int }

pub fn Source.show(self) -> Text { "{@file}:{@line}" }

pub fn Source.mistake(self, take message: Text) -> BadSheet {
  BadSheet { name: @file, mistakes: [(@line, message)] }
}

// Passes on each row that isn't blank, with its line number. It goes on after a bad row, so that
// one run shows them all, and fails at the end.
//
// T has a Text field for each column. Others are ignored, so a misspelled heading shows up only as
// a missing column. List one in `optional` only if little is lost when its cells are taken as
// blank.
pub fn Sheet.each_row<T: csv.Csv + Owned>(
  self,
  optional: [Str] = [],
  handle: fn(T, Int) fails BadRow,
) {
  mistakes = read_rows<T>(@text, optional, handle)
  if not mistakes.is_empty() { fail BadSheet { name: @name, mistakes } }
}

// Returns the mistakes, each with its line. `csv.named_reader` won't do, since it refuses a blank
// row with too few cells, and a repeated heading that nobody needs.
fn read_rows<T: csv.Csv + Owned>(
  text: Str,
  optional: [Str],
  handle: fn(T, Int) fails BadRow,
) -> List<(Int, Text)> {
  // With no mistakes, the text was read to its end and no row was refused.
  claim if result.is_empty() { pass_on never failed and last csv.Reader.next returned false }

  wanted = csv.column_names<T>()
  var mistakes = List<(Int, Text)>()
  {
    var reader = csv.reader(text, separator_of(text, wanted))
    header = read_header(edit reader)
    missing = wanted.filter(name => not header.names.has(name) and not optional.has(name))
    if not missing.is_empty() {
      return missing.map(name => (header.line, "there's no column called {name}"))
    }

    if wanted.any(name => header.names.count(other => other == name) > 1) {
      fail csv.ParseError { line: header.line, kind: :duplicate_column }
    }

    columns = wanted.map(name => header.names.find(name))
    while reader.next() {
      invariant if mistakes.is_empty() { pass_on never failed }

      if is_blank(reader.row) { continue }
      if reader.row.size != header.names.size {
        fail csv.ParseError { line: reader.line, kind: :wrong_cell_count }
      }

      pass_on(record_of<T>(reader.row, columns), reader.line, handle) catch e {
        mistakes.push((reader.line, e.message))
      }
    }
  } catch csv.ParseError(e) {
    mistakes.push((e.line, "{e.kind.message()}"))
  }

  mistakes
}

// A claim can't name a closure's calls, so they go through here.
fn pass_on<T>(record: T, line: Int, handle: fn(T, Int) fails BadRow) { handle(record, line) }

fn is_blank(row: [Text]) -> Bool { row.all(cell => cell.is_blank()) }

data Header { line: Size = 1, names: List<Text> = [] }

// Reads the first row that isn't blank.
fn read_header(edit reader: csv.Reader) -> Header {
  while reader.next() {
    if is_blank(reader.row) { continue }
    names = reader.row.map(heading => spelling.key(heading))
    return Header { line: reader.line, names }
  }

  Header {}
}

// The one that finds the most wanted columns. Only the header is asked, since the cells below it
// hold lists with semicolons.
fn separator_of(text: Str, wanted: [Text]) -> csv.Separator {
  separators: [csv.Separator] = [',', ';', '\t', '|']
  separators.max_by(separator => {
    var reader = csv.reader(text, separator)
    header = read_header(edit reader) catch _ { Header {} }
    wanted.count(name => header.names.has(name))
  }) else panic("there are four separators")
}

// `columns` says where each of T's fields is in the row, if anywhere. csv only decodes what it has
// read, so those cells are written out for it in the order of the fields.
fn record_of<T: csv.Csv + Owned>(row: [Text], columns: [Int?]) -> T {
  var writer = csv.Writer.for_programs(',')
  for column in columns {
    writer.write_cell(if column is some(at) { row[at] } else { "" })
  }

  line = writer.take_text()
  var reader = csv.reader(line, ',')
  {
    _ = reader.next()
    reader.decode<T>(csv.RecordOptions { trim_cells: true })
  } catch _ {
    panic("a row's fields are all text, which any cell can be read as")
  }
}

// Splits a cell such as "Elton John; Kiki Dee".
pub fn items(cell: Str) -> List<Str> {
  cell.split(';').map(item => item.trim()).filter(item => not item.is_empty())
}
