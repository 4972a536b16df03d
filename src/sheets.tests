data Pet is csv.Csv { name: Text, kind: Text = "" }

// Returns the rows that were read, or else the mistakes.
fn read_pets(text: Str) -> List<Text> {
  var pets = List<Text>()
  Sheet { name: "pets.csv", text }.each_row<Pet>(["kind"], (pet, line) => {
    refuse_blank("name", pet.name)
    pets.push("{line} {pet.name}/{pet.kind}")
  }) catch e {
    return e.messages()
  }

  pets
}

test "a sheet is read as a spreadsheet saves it" {
  expect read_pets("\u{feff}Kind, NAME ,age\r\ncat, Tom ,3\r\n,,\r\n\r\n,\"Rex, Jr\",1\r\n")
    == ["2 Tom/cat", "5 Rex, Jr/"]
  expect read_pets("name;kind\nRex, Jr;dog") == ["2 Rex, Jr/dog"]
  expect read_pets("name\na;b;c\nd;e;f") == ["2 a;b;c/", "3 d;e;f/"]
}

test "a no-break space in a heading doesn't lose its column" {
  expect read_pets("name,kind\u{a0}\nRex,dog") == ["2 Rex/dog"]
}

test "other columns are ignored, whatever their headings" {
  others = each("note;note", " ; ", "a, b, c, d, e, f;g", "\"vet's\nname\";age")
  expect read_pets("{others};name;kind\n;;Rex;dog") == ["{2 + others.count("\n")} Rex/dog"]
}

test "a blank row may be quoted, and a line inside a cell isn't a row" {
  expect read_pets("\"\",\"\"\nname,kind\n\"\"\nRex,dog") == ["4 Rex/dog"]
  expect read_pets("name;kind\n\"Rex\n;\nTom\";dog") == ["2 Rex\n;\nTom/dog"]
}

// What a cell or another column's heading may hold. Each could be taken for part of the layout.
table Content | held: Str {
  empty       | ""
  word        | "note"
  commas      | "a, b, c, d, e, f"
  semicolons  | "a; b; c; d; e; f"
  bars        | "a|b|c|d|e|f"
  quote       | `12" mix`
  lines       | "a\n,\n;\n\nb"
}

table Mark  | separator: csv.Separator {
  comma     | ','
  semicolon | ';'
  tab       | '\t'
  bar       | '|'
}

table Margin | padding: Str {
  bare       | ""
  space      | " "
  no_break   | "\u{a0}"
  invisible  | "\u{200e}"
}

type Contents = List<Content> where it.size <= 3
type CellCount = Int where 1 <= it <= 9

data Layout {
  mark: Mark,
  quotes_all: Bool,
  margin: Margin,  // Around each heading.
  columns_before: Contents,
  columns_after: Contents,
  blank_row: CellCount?,  // Above each row.
}

fn Layout.line(self, cells: [Text]) -> Text {
  separator = "{Char(@mark.separator)}"
  written = cells.map(cell => {
    is_quoted = @quotes_all or cell.contains(separator) or cell.has('"') or cell.has('\n')
    if is_quoted { "\"{cell.replace(`"`, `""`)}\"" } else { cell }
  })

  "{written.join(separator)}\r\n"
}

// Adds a row with these cells among the other columns, and returns its line number.
fn Layout.add_row(self, edit text: Text, cells: List<Text>) -> Int {
  if @blank_row is some(count) { text.add(@line(List.filled(count, ""))) }
  line = text.count("\n") + 1
  text.add(@line(texts(@columns_before) + cells + texts(@columns_after)))
  line
}

fn texts(contents: [Content]) -> List<Text> { contents.map(content => "{content.held}") }

test "the rows that are written are read, in any layout" (layout: Layout, kinds: Contents) {
  var text = "", expected = List<Text>()
  padding = layout.margin.padding
  _ = layout.add_row(edit text, ["Kind{padding}", "{padding}NAME"])
  for kind in texts(kinds) {
    line = layout.add_row(edit text, [kind, "Rex"])
    expected.push("{line} Rex/{kind}")
  }

  expect read_pets(text) == expected
}

test "a column that's used can't be there twice" {
  expect read_pets("name,kind,{each("name", "Kind ")}\nRex,dog,cat")
    == ["pets.csv:1: two columns have the same name"]
}

test "every bad row is named" {
  expect read_pets("name,kind\n,cat\nRex,dog\n,fish")
    == ["pets.csv:2: name: can't be blank", "pets.csv:4: name: can't be blank"]
}

test "a missing column is a mistake, even with no rows" {
  expect read_pets(each("", "nmae,kind")) == ["pets.csv:1: there's no column called name"]
}

test "a missing column is named on the header's line" {
  expect read_pets("\n \nnmae,kind\nRex,dog") == ["pets.csv:3: there's no column called name"]
}

test "a blank row is ignored whatever its number of cells, but a lone semicolon isn't blank" {
  expect read_pets(";\nname;kind\n \n;;;\nRex;dog") == ["5 Rex/dog"]
  expect read_pets("name,kind\n;")
    == ["pets.csv:2: a row has a different number of cells than the header"]
}

test "the first line that isn't UTF-8 is named" {
  expect Sheet.decode("pets.csv", concat(["name\nZoë\nZo", [0xeb], "\n", [0xff]])) fails BadSheet {
    mistakes: [(3, "this line isn't UTF-8")],
    ..,
  }
}

test "a stray comma is a mistake" {
  expect read_pets("name,kind\nRex, Jr,dog")
    == ["pets.csv:2: a row has a different number of cells than the header"]
}

expect items(" a b ;; c;") == ["a b", "c"]
