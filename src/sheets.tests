data Pet is csv.Csv { name: Text, kind: Text = "" }

// Returns the rows that were read, or else the mistakes.
fn read_pets(text: Str) -> List<Text> {
  var pets = List<Text>()
  Sheet { name: "pets.csv", text }.each_row<Pet>(["kind"], (pet, line) => {
    refuse_blank("name", pet.name)
    pets.push("{line} {pet.name}/{pet.kind}")
  }) catch e {
    return e.messages()
  }

  pets
}

test "a sheet is read as a spreadsheet saves it" {
  expect read_pets("\u{feff}Kind, NAME ,age\r\ncat, Tom ,3\r\n,,\r\n\r\n,\"Rex, Jr\",1\r\n")
    == ["2 Tom/cat", "5 Rex, Jr/"]
  expect read_pets("name;kind\nRex, Jr;dog") == ["2 Rex, Jr/dog"]
  expect read_pets("name\na;b;c\nd;e;f") == ["2 a;b;c/", "3 d;e;f/"]
}

test "a no-break space in a heading doesn't lose its column" {
  expect read_pets("name,kind\u{a0}\nRex,dog") == ["2 Rex/dog"]
}

test "other columns are ignored, whatever their headings" {
  others = each("note;note", " ; ", "a, b, c, d, e, f;g", "\"vet's\nname\";age")
  expect read_pets("{others};name;kind\n;;Rex;dog") == ["{2 + others.count("\n")} Rex/dog"]
}

test "a blank row may be quoted, and a line inside a cell isn't a row" {
  expect read_pets("\"\",\"\"\nname,kind\n\"\"\nRex,dog") == ["4 Rex/dog"]
  expect read_pets("name;kind\n\"Rex\n;\nTom\";dog") == ["2 Rex\n;\nTom/dog"]
}

test "every bad row is named" {
  expect read_pets("name,kind\n,cat\nRex,dog\n,fish")
    == ["pets.csv:2: name: can't be blank", "pets.csv:4: name: can't be blank"]
}

test "a missing column is a mistake, even with no rows" {
  expect read_pets(each("", "nmae,kind")) == ["pets.csv:1: there's no column called name"]
}

test "a missing column is named on the header's line" {
  expect read_pets("\n \nnmae,kind\nRex,dog") == ["pets.csv:3: there's no column called name"]
}

test "a blank row is ignored whatever its number of cells, but a lone semicolon isn't blank" {
  expect read_pets(";\nname;kind\n \n;;;\nRex;dog") == ["5 Rex/dog"]
  expect read_pets("name,kind\n;")
    == ["pets.csv:2: a row has a different number of cells than the header"]
}

test "the first line that isn't UTF-8 is named" {
  expect Sheet.decode("pets.csv", concat(["name\nZoë\nZo", [0xeb], "\n", [0xff]])) fails BadSheet {
    mistakes: [(3, "this line isn't UTF-8")],
    ..,
  }
}

test "a stray comma is a mistake" {
  expect read_pets("name,kind\nRex, Jr,dog")
    == ["pets.csv:2: a row has a different number of cells than the header"]
}

expect items(" a b ;; c;") == ["a b", "c"]
