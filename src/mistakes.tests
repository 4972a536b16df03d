// Spoils some rows of a good plan's files, and expects the run to stop and name just those.
import server/scenarios { run_command, write_file }
import ./main
import ./plans { File, Plan }

// A cell that can't be understood, for each column that can have one.
table BadCell      | file: Str        | column: Int | text: Str {
  no_station_name  | "g/stations.csv" | 0           | ""
  time_zone        | "g/stations.csv" | 1           | "Mars"
  artist_minutes   | "g/stations.csv" | 2           | "1h"
  song_minutes     | "g/stations.csv" | 3           | "-5"
  same_hour_days   | "g/stations.csv" | 4           | "8"
  commute          | "g/stations.csv" | 5           | "7-9"
  commute_days     | "g/stations.csv" | 6           | "weekdays"
  commute_mornings | "g/stations.csv" | 7           | "1"
  sister           | "g/stations.csv" | 8           | "four"
  overrun          | "g/stations.csv" | 9           | "skip"
  silence_seconds  | "g/stations.csv" | 10          | "-1"
  break_station    | "g/breaks.csv"   | 0           | "four"
  break_days       | "g/breaks.csv"   | 1           | "mon tue"
  break_time       | "g/breaks.csv"   | 2           | "24:00"
  break_length     | "g/breaks.csv"   | 3           | ""
  no_code          | "g/library.csv"  | 0           | ""
  no_title         | "g/library.csv"  | 1           | ""
  no_artists       | "g/library.csv"  | 2           | "feat."
  track_length     | "g/library.csv"  | 4           | "0"
  track_overlap    | "g/library.csv"  | 5           | "900"
  version_of       | "g/library.csv"  | 6           | "snow"
  kind             | "g/library.csv"  | 7           | "promo"
  no_act           | "g/members.csv"  | 0           | ""
  no_members       | "g/members.csv"  | 1           | ";"
  log_station      | ".csv"           | 0           | "four"
  start            | ".csv"           | 1           | "2027-02-29 06:00"
  track            | ".csv"           | 2           | "snow"
  log_overlap      | ".csv"           | 3           | "2.5"
}

// These spoil the file's form, so only the first row that has one is named.
type BadForm = extra_cell | missing_cell | stray_quote | latin_1

type Fault = cell(BadCell) | form(BadForm)

// What comes before each line. None of it is a row, but it all counts towards line numbers.
type Padding = nothing | empty_line | spaces | empty_cells | one_comma
type Positions = List<Size> where 1 <= it.size <= 3
type Paddings = List<Padding> where it.size >= 1

fn Fault.fits(self, file: File) -> Bool {
  file.lines.size > 1 and match self {
    :cell(bad) if bad.file == ".csv" => not file.name.starts_with("g/")
    :cell(bad) => file.name == bad.file
    :form(_) => true
  }
}

fn Fault.spoil(self, line: Str) -> List<u8> {
  var cells = line.split(',').list()
  match self {
    :cell(bad) => {
      cells[bad.column] = bad.text

      // These two cells are only read in a song's row.
      if bad is :no_artists | :version_of { cells[BadCell.kind.column] = "song" }
    }
    :form(:extra_cell) => cells.push("x")
    :form(:missing_cell) => cells.truncate(cells.size - 1)
    :form(:stray_quote) => cells[0] = `12" mix`
    :form(:latin_1) => return concat([line, [0xe9]])
  }

  cells.join(",").into_bytes()
}

fn Padding.line(self, header: Str) -> Text? {
  match self {
    :nothing => none
    :empty_line => ""
    :spaces => " \t"
    :empty_cells => ",".repeat(header.count(","))
    :one_comma => ","
  }
}

// Writes the file with a fault in these of its lines, and returns where each ended up.
fn write_spoiled(
  file: File,
  fault: Fault,
  spoiled: [Int],
  paddings: [Padding],
  ending: Str,
) -> List<Text> {
  var lines = List<List<u8>>(), places = List<Text>()
  for index, line in file.lines {
    if paddings[index % paddings.size].line(file.lines[0]) is some(blank) {
      lines.push(copy blank.bytes)
    }

    lines.push(if spoiled.has(index) { fault.spoil(line) } else { copy line.bytes })
    if spoiled.has(index) { places.push("{file.name}:{lines.size}") }
  }

  write_file(file.name, lines.flat_map(line => concat([line, ending])))
  places
}

test "a bad row stops the run, and is named" (
  plan: Plan,
  fault: Fault,
  which_file: Size,
  positions: Positions,
  paddings: Paddings,
  is_windows: Bool,
) with scenarios {
  files = plan.files().filter(file => fault.fits(file))
  if files.is_empty() { return }
  file = files[which_file % files.size]
  spoiled = positions.map(position => 1 + position % (file.lines.size - 1))

  scenarios.run(main.main, autostart: false, () => {
    arguments = plan.write_files()
    places = write_spoiled(file, fault, spoiled, paddings, if is_windows { "\r\n" } else { "\n" })
    for command in ["check", "times"] {
      run = run_command("{command} {arguments}")
      expect (run.exit_code, run.stdout) == (2, "")
      named = run.stderr.lines().map(line => "{line.trim_prefix("rotation: ").cut_text(": ").0}")
      expect named == if fault is :form(_) { places[..1] } else { places[..] }
    }
  })
}
