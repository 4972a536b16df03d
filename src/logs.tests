import server/scenarios { CommandResult, run_command, write_file }
import ./commands { Folder, expect_times, hourly_news, with_group }
import ./samples { group_of, library_of, log_sheet, mistakes_of }

fn playlists_of(rows: [Str]) -> List<Playlist> {
  read(log_sheet(rows), group_of(["A,UTC", "B,Europe/London"]), library_of(["t,T,Ann,,3:00,4,"]))
}

test "each start begins a playlist, and a row may set its own overlap" {
  playlists = playlists_of(["A,1970-01-01 0:01,t,", ",,T,0", "a,,t,9", "A,1970-01-02 00:00:05,t,"])
  expect playlists.map(playlist => playlist.start) == [60, 86_405]
  expect playlists[0].entries.map(entry => (entry.source.line, entry.cue.overlap))
    == [(2, 4), (3, 0), (4, 9)]
}

test "a start in the repeated hour is the first one, unless it has an offset" {
  playlists = playlists_of(["B,2027-10-31 01:00,t,", "B,2027-10-31 01:00 +00:00,t,"])
  expect playlists[1].start - playlists[0].start == 3600
}

test "a show's hours, or another clock's offset, don't move a start" {
  start = each("2027-01-11 06:00-10:00", "2027-07-12 06:00 +00:00", "2027-03-28 01:30 +00:00")
  expect mistakes_of(() => playlists_of(["B,{start},t,"])) == [
    "log:2: start: \"{start}\" ends in an offset from UTC that isn't the station's at that time",
  ]
}

test "each mistake in a log is named once" {
  rows = [
    ",,t,",
    ",,t,",
    "A,2027-01-11,t,",
    ",,x,",
    "A,2027-01-11 06:00,t,180",
    ",,,4",
    "C,,t,",
    "B,,t,",
    "B,,t,",
    "B,2027-03-28 01:30,t,",
    "A,9999-12-31 23:59,t,",
  ]
  expect mistakes_of(() => playlists_of(rows)) == [
    "log:2: the first row of a playlist needs a station and a start",
    `log:4: start: "2027-01-11" isn't a date and a time, such as 2027-01-11 06:00`,
    `log:5: track: "x" isn't in the library`,
    `log:6: overlap: "180" isn't a whole number of seconds from 0 to 179`,
    "log:7: track: can't be blank",
    `log:8: station: "C" isn't one of the stations`,
    "log:9: the first row of a playlist needs a station and a start",
    `log:11: start: "2027-03-28 01:30" is skipped when the clocks go forward`,
    `log:12: start: "9999-12-31 23:59" isn't in the years 1 to 9998`,
  ]
}

test "an unknown station is named under a bad start too" {
  expect mistakes_of(() => playlists_of(["C,2027-01-11 06:00,t,", "D,,t,"])) == [
    `log:2: station: "C" isn't one of the stations`,
    `log:3: station: "D" isn't one of the stations`,
  ]
}

test "an empty log can't pass for a clean one" {
  expect mistakes_of(() => playlists_of([])) == ["log:1: the log has no tracks"]
}

test "a spreadsheet's log keeps its lines and overlaps through a repeated hour" with scenarios {
  lines: [Str] = [
    "Track;Station;Start;Overlap;Remarks",
    "sea;Coast;2027-10-31 01:50;20;early, please",
    "SEA;;;;",
    ";;;;",
    "neon;;;;",
    "rain;;;;",
    "kite;coast;2027-10-31 01:30 +00:00;;",
    "neon;Coast;2027-10-31 02:10;;",
  ]
  stdout = """
    Coast  Sun 2027-10-31 01:50:00 BST  week.csv:2  Ann Reed - Open Sea
    Coast  Sun 2027-10-31 01:53:40 BST  week.csv:3  Ann Reed - Open Sea
    Coast  Sun 2027-10-31 01:57:35 BST  week.csv:5  Kit Vale - Neon [faded for the news after 2:25]
    Coast  Sun 2027-10-31 01:03:00 GMT  week.csv:6  Otto Fenn - Late Rain
    Coast  Sun 2027-10-31 01:30:00 GMT  week.csv:7  Ann Reed - Paper Kite
    Coast  Sun 2027-10-31 02:10:00      week.csv:8  Kit Vale - Neon

    """
  with_group(Folder { breaks: hourly_news }, [], () => {
    write_file("week.csv", "{lines.join("\r\n")}\r\n")
    expect_times(stdout)
  })
}

test "a bad track is named under a start that the clocks skip" with scenarios {
  log: [Str] = ["Coast,2027-03-28 01:30,sea", ",,neon", ",,snow"]
  stderr = """
    rotation: week.csv:2: start: "2027-03-28 01:30" is skipped when the clocks go forward
    rotation: week.csv:4: track: "snow" isn't in the library

    """
  with_group(Folder {}, log, () => {
    expect run_command("check g week.csv") == CommandResult { exit_code: 2, stderr }
  })
}
