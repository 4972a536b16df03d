// Helps a test to run the real main on a simulated machine.
import server/scenarios { CommandResult, run_command, write_file }
import ./main
import ./samples

const usual_tracks: [Str] = [
  "sea,Open Sea,Ann Reed,,4:00,5,,",
  "neon,Neon,Kit Vale,,3:00,,,song",
  "rain,Late Rain,Otto Fenn,,3:00,,,",
  "kite,Paper Kite,Ann Reed,,3:20,,,",
  "tyres,Acme Tyres,,,0:30,,,advert",
  "sofa,Sofa Sale,,,0:30,,,advert",
  "id,Station ID,,,0:10,,,jingle",
]

pub const hourly_news: [Str] = ["Coast,,*:00,3:00"]
pub const monday = "2027-01-11"

// The rows of a group's four files.
pub data Folder {
  stations: [Str] = ["Coast,Europe/London,60,180"],
  breaks: [Str] = [],
  tracks: [Str] = usual_tracks,
  members: [Str] = [],
}

// A group with a band, a guest, two versions of a song, and a second station that has no rules.
pub const two_stations = Folder {
  stations: ["Coast,UTC,60,180", "Gold,UTC"],
  breaks: hourly_news,
  tracks: [
    "sea,Open Sea,The Tides,,4:00,5,",
    "live,Open Sea (Live),The Tides,,5:00,,sea",
    "neon,Neon,Kit Vale,Ann Reed,3:00,2,",
  ],
  members: ["The Tides,Ann Reed; Bo Lund"],
}

// Runs a test's commands on a machine that has this folder as g/, and these rows in week.csv.
pub fn with_group(folder: Folder, log: [Str], scene: fn()) {
  scenarios.run(main.main, autostart: false, () => {
    write_file("g/stations.csv", samples.stations_sheet(folder.stations).text)
    write_file("g/breaks.csv", samples.breaks_sheet(folder.breaks).text)
    write_file("g/library.csv", samples.tracks_sheet(folder.tracks).text)
    write_file("g/members.csv", samples.members_sheet(folder.members).text)
    write_log("week.csv", log)
    scene()
  })
}

pub fn write_log(name: Str, rows: [Str]) { write_file(name, samples.log_sheet(rows).text) }

pub fn expect_times(stdout: Str, from: Str? = none, logs: Str = "week.csv") {
  expect run_command("times {arguments(from, logs)}") == CommandResult { stdout }
}

pub fn expect_check(exit_code: u8, stdout: Str, from: Str? = none, logs: Str = "week.csv") {
  expect run_command("check {arguments(from, logs)}") == CommandResult { exit_code, stdout }
}

fn arguments(from: Str?, logs: Str) -> Text {
  if from is some(date) { "--from {date} g {logs}" } else { "g {logs}" }
}
