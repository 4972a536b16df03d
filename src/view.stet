// What a report shows of a schedule: all of it, or with --from, all that isn't past. The audit
// never sees this, since Sunday's last play can still make Monday's first too soon.
import time
import ./audit { Finding }
import ./breaks
import ./schedule { Item, LateStart, Schedule }
import ./stations { StationId }
import ./timing { Span }

pub type View {
  pub readonly schedule: Schedule,
  pub readonly from: time.Date?,

  // The playlists that air a row that isn't past, by their stations and starts.
  unfinished: Set<(StationId, Int)>,
}

pub fn View.new(take schedule: Schedule, from: time.Date?) -> View {
  var unfinished = Set<(StationId, Int)>()
  if from is none { return View { schedule, from, unfinished } }
  for timeline in schedule.timelines {
    for item in timeline.items {
      if item.on_air is some(span) and not is_earlier(span.start, item.station, schedule, from) {
        unfinished.add((item.station, item.planned))
      }
    }
  }

  View { schedule, from, unfinished }
}

// Whether the station's clock shows a date before `from` at this instant.
fn is_earlier(instant: Int, station: StationId, schedule: Schedule, from: time.Date?) -> Bool {
  from is some(date) and schedule.group.stations[station].clock.day(instant) < date.day_number()
}

fn View.is_past(self, item: Item) -> Bool {
  match item.on_air {
    some(span) => is_earlier(span.start, item.station, @schedule, @from)
    none => is_earlier(item.planned, item.station, @schedule, @from)
      and not @unfinished.has((item.station, item.planned))
  }
}

// Station by station, in running order.
pub fn View.rows(self) -> List<Item> {
  @schedule.timelines.flat_map(timeline => timeline.items.filter(item => not @is_past(item)))
}

pub fn View.play_count(self) -> Int {
  @schedule.timelines.sum(timeline => timeline.plays.count(play => not @is_past(play.item())))
}

pub fn View.dropped_count(self) -> Int {
  @schedule.timelines.sum(
    timeline => timeline.items.count(item => item.on_air is none and not @is_past(item))
  )
}

pub fn View.is_all_past(self, station: StationId) -> Bool {
  @schedule.timeline(station).items.all(item => @is_past(item))
}

pub fn View.late_starts(self, station: StationId) -> List<LateStart> {
  @schedule.timeline(station).late_starts
    .filter(late => not is_earlier(late.actual, station, @schedule, @from))
}

// Keeps the findings that a scheduler can still mend, each with all of its rows.
pub fn View.findings(self, take found: List<Finding>) -> List<Finding> {
  if @from is some(date) { found.retain(finding => not @is_over(finding, date)) }
  found
}

fn View.is_over(self, finding: Finding, date: time.Date) -> Bool {
  rows = finding.rows(@schedule)
  if rows.all(row => @is_past(row)) { return true }

  // Dead air lies between its rows, so it may be over though the second one isn't past.
  finding is :dead_air(_, _) and @is_past(rows[0]) and @opens_the_day(rows[1], date)
}

// Whether the row starts at the date's midnight, or as soon after that as the news allows.
fn View.opens_the_day(self, item: Item, date: time.Date) -> Bool {
  end = item.on_air?.start else return false
  station = @schedule.group.stations[item.station]
  start = station.clock.midnight(date.day_number())
  end <= start or breaks.seconds_without(Span { start, end }, station.breaks, station.clock) == 0
}
