// What a report shows of a schedule: all of it, or with --from, all that isn't past. The audit
// never sees this, since Sunday's last play can still make Monday's first too soon.
part view_spec

import time
import ./audit { Finding }
import ./breaks
import ./schedule { Item, Play, Schedule }
import ./stations { StationId }
import ./timing { Span }

pub type View {
  pub readonly schedule: Schedule,
  pub readonly from: time.Date?,

  // The playlists that air a row that isn't past, by their stations and starts.
  unfinished: Set<(StationId, Int)>,
}
  claim if @from is not none {
    every playlist: (StationId, Int) {
      @unfinished.has(playlist) == is_unfinished(playlist, @schedule, @from)
    }
  }

pub fn View.new(take schedule: Schedule, from: time.Date?) -> View {
  claim identical(result.schedule, old schedule) and result.from == from

  var unfinished = Set<(StationId, Int)>()
  if from is none { return View { schedule, from, unfinished } }
  for timeline in schedule.timelines {
    for item in timeline.items {
      if item.on_air is some(span) and not is_earlier(span.start, item.station, schedule, from) {
        unfinished.add((item.station, item.planned))
      }
    }
  }

  View { schedule, from, unfinished }
}

// Whether the station's clock shows a date before `from` at this instant.
fn is_earlier(instant: Int, station: StationId, schedule: Schedule, from: time.Date?) -> Bool {
  from is some(date) and schedule.group.stations[station].clock.day(instant) < date.day_number()
}

pub fn View.is_before_date(self, instant: Int, station: StationId) -> Bool {
  is_earlier(instant, station, @schedule, @from)
}

pub fn View.is_past(self, item: Item) -> Bool {
  claim result == @is_past_row(item)
  claim if @from is none { not result }

  match item.on_air {
    some(span) => is_earlier(span.start, item.station, @schedule, @from)
    none => is_earlier(item.planned, item.station, @schedule, @from)
      and not @unfinished.has((item.station, item.planned))
  }
}

// Station by station, in running order.
pub fn View.rows(self) -> List<Item> {
  claim result == @schedule.timelines.flat_map(
    timeline => timeline.items.filter(item => not @is_past_row(item))
  )

  // Whatever counts as past, a playlist that's still to air never hides that it drops a row.
  claim every timeline in @schedule.timelines {
    every item in timeline.items {
      if item.on_air is none and is_unfinished((item.station, item.planned), @schedule, @from) {
        result.has(item)
      }
    }
  }

  var rows = List<Item>()
  for done, timeline in @schedule.timelines {
    invariant rows == @schedule.timelines[..done].flat_map(
      earlier => earlier.items.filter(item => not @is_past_row(item))
    )

    spec before = rows
    for at, item in timeline.items {
      invariant rows == before + timeline.items[..at].filter(other => not @is_past_row(other))

      if not @is_past(item) { rows.push(item) }
    }
  }

  rows
}

pub fn View.play_count(self) -> Int {
  claim result
    == @schedule.timelines.sum(timeline => timeline.plays.count(play => not @is_past_play(play)))

  @schedule.timelines.sum(timeline => timeline.plays.count(play => not @is_past(play.item)))
}

pub fn View.dropped_count(self) -> Int {
  claim result == @schedule.timelines.sum(
    timeline => timeline.items.count(item => item.on_air is none and not @is_past_row(item))
  )

  @schedule.timelines.sum(
    timeline => timeline.items.count(item => item.on_air is none and not @is_past(item))
  )
}

// Keeps the findings that a scheduler can still mend, each with all of its rows.
pub fn View.findings(self, take found: List<Finding>) -> List<Finding> {
  claim if @from is none { result == old found }
  claim every finding in result { (old found).has(finding) }
  claim if @from is not none {
    every finding in old found { result.has(finding) == not @is_past_finding(finding) }
  }

  claim if audit.has_no_duplicates(old found) { audit.has_no_duplicates(result) }

  date = @from else return found
  var kept = List<Finding>()
  for at, finding in take found {
    invariant every other in kept { (old found)[..at].has(other) and not @is_past_finding(other) }
    invariant every other in (old found)[..at] { kept.has(other) or @is_past_finding(other) }
    invariant if audit.has_no_duplicates(old found) { audit.has_no_duplicates(kept) }

    if not @is_over(finding, date) { kept.push(finding) }
  }

  kept
}

fn View.is_over(self, finding: Finding, date: time.Date) -> Bool {
  proved require @from == date
  claim result == @is_past_finding(finding)

  if finding.rows().all(row => @is_past(row)) { return true }

  // Dead air lies between its rows, so it may be over though the second one isn't past.
  finding is :dead_air(silence) and @is_past(silence.before) and @opens_the_day(silence.after, date)
}

// Whether the row starts at the date's midnight, or as soon after that as the news allows.
fn View.opens_the_day(self, item: Item, date: time.Date) -> Bool {
  end = item.on_air?.start else return false
  station = @schedule.group.stations[item.station]
  start = station.clock.midnight(date.day_number())
  end <= start or breaks.seconds_without(Span { start, end }, station.breaks, station.clock) == 0
}
