// What it means for a row or a finding to be past. Only claims use these, and the code that leaves
// them out must never share them.
part of view

pub spec fn is_on_earlier_date(
  second: Int,
  id: StationId,
  schedule: Schedule,
  from: time.Date?,
) -> Bool {
  from is some(date)
    and schedule.group.stations.get(Int(id)) is some(station)
    and station.clock.day(second) < date.day_number()
}

spec fn is_yet_to_air(item: Item, schedule: Schedule, from: time.Date?) -> Bool {
  item.on_air is some(span) and not is_on_earlier_date(span.start, item.station, schedule, from)
}

// Whether the playlist with this station and start airs a row that isn't past.
spec fn is_unfinished(playlist: (StationId, Int), schedule: Schedule, from: time.Date?) -> Bool {
  any timeline in schedule.timelines {
    any item in timeline.items {
      (item.station, item.planned) == playlist and is_yet_to_air(item, schedule, from)
    }
  }
}

spec fn View.is_past_row(self, item: Item) -> Bool {
  if item.on_air is not none { return not is_yet_to_air(item, @schedule, @from) }
  is_on_earlier_date(item.planned, item.station, @schedule, @from)
    and not is_unfinished((item.station, item.planned), @schedule, @from)
}

spec fn View.is_past_play(self, play: Play) -> Bool {
  is_on_earlier_date(play.on_air.start, play.item.station, @schedule, @from)
}

// Whether every second from the date's midnight until this row starts is in a break.
spec fn View.is_first_after_midnight(self, item: Item) -> Bool {
  @from is some(date)
    and @schedule.group.stations.get(Int(item.station)) is some(station)
    and item.on_air is some(span)
    and breaks.count_without(
      station.clock.midnight(date.day_number()),
      span.start,
      station.breaks,
      station.clock,
    ) == 0
}

spec fn View.is_past_finding(self, finding: Finding) -> Bool {
  match finding {
    :artist_repeat(earlier, later, _) | :song_repeat(earlier, later) =>
      @is_past_play(earlier) and @is_past_play(later)
    :same_hour(_, hearings) | :commute(hearings) => every hearing in hearings {
      @is_past_play(hearing.play)
    }
    :advert_lost(advert) => @is_past_row(advert)
    :dead_air(silence) => @is_past_row(silence.before)
      and (@is_past_row(silence.after) or @is_first_after_midnight(silence.after))
    :simultaneous(clash) => @is_past_play(clash.first) and @is_past_play(clash.second)
  }
}
