# Notes

## Rules that must always hold
1. Every row of a log either airs once or is shown as dropped. Rows air in the order listed, and
   right to the second: when the track before hands over, or as soon after that as the news allows.
   A row is dropped only when its station says so and the next playlist is due.
2. No track is timed over the news, or starts under the end of one that runs up to the news.
3. An artist or a song that returns too soon is always reported, across midnight too, and one that
   keeps the station's spacing never is.
4. A guest, a duet partner or a band member counts as an appearance, whatever the order of the rows,
   the name's case or its style of quotes. That includes a guest in a title's brackets, a known name
   in a joint name, and an artist who follows bracketed guests, by any joiner. Nobody else counts.
5. Every version of a song counts as that song, on sister stations too.
6. A song is reported as stuck in an hour, or in the commute, exactly when it's there on as many
   days in a week as the station's rule says.
7. Stations that share an audience are reported whenever they have one song on air in the same
   second, and no others are.
8. The artist, song, same-hour, commute and sister rules judge exactly the songs that air, however
   soon they're faded. A dropped row, an advert, a jingle or talk never counts as a play or hides
   one.
9. Every advert airs whole or is reported.
10. Dead air is reported exactly when it's over the station's limit.
11. A row that can't be understood is never skipped, even if it would be past: the run stops, and
    names its file and line. A `start` is taken exactly as written, or refused.
12. `--from` hides exactly the past rows and the past findings, and leaves them out of the counts.
    Past rows are still timed and judged by all of the rules above.
13. With `--from`, a station gets a note about its missing log or playlist exactly when none of its
    playlists has a `start` on or after the date. One that has stops the note, even if its rows are
    past because the clock went back across midnight.

## Other rules

### Names
- A member's solo track isn't an appearance by the band, so two members' solo tracks don't clash.
  Two bands that share a member do. Two acts that list each other are one artist under two names.
- Codes and names match in any case. Artists' names also ignore extra or no-break spaces, invisible
  marks, and the style of hyphens. In them, ``' ‘ ’ ‚ ʼ ´ ` " “ ” „ « » ‹ ›`` are one mark, and
  i, ı, I and İ are one letter. Spaces inside quotes and a leading "The" count.
- A name is split at `;`, `feat.`, `ft.` and `featuring`, and after guests in round or square
  brackets. A comma, `&`, `+`, `/` or "and" before the guest word is dropped.
- A `/`, `&` or `+` that touches the guest word or the outside of its bracket is dropped, but
  `ft.&ME` and `ft.+44` keep their signs.
- One joiner is dropped after bracketed guests, even if a remark's brackets come between. So are a
  comma and then `&`, `+`, `/` or "and". A word such as `x` or `with` stays in the name after a
  comma, as in `A (feat. B), X Ambassadors`. It also stays if nothing follows it, or if a sign does,
  as in `A (feat. B) X & C`.
- Beside bracketed guests, a remark isn't a name. That's text before the guest word in their
  bracket, in the brackets that follow it, or after a dash: `A (Live feat. B) [Edit] - 2011`. Other
  text is one, so `A (feat. B) Live` is three acts.
- In a title, a guest word can't be the end of a longer word or a number, as in `(12ft. Wall)`. Its
  bracket is the innermost one, and the other kind closes that only if its own never comes.
- A row in members.csv stops the search of that very name only. `Kit & Earth, Wind & Fire` is still
  searched for `Fire`, unless it has a row too.

### Timing
- Two playlists with the same station and start are refused, whichever files they're in, and so is a
  log with no tracks.
- A playlist still counts as its station's next one if all of its own rows are dropped.
- Breaks may touch or overlap. If they leave no time for music, the station's log is refused.
- Spacing is in real time when the clocks change. A break airs each time the clock shows its time,
  so twice in a repeated hour and never in a skipped one.
- A `start` in a skipped hour is refused. One in a repeated hour means the first, unless it has an
  offset, as in `2027-10-31 01:00 +00:00`. An offset has to be the station's own at that time. A
  commute starts and ends when the clock first reaches those times.

### The report
- Two plays make one artist finding, however many artists they share, and may make a song finding as
  well.
- A song has one finding for each hour that it's stuck in, and one for the commute, even over
  several weeks.
- An advert that overlaps another track still airs whole.
- Findings come by station, and then simultaneous plays come in time order. A station's last ones
  are its lost adverts, in the order of `times`, and then its dead air, in time order.
- A past row can be in a finding with a sister station's row that isn't, even if its own station has
  the note that it has no log from that date.
- An artist prints as first spelled in members.csv, or else in a credit, or else in a title.
- `A feat. B` in an `artists` cell prints as `A + B`. Only the `guests` column prints after "feat.".
- A track of any kind counts for the notes, but only a song is an act's track.
- The notes on long tracks and then on long breaks come last, each in the order of its file's rows.
  A track gets one even if it's faded or dropped, and a break's row gets one even if the break falls
  outside the logs' hours.

### Input
- A commute can't cross midnight, and is on at least two days. A count of days is from 2 to 7.
- A track or a break lasts from a second to a day, and an overlap is shorter than its track.
- Logs lie in the years 1 to 9998, and `--from` takes any date in the years 1 to 9999.
- A file's cells may be separated by commas, semicolons, tabs or bars, as its header shows. Headings
  match as artists' names do, and a column that's used can't be there twice. Blank rows are ignored.
- A run lists the bad rows of the first file that has any, up to any break in its CSV form. If the
  file isn't UTF-8, only the first such line is named. `version_of` and `shares_audience_with` are
  looked up only once the rest of their file is right.
- A group's file that's a link to another folder is refused with "access is denied", since the
  program reads only what its command line names.
