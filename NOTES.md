# Notes

## Open questions
- Should an `&` or a `+` be dropped if it touches both the guest word and the guest's name? That
  would hide the guests in `A ft.&ME` and `A ft.+44`, against rule 4, so for now it stays. A `/`
  there is dropped.
- Should `x`, `with` or `vs.` be dropped after bracketed guests and a comma? For now the comma is
  the joiner, which keeps `A (feat. B), X Ambassadors` whole, but misses C in `A (feat. B), with C`.
- Should a station get a note if its rows are all past, though a playlist starts on the `--from`
  date? That takes a clock that goes back across midnight, as Newfoundland's did until 2011. For now
  rule 13 decides, so it doesn't.

## Rules that must always hold
1. Every row of a log either airs once or is shown as dropped. Rows air in the order listed, and
   right to the second: when the track before hands over, or as soon after that as the news allows.
   None starts under the end of a track that runs up to the news. A row is dropped only when its
   station says so and the next playlist is due.
2. No music is timed over the news.
3. An artist or a song that returns too soon is always reported, across midnight too, and one that
   keeps the station's spacing never is.
4. A guest, a duet partner or a band member counts as an appearance, and every version of a song
   counts as that song. That includes a guest in a title's brackets and a known name in a joint
   name, whatever the order of the rows. Nobody else counts.
5. A song is reported as stuck in an hour, or in the commute, exactly when it's there on as many
   days in a week as the station's rule says.
6. Stations that share an audience are reported whenever they have one song on air in the same
   second, and no others are.
7. A row that can't be understood is never skipped: the run stops, and names its file and line.
8. The artist, song, same-hour, commute and sister rules judge exactly the songs that air. A dropped
   row, an advert, a jingle or talk never counts as a play or hides one.
9. Every advert airs whole or is reported.
10. Dead air is reported exactly when it's over the station's limit.
11. With `--from`, `times` lists exactly the rows that aren't past, and the last line of `check`
    counts its plays and dropped rows among those. Past rows are still timed and judged. The only
    exception that it makes to the rules above is that past rows and past findings aren't shown.
12. Without `--from`, nothing is past.
13. With `--from`, a station gets a note about its missing log or playlist exactly when none of its
    playlists has a `start` on or after the date.
14. An artist's repeat is reported whichever joiner follows bracketed guests, and whatever the
    name's case or style of quotes.
15. A `start` is taken exactly as written, or refused.

## Other rules
- A repeat is reported against the latest earlier play of that artist or song. Two plays make one
  artist finding, however many artists they share, and may make a song finding as well.
- Spacing is measured from the start of one play to the start of the next.
- A band's track is an appearance by each member. A member's solo track isn't one by the band, so
  two members' solo tracks don't clash.
- Two bands that share a member clash. A member may be an act with members of its own, and two acts
  that list each other are one artist under two names.
- Only `version_of` makes two tracks one song, through any chain of links. A shared title doesn't.
  Two versions of a song clash on sister stations too.
- Codes and names match in any case. Artists' names also ignore extra or no-break spaces, invisible
  marks, and the style of hyphens. In them, ``' ‘ ’ ‚ ʼ ´ ` " “ ” „ « » ‹ ›`` are one mark, and
  i, ı, I and İ are one letter. Other accents, spaces inside quotes and a leading "The" count.
- A name is split at `;`, `feat.`, `ft.` and `featuring`, and after guests in round or square
  brackets. A comma, `&`, `+`, `/` or "and" before the guest word is dropped.
- One joiner is dropped after bracketed guests, even if a remark's brackets come between. So are a
  comma and then `&`, `+`, `/` or "and". A word such as `X` is a name if nothing follows it, or if a
  sign does, as in `A (feat. B) X & C`.
- Beside bracketed guests, a remark isn't a name. That's text before the guest word in their
  bracket, in the brackets that follow it, or after a dash: `A (Live feat. B) [Edit] - 2011`. Other
  text is one, so `A (feat. B) Live` is three acts.
- In a title, a guest word can't be the end of a longer word or a number, as in `(12ft. Wall)`. Its
  bracket is the innermost one, and the other kind closes that only if its own never comes.
- A row in members.csv stops the search of that very name only. `Kit & Earth, Wind & Fire` is still
  searched for `Fire`, unless it has a row too.
- An artist prints as first spelled in members.csv, or else in a credit, or else in a title.
- `A feat. B` in an `artists` cell prints as `A + B`. Only the `guests` column prints after "feat.".
- A song has one finding for each hour that it's stuck in, and one for the commute, even over
  several weeks. Seven days in a row may span a weekend.
- Findings come by station, and then simultaneous plays come in time order. A station's last ones are
  its lost adverts, in the order of `times`, and then its dead air, in time order.
- An advert that overlaps another track still airs whole.
- Under dead air comes the last row that aired before it, even if an earlier track ended later.
  There's none before a station's first track or after its last, but a hole between two logs counts.
- `check` adds a note, which doesn't change the exit code, for a station with no log, an act with
  members but no tracks, and a playlist that waits for a whole track of an earlier one. After those
  comes one for each logged track of an hour or more, in library order, even if it's faded,
  dropped or past. A track of any kind counts for these, but only a song is an act's track.
- The notes on long breaks come last, one for each row of breaks.csv and in its order, even if the
  break falls outside the logs' hours.
- `--from` takes any date in the years 1 to 9999. A bad row stops the run even if it would be past.
- A past row can be in a finding with a sister station's row that isn't, even if its own station has
  the note that it has no log from that date.
- Playlists air in order of their starts, whichever files they're in. Two with the same station and
  start are refused, and so is a log with no tracks.
- If a playlist runs past the start of the next, the station's `overrun` says whether that one
  waits, the spare rows are dropped, or the track on air is cut as well. The next playlist's `start`
  counts even if all of its own rows are dropped.
- A song that's faded out counts as a play, however little of it was heard.
- Breaks may touch or overlap. If they leave no time for music, the station's log is refused.
- Spacing is in real time when the clocks change. A break airs each time the clock shows its time,
  so twice in a repeated hour and never in a skipped one.
- A `start` in a skipped hour is refused. One in a repeated hour means the first, unless it has an
  offset, as in `2027-10-31 01:00 +00:00`. An offset has to be the station's own at that time. A
  commute starts and ends when the clock first reaches those times.
- A commute can't cross midnight, and is on at least two days. A count of days is from 2 to 7.
- A track or a break lasts from a second to a day, an overlap is shorter than its track, and logs
  lie in the years 1 to 9998.
- A file's cells may be separated by commas, semicolons, tabs or bars, as its header shows. Headings
  match as artists' names do, and a column that's used can't be there twice. Blank rows are ignored.
  Bad rows are listed up to any break in the file's CSV form. If it isn't UTF-8, only the first such
  line is named.
- A run lists the bad rows of the first file that has any. It looks up `version_of` and
  `shares_audience_with` only once the rest of their file is right.
- A group's file that's a link to another folder is refused with "access is denied", since the
  program reads only what its command line names.
