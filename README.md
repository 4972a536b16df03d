# rotation

This command is for the music schedulers at a radio group, who edit next week's playlists by hand.
It reads their planned logs, works out when each track really starts, and applies each station's
rules. It reports artists and songs that return too soon, songs stuck in one hour, songs that a
commuter would hear every morning, and songs that are on sister stations at once. It also reports
lost adverts and dead air.

## Running it
Run these commands from the project's top folder. First build the program:

    stet release -o out/rotation

Then give `check` the folder that describes the group, and one or more logs. Each finding names the
rows to edit. This is the whole report for the group in example/:

    $ out/rotation check example example/week.csv
    Artist too soon: Ann Reed back after 11m (the rule is 1h)
      Coast  Mon 2027-01-11 23:52:00  example/week.csv:3  The Tides - Open Sea
      Coast  Tue 2027-01-12 00:03:00  example/week.csv:6  Kit Vale feat. Ann Reed - Neon

    Same hour: Long Way Home starts in the 07:00 hour on 3 days
      Coast  Mon 2027-01-11 07:40:00  example/week.csv:2   Mara Osei - Long Way Home
      Coast  Tue 2027-01-12 07:57:55  example/week.csv:8   Mara Osei - Long Way Home [faded for the news after 2:05]
      Coast  Fri 2027-01-15 07:28:00  example/week.csv:11  Mara Osei - Long Way Home

    Commute: Long Way Home is heard on 5 mornings
      Coast  Mon 2027-01-11 07:40:00  example/week.csv:2   Mara Osei - Long Way Home
      Coast  Tue 2027-01-12 07:57:55  example/week.csv:8   Mara Osei - Long Way Home [faded for the news after 2:05]
      Coast  Wed 2027-01-13 08:03:00  example/week.csv:9   Mara Osei - Long Way Home (Live)
      Coast  Thu 2027-01-14 08:20:00  example/week.csv:10  Mara Osei - Long Way Home
      Coast  Fri 2027-01-15 07:28:00  example/week.csv:11  Mara Osei - Long Way Home

    Song too soon: Paper Kite back after 5h 17m (the rule is 12h)
      Gold  Tue 2027-01-12 07:53:00  example/week.csv:12  Jun Sato + Ida Moss - Paper Kite
      Gold  Tue 2027-01-12 13:10:00  example/week.csv:14  Jun Sato + Ida Moss - Paper Kite

    Simultaneous: Late Rain is on two stations for 1m 38s
      Coast  Tue 2027-01-12 07:55:00  example/week.csv:7   Otto Fenn - Late Rain
      Gold   Tue 2027-01-12 07:56:17  example/week.csv:13  Otto Fenn - Late Rain

    5 findings in 13 plays.

To check Monday against the days before it, name last week's log too. To leave out what has already
aired, add `--from` and a date.

The other command, `times`, takes the same arguments and lists when each track starts:

    $ out/rotation times --from 2027-01-13 example example/week.csv
    Coast  Wed 2027-01-13 08:03:00  example/week.csv:9   Mara Osei - Long Way Home (Live)
    Coast  Thu 2027-01-14 08:20:00  example/week.csv:10  Mara Osei - Long Way Home
    Coast  Fri 2027-01-15 07:28:00  example/week.csv:11  Mara Osei - Long Way Home

The exit code is 0 if nothing is found, 1 for findings, 2 for a mistake in the input, and 3 if the
output couldn't be written. A pipe that's closed early, as by `| head`, gives 141.

For your own group, copy example/ and edit it as "The files" describes. Read "Limits" too, since
some ways of writing a name can hide a repeat.

## What's proved, and what's tested
These rules are proved for any stations, tracks and playlists, once they've been read from the
files. Reading the files and printing the report are only tested.
- **Start times.** Each row either airs once on its station, in order, or is dropped. Playlists air
  in order of their starts. A track starts when the last one that aired ends, less that one's
  overlap, or at its playlist's start if that's later. Beyond that, it waits only for the news.
- **Fades.** No track is timed over the news. Only the news or a `cut` ends a track early, and one
  that runs up to either has no overlap. If it runs up to the news, no later track starts under its
  end, from any playlist.
- **Spare tracks.** A row is dropped exactly when its station drops or cuts, and it can't start
  before that station's next playlist is due. A station that waits drops and cuts nothing, and one
  that cuts has no track on air across the start of any of its playlists.
- **Plays.** The plays that the repeat, habit and sister rules judge are exactly the songs that air.
- **Adverts.** An advert is found exactly when it's dropped, or is on air for less than its length.
- **Dead air.** It's found exactly when it's over the station's limit, with the right number of
  seconds, and with the last row that aired before it.
- **Who appears.** A track counts for the artists and guests that were found in its row, for their
  members at any depth, and for nobody else. Finding those names and members is only tested, and
  some credits do hide an artist, whose repeats are then missed. See "Limits".
- **Joint names.** When a name is searched, exactly the known names that stand in it are found.
  Where a joiner lets a name start or end is only tested.
- **Versions.** Given the `version_of` links, two tracks are one song exactly when a chain of links
  joins them.
- **Repeats.** An artist or a song that comes back within its station's spacing is always found,
  against its latest earlier play. One that keeps the spacing never is. An artist finding names at
  least one artist, and only ones who came back too soon.
- **Habits.** A play is in a same-hour or commute finding exactly when its song is in that hour or
  commute on as many days as the station's rule says, within seven days in a row that include the
  play. Any second of a song in the commute counts.
- **Sister stations.** Two plays are found exactly when their stations share an audience, and have
  one song on air in the same second.
- **No finding comes twice.**
- **Starting at a date.** `--from` leaves out exactly the past rows and the past findings. The other
  rows keep their order, and the counts are of those. Without it, nothing is left out.
- **A forgotten log.** With `--from`, a station is found to lack a log or a playlist exactly when
  none of its rows is in a playlist that starts on or after the date. Which note it then gets, and
  the time in it, are only tested.

One thing is proved about reading a CSV file: if a row is refused, or reading stops before the
file's end, a mistake is recorded.

The proofs trust a station's clock for the day and the hour, and for when midnight, a break or a
commute comes. They also need it to be less than a day from UTC, which is checked whenever a break
is placed, and tested for every time zone. They cover only runs that give an answer, so they don't
show that good logs are accepted, or that the program can't crash.

These are only tested:
- Finding a file's header and columns, and that every row that isn't blank is used.
- That a row that isn't a song names nobody and links no versions.
- Which spellings are one artist.
- Finding a title's guests, which names are known and which are searched, that a name found in a
  joint name then counts as its member, and that the order of the rows doesn't change who appears.
- Reading cells: names and guests, members, links, kinds, lengths, times, rules and sisters, and
  sorting a log's rows into playlists.
- Clocks, days of the week and clock changes.
- Which inputs are refused, and the file and line that are named. That includes a bad `--from`, and
  two playlists with the same station and start.
- That each command joins the proved steps together: timing the rows, applying the rules, and
  leaving out what's past.
- The printed report: its order, the rows under each finding, the gaps and counts that it shows, its
  notes and the exit code. Also that an artist finding names every artist who came back, or their
  band.

Besides examples, there are two tests on generated groups. A group has five tracks, of any kinds, up
to two logs, and three stations with their own rules, overrun, breaks and sisters. Each station is
in one of five time zones, and the logs may run across either of a year's clock changes.
- src/model.tests compares what both commands print with a model that plays each station a second
  at a time. It also crowds a group's playlists and breaks into five minutes, so that they often
  meet in one second. Both are run with `--from` too, with the five minutes across its midnight.
- src/mistakes.tests spoils rows in each of the files, and expects the run to stop and name them.

Smaller tests generate credits, titles, joint names, ways to typeset a name, long tracks, and
layouts of a CSV file. Others try every joiner after bracketed guests, every letter in either case,
and every two digits in each part of a `start`'s date and time.

Scripts run 200,000 plays on 20 stations, as many rows with spare tracks, adverts and dead air, and
a library of 20,000 joint names. Each run takes about a second. Another script runs the `check` and
`times` commands on this page, and compares their output with what's shown.

## The files
The files are CSV in UTF-8, with a header row, and example/ has one of each. Every column below has
to be there, except `overrun`, `silence_seconds`, `kind` and a log's `overlap`, which are blank if
they're missing. Other columns are ignored.

A list in a cell has semicolons, as in `Jun Sato; Ida Moss`. A length is written `225`, `3:45` or
`0:03:45`.

**A log** has a row for each track, in order.

| Column | Holds |
|-|-|
| `station`, `start` | Filled in to begin a playlist, as in `Coast` and `2027-01-11 06:00`. A row with no `start` follows the one above. |
| `track` | A code from the library. |
| `overlap` | If it's filled in, it replaces the library's for this play. |

The news starts on the second and fades out what's playing. The next track starts when it ends. If
the news begins while a track is on air, or at the very second that it ends, that track's overlap
isn't used. A playlist waits for the one before it to finish, unless the station's `overrun` says
otherwise.

The group's folder has the other four files.

**stations.csv** has a row for each station. Leave a rule blank to turn it off.

| Column | Holds |
|-|-|
| `station`, `time_zone` | Its name, and a zone such as `Europe/London`. All its times are by that clock. |
| `artist_minutes`, `song_minutes` | The least time allowed from one start to the next. |
| `same_hour_days` | A song is reported if it starts in one clock hour on this many days in any seven. |
| `commute` | When commuters listen, such as `07:30-08:30`. Any second of a song in it counts. |
| `commute_days` | Such as `sun-thu` or `mon; wed-fri`. Blank is `mon-fri`. |
| `commute_mornings` | A song is reported if it's in this many commutes in any seven days. Blank is all of them. |
| `shares_audience_with` | A list of stations. It's enough for one of a pair to name the other. |
| `overrun` | `wait`, `drop` or `cut`, in any case. Blank is `wait`. See "Spare tracks". |
| `silence_seconds` | The most dead air allowed, as a whole number from 0. See "Dead air". |

**breaks.csv** has a row for each fixed break.

| Column | Holds |
|-|-|
| `station`, `days` | Where and when it runs. Blank `days` is every day. |
| `at`, `length` | A time such as `13:00`, or `*:30` for half past every hour, and how long it lasts. |

**library.csv** has a row for each recording.

| Column | Holds |
|-|-|
| `track`, `title`, `length` | Its code, title and length. |
| `artists`, `guests` | Lists of names. List both halves of a duet. `A feat. B` is read as two names, but `B & C` and `B, C` are one joint name (see below). |
| `overlap` | How many seconds before its end the next track starts. Blank is 0. |
| `version_of` | The code of any other version of the song, or blank. |
| `kind` | `song`, `advert`, `jingle` or `talk`, in any case. Blank is `song`. See "Adverts, jingles and talk". |

**members.csv** has an `act`, such as a band or a duo, and a list of its `members`. Each of them
appears whenever the act does.

## The rules in detail

### Starting at a date
With `--from`, either command leaves out what's past by that date:

    $ out/rotation check --from 2027-01-13 example example/week.csv
    Same hour: Long Way Home starts in the 07:00 hour on 3 days
      Coast  Mon 2027-01-11 07:40:00  example/week.csv:2   Mara Osei - Long Way Home
      Coast  Tue 2027-01-12 07:57:55  example/week.csv:8   Mara Osei - Long Way Home [faded for the news after 2:05]
      Coast  Fri 2027-01-15 07:28:00  example/week.csv:11  Mara Osei - Long Way Home

    Commute: Long Way Home is heard on 5 mornings
      Coast  Mon 2027-01-11 07:40:00  example/week.csv:2   Mara Osei - Long Way Home
      Coast  Tue 2027-01-12 07:57:55  example/week.csv:8   Mara Osei - Long Way Home [faded for the news after 2:05]
      Coast  Wed 2027-01-13 08:03:00  example/week.csv:9   Mara Osei - Long Way Home (Live)
      Coast  Thu 2027-01-14 08:20:00  example/week.csv:10  Mara Osei - Long Way Home
      Coast  Fri 2027-01-15 07:28:00  example/week.csv:11  Mara Osei - Long Way Home

    Note: Gold has no log from 2027-01-13, so it wasn't checked.
    2 findings in 3 plays.

The other samples of output below are excerpts, from runs on other logs.

A row is *past* if it starts on an earlier date, by its station's clock. A dropped row is past if
its playlist's `start` is on an earlier date, and every row of that playlist that airs is past.

- `times` doesn't list past rows, and the last line of `check` doesn't count them.
- Past rows still count for the rules, so Sunday's last play can make Monday's first too soon.
- A finding is past if all of its rows are, or if it's dead air that's over by the time the date
  begins. `check` leaves those out, and its exit code goes by the rest. The rest are printed whole,
  with any past rows, even a habit's from an earlier week. Dead air that runs into the date counts
  all of its seconds.
- A late playlist gets no note if its first row is past.
- A station whose rows are all past gets a note, so that a mistyped date is noticed.
- So does one that has rows to come, but no playlist whose `start` is on or after the date, as when
  last week's log runs past midnight and this week's is forgotten. Its rows are still checked, and
  the time is that of its last row of any kind:

      Note: Coast has no playlist from 2027-01-11, and its last track starts at Mon 2027-01-11 00:06:00.

A date that isn't written as YYYY-MM-DD, or doesn't exist, gives exit code 2.

### Notes
`check` adds a note where the input breaks no rule, but may not be what was meant. Notes don't
change the exit code. Besides those for `--from`, there's one for each of these:
- A station has no log.
- A playlist waits for a whole track of an earlier one.
- An act has members but no tracks.
- A track in a log lasts an hour or more, as when a spreadsheet turns `3:45` into `3:45:00`. The
  length is still taken as written.
- A break lasts an hour or more, on a station that has a row in a log, even a past row:

      Note: the break at group/breaks.csv:2 is 3:00:00 long. Is that right?

### Spare tracks
`overrun` says what happens at the `start` of the station's next playlist, whichever log that's in.

| `overrun` | At that second |
|-|-|
| `wait` | Nothing. Every row airs, and the next playlist waits for them. |
| `drop` | A row that would start then or later, counting any wait for the news, is dropped, with the rest of its playlist. A track that's on air plays on, and the next playlist follows it. |
| `cut` | As `drop`, but the track on air is faded, and one that runs up to that second has no overlap. So the next playlist starts on time, or when the news ends. |

A station's last playlist drops nothing. A dropped row isn't a play for any rule, and `times` lists
it in its place:

    Coast  Mon 2027-01-11 06:58:00  week.csv:3  Ann Reed - Open Sea [faded for the next playlist after 2:00]
    Coast  dropped                  week.csv:4  Otto Fenn - Late Rain

If a break begins at that same second, the track is faded for the news. The last line of `check`
counts only the songs that air as plays, as in `1 finding in 4 plays, with 2 rows dropped.`

### Adverts, jingles and talk
These are timed, faded and dropped as songs are, but take no part in the artist, song, same-hour,
commute or sister rules. Their `artists`, `guests` and `version_of` are ignored and may be blank,
and nothing in their rows makes a name known. A song's `version_of` can't name one.

On any station, each advert that's dropped or faded is a finding:

    Advert lost: Acme Tyres
      Coast  dropped  week.csv:6  [advert] Acme Tyres

### Dead air
When a track of any kind starts after all earlier ones on its station have ended, the seconds
between them that aren't in a break are dead air, added together. More than `silence_seconds` is a
finding, with the last row that aired before the track, and then the track's own:

    Dead air: 13m 20s (the limit is 30s)
      Coast  Mon 2027-01-11 06:40:00  week.csv:2  Kit Vale - Neon
      Coast  Mon 2027-01-11 06:56:20  week.csv:3  Otto Fenn - Late Rain

Hours that no log covers count too, if they lie between two tracks.

### Names that aren't listed on their own
**A guest in a title** appears too. A round or square bracket that holds `feat.`, `ft.` or
`featuring` names guests, from that word to the bracket's close, or to the title's end if it isn't
closed. They're read as a `guests` cell is, and aren't added to the printed credit.

**An artist in a joint name,** such as `Kit Vale & Ann Reed`, appears if their name is known:
- A *known name* is any whole name on a song in the library, title guests included, or in
  members.csv, in any row.
- A *joiner* is a comma, or one of `&`, `+`, `/`, `and`, `with`, `x`, `vs`, `vs.`, `feat` and `ft`,
  in any case, with a space on each side.
- Where a known name stands inside a longer name, with a joiner or that name's end on each side, it
  appears whenever the longer name does, as a band's member would. It may hold joiners itself.
- An act with its own row in members.csv isn't searched. Only those acts get the note about having
  members but no tracks.

**An artist beside guests** appears too, as C does in `A (feat. B) vs. C`, `A [feat. B]/C` and
`C/feat. B`. NOTES.md says exactly when a joiner there is dropped, and when it's part of a name.

## Limits
The program gives no warning in these cases, so each can hide a finding or make a false one.

| Written | Is read as | What to do |
|-|-|-|
| `A (with B)` or `A (feat B)` | One name, in which neither A nor B is found. | Write `A; B`, or `A (feat. B)` with its dot. |
| `A/B` or `A × B` | One name, in which neither A nor B is found. | Write `A; B`. |
| `A (feat. C) /B` | A, C and an act called `/B`. | Put a space after the slash. |
| `A feat. B (Live)` | A, and an act called `B (Live)`. | Write `A (feat. B) (Live)`. |
| The title `Neon feat. B` or `Neon (with B)` | A title with no guest. | Put B in `guests`. |
| `A & B` and `C & B`, where B is never named alone | Two acts that don't share B. | Name B alone once, as in `A; B`. |
| `A (feat. B) X Ambassadors` | A, B and `Ambassadors`. | Write `A (feat. B) & X Ambassadors`. |
| `D+(feat. B)` | D and B. | Write `D+ (feat. B)`. |
| `A (feat. B), with C` | A, B and an act called `with C`. | Leave out the comma. |
| `Beyoncé` and `Beyonce`, `A & B` and `A and B`, or `Ann Reed` and `Reed, Ann` | Two artists. | Spell the name one way in every row. |
| `10 Ft. Pole` | Two acts, `10` and `Pole`. | Write `10 Ft Pole`. |
| The title `Neon (Live at Ft. Worth)` | A title with a guest called Worth. | Write `Fort Worth`. |
| `Hank Williams, Jr.`, where another act is called `Hank Williams` | An appearance by Hank Williams too. | Leave out the comma. |
| `Earth, Wind & Fire`, where another act is called `Fire` | A band with Fire in it. | Give the band a row in members.csv. |
| `Halo` and `Halo (Live)`, with no link | Two songs. | Put one's code in the other's `version_of`. |
| Members one to a line in their cell | One long name, so they're all lost. | Put semicolons between them. |
| A member in another column | Nobody. | List them all in `members`. Quote that cell if the file's columns are separated by semicolons. |
| A misspelled optional heading, such as `overun` | A column to ignore, so the real one is blank. | Check the spelling of `overrun`, `silence_seconds`, `kind` and a log's `overlap`. |
| A bare `"` as a ditto mark in two rows | One quoted cell, which can hide the second row. | Write the text out again, or leave it blank. |
| A playlist with last year's date | One that aired a year ago. It gets no note, and `--from` hides it. | Look over the dates that `times` lists without `--from`. |
| The time zone `GMT` | A clock with no summer time. | Write `Europe/London`. |
| An overlap of `0:02:00`, as a spreadsheet may save `0:02` | Two minutes. | Write the seconds alone, as `2`. |
| A break of `3` | Three seconds. | Write `3:00` or `180`. |
