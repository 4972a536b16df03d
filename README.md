# rotation

Audits a radio group's planned music logs. It works out when each track really starts, and reports
artists and songs that return too soon, songs stuck in one hour, songs that a commuter would hear
every morning, and songs that are on sister stations at once.

## Running it
Build it with `stet release -o out/rotation`. Give it the group's folder, and one or more logs:

    out/rotation check example example/week.csv    # reports the plays that break a rule
    out/rotation times example example/week.csv    # lists when each track starts

Each finding names the rows to edit:

    Artist too soon: Ann Reed back after 11m (the rule is 1h)
      Coast  Mon 2027-01-11 23:52:00  example/week.csv:3  The Tides - Open Sea
      Coast  Tue 2027-01-12 00:03:00  example/week.csv:6  Kit Vale feat. Ann Reed - Neon

To check Monday against the days before it, name last week's log too. The exit code is 0 if nothing
is found, 1 for findings, 2 for a mistake in the input, and 3 if the output couldn't be written. A
pipe that's closed early, as by `| head`, gives 141.

## The files
They're CSV in UTF-8, with a header row, and example/ has one of each. Every column below has to be
there, except a log's `overlap`. Other columns are ignored, and so is that one if it's misspelled. A
list in a cell has semicolons, as in `Jun Sato; Ida Moss`. A length is written `225`, `3:45` or
`0:03:45`. It's taken as written, but a spreadsheet may turn `3:45` into `3:45:00`, so `check` adds
a note for each track of an hour or more that's in a log. That doesn't change the exit code.

**A log** has a row for each play, in order.

| Column | Holds |
|-|-|
| `station`, `start` | Filled in to begin a playlist, as in `Coast` and `2027-01-11 06:00`. A row with no `start` follows the one above. |
| `track` | A code from the library. |
| `overlap` | If it's filled in, it replaces the library's for this play. |

The news starts on the second and fades out what's playing. The next track starts when it ends. If
the news begins while a track is on air, or at the very second that it ends, that track's overlap
isn't used. A playlist waits for the one before it to finish, so no track is ever dropped.

The group's folder has the other four files.

**stations.csv** has a row for each station. Leave a rule blank to turn it off.

| Column | Holds |
|-|-|
| `station`, `time_zone` | Its name, and a zone such as `Europe/London`. All its times are by that clock. |
| `artist_minutes`, `song_minutes` | The least time allowed from one start to the next. |
| `same_hour_days` | A song is reported if it starts in one clock hour on this many days in any seven. |
| `commute` | When commuters listen, such as `07:30-08:30`. Any second of a song in it counts. |
| `commute_days` | Such as `sun-thu` or `mon; wed-fri`. Blank is `mon-fri`. |
| `commute_mornings` | A song is reported if it's in this many commutes in any seven days. Blank is all of them. |
| `shares_audience_with` | A list of stations. It's enough for one of a pair to name the other. |

**breaks.csv** has a row for each fixed break.

| Column | Holds |
|-|-|
| `station`, `days` | Where and when it runs. Blank `days` is every day. |
| `at`, `length` | A time such as `13:00`, or `*:30` for half past every hour, and how long it lasts. |

**library.csv** has a row for each recording.

| Column | Holds |
|-|-|
| `track`, `title`, `length` | Its code, title and length. |
| `artists`, `guests` | Lists of names. List both halves of a duet. `A feat. B` is read as two names, but `B & C` and `B, C` are one joint name (see below). |
| `overlap` | How many seconds before its end the next track starts. Blank is 0. |
| `version_of` | The code of any other version of the song, or blank. |

**members.csv** has an `act`, such as a band or a duo, and a list of its `members`. Each of them
appears whenever the act does.

### Names that aren't listed on their own
**A guest in a title** appears too. A round or square bracket that holds `feat.`, `ft.` or
`featuring` names guests, from that word to the bracket's close, or to the title's end if it isn't
closed. They're read as a `guests` cell is, and aren't added to the printed credit.

**An artist in a joint name,** such as `Kit Vale & Ann Reed`, appears if their name is known:
- A *known name* is any whole name in the library, title guests included, or in members.csv, in any
  row.
- A *joiner* is a comma, or one of `&`, `+`, `/`, `and`, `with`, `x`, `vs`, `vs.`, `feat` and `ft`,
  in any case, with a space on each side.
- Where a known name stands inside a longer name, with a joiner or that name's end on each side, it
  appears whenever the longer name does, as a band's member would. It may hold joiners itself.
- An act with its own row in members.csv isn't searched. Only those acts get the note about having
  members but no tracks.

The two rules have limits:

| Written | Is read as | To mend it |
|-|-|-|
| `A (with B)` | One name, in which neither A nor B is found. | Write `A; B`. |
| `A feat. B (Live)` | A, and an act called `B (Live)`. | Write `A (feat. B) (Live)`. |
| The title `Neon feat. B` | No guest, since it's outside brackets. | Put B in `guests`. |
| `A & B` and `C & B`, where B is never named alone | Two acts that don't share B. | Name B alone once, as in `A; B`. |
| `10 Ft. Pole` | Two acts, `10` and `Pole`. | Write `10 Ft Pole`. |
| `Earth, Wind & Fire`, where another act is called `Fire` | A band with Fire in it. | Give the band a row in members.csv. |

## What's proved, and what's tested
These are proved for all inputs, from the point where the files have been read into stations, tracks
and playlists, up to the list of findings:
- **Start times.** Each row of a playlist becomes exactly one play on its station, in order, and
  playlists air in order of their starts. A track starts when the one before hands over, or at its
  playlist's start if that's later, and waits only for the news. Only the news cuts it short, and
  no music is timed over any airing of the station's breaks. A track that runs up to the news has no
  overlap, and no later one starts under its end, from any playlist.
- **Who appears.** Given the names that were read, a track's performers are its leads, its guests,
  its title's guests and their members at any depth, and nobody else.
- **Versions.** Given the `version_of` links, two tracks are one song exactly when a chain of links
  joins them.
- **Repeats.** An artist or a song that comes back within its station's spacing is always found,
  against its latest earlier play. One that keeps the spacing never is. An artist finding names at
  least one artist, and only ones who came back too soon.
- **Habits.** A play is in a same-hour or commute finding exactly when it's in a week with enough
  such days for its song, by its station's rule. It's in a commute if they share a second, on a
  commute day from the one on which it starts to the one on which it ends.
- **Sister stations.** Two plays are found exactly when their stations share an audience, and have
  one song on air in the same second.
- **No finding comes twice.**

It's also proved that a pass over a CSV file finds no mistakes only if it reached the file's end and
no row was refused. And given the known names, and where a joiner lets a name start or end, the
search of a joint name finds exactly the known names that stand in it.

The proofs take a station's clock as given: which day and hour it shows, and when it shows a break's
or a commute's time. They also need it to be less than a day from UTC. That's checked whenever a
break is placed, and tested for every time zone. They say nothing of a run that's refused, so they
don't show that good logs are accepted.

These are only tested:
- Finding a file's header and columns, and that every row that isn't blank is used.
- Which spellings are one artist.
- Finding a title's guests, what counts as a joiner, which names are known and which are searched,
  and that the order of the rows doesn't change who appears.
- Reading cells: names and guests, members, links, lengths, times, rules and sisters, and sorting a
  log's rows into playlists.
- Clocks, days of the week and clock changes.
- Which inputs are refused, and the file and line that are named.
- The printed report, with its order, its notes and the exit code, and that an artist finding names
  every artist who came back, or their band.

Besides examples, there are two tests on generated groups. A group has five tracks, up to two logs,
and three stations with their own rules, breaks and sisters. Each station is in one of five time
zones, and the logs may run across either of a year's clock changes.
- src/model.tests compares what both commands print with a model that plays each station a second
  at a time.
- src/mistakes.tests spoils rows in each of the files, and expects the run to stop and name them.

Smaller tests generate credits, titles, joint names, ways to typeset a name, long tracks, and
layouts of a CSV file.

One script runs 200,000 plays on 20 stations, and another a library of 20,000 joint names. Each run
takes under a second.
