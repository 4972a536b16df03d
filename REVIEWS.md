# Reviews

The four bugs below have since been mended, and so have the first review's cases 1 and 2. The owner
has decided that the other cases stay as they are.

## 2027-01-08, at 949a54f

### Bug: an artist after bracketed guests is missed if `vs.`, `x` or `with` joins them
Copy example/ to group/, and add this row to its library.csv:

    duel,Duel,Kit Vale (feat. Jun Sato) vs. Otto Fenn,,3:00,,

Run `rotation check group log.csv` on this log:

    station,start,track
    Coast,2027-01-11 06:10,rain
    ,,duel

**The right answer** is `Artist too soon: Otto Fenn back after 2m 55s (the rule is 1h)`, with exit
code 1. He's credited on two tracks in a row, and his name is known. It stands between one of
README.md's joiners and the end of the cell, and none of the limits listed there applies. The
program does give that finding without the brackets, or with `&` in place of `vs.`.

**The program** prints `0 findings in 2 plays.` and exits with 0. `times` shows an act that doesn't
exist, in `Kit Vale + Jun Sato + vs. Otto Fenn`. The repeat is also missed with `vs`, `x`, `with`,
`feat` and `ft`, with square brackets, and in the `guests` column. NOTES.md lists only the other
joiners as dropped after such a bracket, but doesn't say that these six hide the artist.

### For the owner to decide
Each of these was run. They keep the written rules, but could hurt a scheduler. Worst first:
1. **A missing week can pass as clean.** If last week's log has `Coast,2027-01-10 23:58`, a 4:00
   song and one more, `--from 2027-01-11` gives `0 findings in 1 play.` and no note that Coast has
   no log. That's likely where hours are over-filled, since a last playlist drops nothing.
2. **A break that's saved as hours gets no note,** though a track does. With a 4:00 song twice from
   12:56, a 13:00 break of `3:00` gives two findings. With `3:00:00`, there are none.
3. **A misspelled optional heading turns its rule off.** With `overun` and `silence seconds`, an
   advert that should be dropped and nearly five hours of dead air give exit code 0.
4. **Some credits hide an artist without warning.** README.md's table of limits is right, but lacks
   `A (feat B)`, `A/B`, `A (feat. C) - B`, a `guests` cell of `with B`, and the titles
   `Neon (with B)`, `Neon (Feat B)` and `Neon (feat. B - Live)`. B is missed in each. `Beyoncé` and
   `Beyonce` are two artists, and `Halo` and `Halo (Live)` two songs unless they're linked.
5. **An advert that's wholly under a song isn't lost,** as with 30 seconds after an overlap of 40.
6. **Ditto marks can hide a row.** If two rows in a row have a bare `"` in a column for remarks,
   that's one quoted cell in CSV. The second row vanishes, and so does its repeat.
7. **Past dead air can fail a clean week** (open in NOTES.md). If Sunday's log ends at 20:04 and
   Monday's starts at 00:00:10, `--from` Monday reports 3h 56m 10s against a limit of 30s.
8. **A habit counts days that are long past** (open in NOTES.md). A song at 07:00 on January 1 to 3
   and 13 to 15 is there "on 6 days", with `--from 2027-01-11`.

### What else was tried, with no bug found
- 2,000 random groups against a separate model in whole minutes, most with `--from`. It compared
  times, dropped rows, the rows of every finding but commutes, notes, counts and exit codes, across
  clock changes at midnight, a half-hour change and a skipped day.
- The edges of a commute and of spacing, to the second, across a weekend and the `--from` date.
- Odd dates, starts and time zones, the years 1 and 9998, and a misplaced or repeated `--from`.
- About 55 ways to write a credit or a title's guests.
- Logs that are empty, cut short in a quote, doubled, named twice, linked or piped in. Byte-order
  marks, UTF-16, bare CRs, control characters, and a full disk for the output.
- 200,000 plays of one song, 80,000 playlists and a chain of 100,000 versions, each under 4 s. With
  four breaks an hour and a limit on dead air, a year mistyped as 2207 takes 1 s, and as 9027, 33 s.

## 2027-01-08, a second review, at 2b6df27
Three narrow bugs, worst first. Each hides an artist's repeat without warning. To see one, copy
example/ to group/, and add two rows to its library.csv, with the credits that are given below:

    one,One,FIRST,,3:00,,
    two,Two,SECOND,,3:00,,

Run `rotation check group log.csv` on this log:

    station,start,track
    Coast,2027-01-11 06:10,one
    ,,two

**The right answer** each time is `Artist too soon: … back after 3m (the rule is 1h)`, with exit
code 1. **The program** prints `0 findings in 2 plays.` and exits with 0.

### Bug: some styles of apostrophe and quote make a second artist
NOTES.md says that names ignore "the style of apostrophes, quotes and hyphens". These pairs don't
match, though `Guns N' Roses` and `Guns N’ Roses` do:

| FIRST | SECOND | Differs by |
|-|-|-|
| `Guns N' Roses` | `Guns N´ Roses` | U+00B4, often typed for an apostrophe. A backtick fails too. |
| `“Weird Al” Yankovic` | `‘Weird Al’ Yankovic` | Single quotes, as in British print. |
| `“Weird Al” Yankovic` | `„Weird Al“ Yankovic` | German quotes. `«Weird Al»` fails too. |

### Bug: a Turkish name in capitals is a second artist
FIRST is `Barış Manço` and SECOND is `BARIŞ MANÇO`, or they're `İrem Derici` and `İREM DERİCİ`.
NOTES.md says that names "match in any case", and these differ only in case. `Zoë Öst` does match
`ZOË ÖST`.

### Bug: a slash with no spaces beside guests hides an artist
FIRST is `Otto Fenn`. SECOND is `Kit Vale (feat. Jun Sato)/Otto Fenn` or `Otto Fenn/feat. Jun Sato`.
NOTES.md says that a `/` "before the guest word, or after that bracket, is dropped", and doesn't ask
for spaces. `times` shows the acts `/Otto Fenn` and `Otto Fenn/feat. Jun Sato`. He's found in
`Kit Vale (feat. Jun Sato) / Otto Fenn`. This is close to the first review's bug, and to its `A/B`.

### For the owner to decide
Each of these was run. They keep the written rules, but could hurt a scheduler. Worst first:
1. **One playlist with last year's date goes unchecked,** an easy slip in January. `rain` on Coast
   at `2027-01-11 06:10` and `06:30` gives two findings. With the second dated `2026-01-11`, there
   are none, and no note. With `--from 2027-01-11` that playlist is past, so it isn't even counted.
2. **A band can lose a member without a note.** `sea` and then `neon` should find Ann Reed. She's
   missed in each of these, and nothing is refused:
   - She's in the next column, which has no heading: `act,members,` and `The Tides,Bo Lund,Ann Reed`.
   - The file uses semicolons and has a spare column: `act;members;notes` and
     `The Tides;Bo Lund; Ann Reed`.
   - The cell has one member on each line, or says `Ann Reed (vocals)` or `Anne Reed`.
3. **`GMT` is taken as a time zone, and has no summer time.** With Coast on `GMT` and Gold on
   `Europe/London`, one song on both at `2027-06-07 08:10` isn't reported.
4. **More credits that README.md's limits don't list.** `Simon & Garfunkel` isn't
   `Simon and Garfunkel`, and `Reed, Ann` isn't `Ann Reed`. B is missed in `A × B`, `A; C; and B`,
   `A feat: B`, `A feat. (B)`, `A (feat. C) (with B)`, `B (UK) feat. C` and `B (Live; feat. C)`.
5. **Two false findings.** The titles `A (Live at Ft. Worth)` and `B (Live in Ft. Worth)` share an
   artist called Worth, and `Hank Williams, Jr.` counts as `Hank Williams`.
6. **Two more lengths are taken as written, with no note.** An overlap of `0:02` that a spreadsheet
   saved as `0:02:00` starts the next track two minutes early. A break of `3` lasts three seconds.

### What else was tried, with no bug found
- 3,000 random pairs of sister stations over ten days, against a new model in whole seconds. It
  covered what the first one left out, such as commutes, and used nested bands, joint names, title
  guests, versions, overlaps, each `overrun`, clock changes and `--from`. It compared each finding's
  rows, times and gap or days, the count of plays and the exit code. It had no adverts or dead air.
- 10,000 runs with extreme cells or scrambled credits. None crashed or took over 5 s.
- CSV with 70,000 columns, a million blank rows, line breaks in cells, stray quotes, and cells that
  look like formulas or comments.
- Folders and logs with odd or non-UTF-8 names, `.`, `..`, links, a slow pipe, a closed output, and
  `times` piped into `check`.
- Speed, with `stet release`. Two weeks on 20 stations take under 3 s with 500,000 tracks, with
  bands of 80, or with a `start` on every row. The last takes 11 s with a limit on dead air and 672
  breaks listed for each station. A week on 300 stations that are all sisters takes 15 s.
