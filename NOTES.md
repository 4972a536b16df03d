# Notes

## Open questions
SPEC.md leaves these open. Each is followed by what the program does today.

- **What happens to a song that runs into the news?** The news is fixed, so the song is faded out.
  It counts as a play, however little of it was heard.
- **What happens when a playlist runs past the start of the next?** The next one waits, and no track
  is dropped. A station whose playout drops spare tracks has to leave them out of its logs.
- **Is spacing measured from the start or the end of the earlier song?** From start to start.
- **Do two versions of a song clash on sister stations?** Yes. SPEC.md says "the same track" there,
  and joins versions "for repeats", but a listener who changes station hears the same song.
- **How far does a band link its members?** A band's track is an appearance by each member. A
  member's solo track isn't one by the band, so two members' solo tracks don't clash.

## Rules that must always hold
1. Every track in a log gets one start time, in the order listed, and right to the second: when the
   track before it hands over, or as soon after that as the news allows.
2. No music is timed over the news.
3. An artist or a song that returns too soon is always reported, across midnight too, and one that
   keeps the station's spacing never is.
4. A guest, a duet partner or a band member counts as an appearance, and every version of a song
   counts as that song.
5. A song is reported as stuck in an hour, or in the commute, exactly when it's there on as many
   days in a week as the station's rule says.
6. Stations that share an audience are reported whenever they have one song on air in the same
   second, and no others are.
7. A row that can't be understood is never skipped: the run stops, and names its file and line.
