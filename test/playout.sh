#!/bin/sh
# Runs both commands on 200,000 rows with spare tracks, adverts and holes. Each of 20 stations has 500
# playlists of an hour, and every tenth hour has none.
set -eu

awk 'BEGIN {
  print "station,time_zone,artist_minutes,song_minutes,same_hour_days,commute,commute_days," \
    "commute_mornings,shares_audience_with,overrun,silence_seconds" > "stations.csv"
  print "station,days,at,length" > "breaks.csv"
  print "track,title,artists,guests,length,overlap,version_of,kind" > "library.csv"
  print "act,members" > "members.csv"
  print "station,start,track" > "log.csv"

  print "ad,Acme Tyres,,,0:30,,,advert" > "library.csv"
  for (t = 0; t < 20000; t++) print t ",Song " t ",Band " t ",,3:20,,," > "library.csv"

  # After the news and 17 songs, 20 seconds are left for the first advert. Two rows are spare.
  for (s = 0; s < 20; s++) {
    print "S" s ",UTC,60,180,3,7:00-9:00,,," sisters "," (s % 2 ? "cut" : "drop") ",30" > "stations.csv"
    sisters = sisters "S" s ";"
    print "S" s ",,*:00,3:00" > "breaks.csv"
    song = s * 500
    for (h = 0; h < 555; h++) {
      if (h % 10 == 9) continue
      printf "S%d,2027-01-%02d %02d:00,%d\n", s, 1 + int(h / 24), h % 24, song++ > "log.csv"
      for (n = 1; n < 17; n++) print ",," song++ > "log.csv"
      print ",,ad\n,," song++ "\n,,ad" > "log.csv"
    }
  }
}'

# The spare rows air only in a station's 55 empty hours and after its last playlist. So each drops
# 2 * 444 rows, and loses 500 + 444 adverts.
"$PROGRAM" times . log.csv > out
test "$(wc -l < out)" -eq 200000
test "$(grep -c ' dropped ' out)" -eq 17760

code=0
"$PROGRAM" check . log.csv > out || code=$?
test "$code" -eq 1
test "$(grep -c '^Advert lost: Acme Tyres$' out)" -eq 18880
test "$(grep -c '^Dead air: 53m 10s (the limit is 30s)$' out)" -eq 1100
test "$(tail -n 1 out)" = "19,980 findings in 171,120 plays, with 17,760 rows dropped."

# From the 11th, a station has 284 playlists and 31 empty hours. So each drops 2 * 252 rows, and
# loses 284 + 252 adverts. The last hour of the 10th is empty too, but is past.
"$PROGRAM" times --from 2027-01-11 . log.csv > out
test "$(wc -l < out)" -eq 113600

code=0
"$PROGRAM" check --from 2027-01-11 . log.csv > out || code=$?
test "$code" -eq 1
test "$(grep -c '^Dead air: ' out)" -eq 620
test "$(tail -n 1 out)" = "11,340 findings in 97,200 plays, with 10,080 rows dropped."
