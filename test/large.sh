#!/bin/sh
# Runs both commands on a large group: 20 stations that all share an audience, a library of 20,000
# tracks, and about four weeks of logs.
set -eu

awk 'BEGIN {
  print "station,time_zone,artist_minutes,song_minutes,same_hour_days,commute,commute_days," \
    "commute_mornings,shares_audience_with" > "stations.csv"
  print "station,days,at,length" > "breaks.csv"
  print "track,title,artists,guests,length,overlap,version_of" > "library.csv"
  print "act,members" > "members.csv"
  print "station,start,track" > "log.csv"

  for (t = 0; t < 20000; t++) {
    print t ",Song " t ",Band " t ",Guest " t "," 150 + t % 120 "," t % 6 "," > "library.csv"
    print "Band " t ",Singer " t "; Drummer " t > "members.csv"
  }

  # Each station goes through the library from its own place, and then repeats its last track.
  for (s = 0; s < 20; s++) {
    print "S" s ",Europe/London,60,180,3,7:00-9:00,,," sisters > "stations.csv"
    sisters = sisters "S" s ";"
    print "S" s ",,*:00,3:00" > "breaks.csv"
    print "S" s ",2027-03-15 00:00," s * 500 > "log.csv"
    for (n = 1; n < 9999; n++) print ",," s * 500 + n > "log.csv"
    print ",," s * 500 + 9998 > "log.csv"
  }
}'

"$PROGRAM" times . log.csv > out
test "$(wc -l < out)" -eq 200000

code=0
"$PROGRAM" check . log.csv > out || code=$?
test "$code" -eq 1
test "$(tail -n 1 out)" = "40 findings in 200,000 plays."
