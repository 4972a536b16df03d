#!/bin/sh
# Checks a library of 20,000 tracks that all have joint names and guests in their titles, and one
# more whose name joins 20,000 acts. A search of every part of that name would take hours.
set -eu

cp "$(dirname "$0")/../example/stations.csv" .
echo "station,days,at,length" > breaks.csv
echo "act,members" > members.csv
awk 'BEGIN {
  print "track,title,artists,guests,length,overlap,version_of"
  printf "all,Finale,Everyone"
  for (t = 0; t < 20000; t++) printf " & Singer %d", t
  print ",,3:00,,"
  for (t = 0; t < 20000; t++) {
    print t ",Song " t " (feat. Singer " t "),Band " t " x Singer " (t + 1) ",,3:00,,"
  }
}' > library.csv
printf 'station,start,track\nCoast,2027-01-11 12:00,19998\n,,19999\n,,7\n,,all\n' > log.csv

code=0
"$PROGRAM" check . log.csv > out || code=$?
test "$code" -eq 1
grep '^Artist' out > headlines
diff - headlines <<END
Artist too soon: Singer 19999 back after 3m (the rule is 1h)
Artist too soon: Singer 7 + Singer 8 back after 3m (the rule is 1h)
Artist too soon: Singer 19998 back after 9m (the rule is 1h)
Artist too soon: Singer 19999 back after 6m (the rule is 1h)
END
