station,start,track
Coast,2027-01-11 07:40,home
Coast,2027-01-11 23:52,sea
,,rain
,,kite
,,neon
Coast,2027-01-12 07:55,rain
,,home
Coast,2027-01-13 08:00,home-live
Coast,2027-01-14 08:20,home
Coast,2027-01-15 07:28,home
Gold,2027-01-12 07:53,kite
,,rain
Gold,2027-01-12 13:00,kite
