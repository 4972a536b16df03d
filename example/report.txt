Artist too soon: Ann Reed back after 11m (the rule is 1h)
  Coast  Mon 2027-01-11 23:52:00  week.csv:3  The Tides - Open Sea
  Coast  Tue 2027-01-12 00:03:00  week.csv:6  Kit Vale feat. Ann Reed - Neon

Same hour: Long Way Home starts in the 07:00 hour on 3 days
  Coast  Mon 2027-01-11 07:40:00  week.csv:2   Mara Osei - Long Way Home
  Coast  Tue 2027-01-12 07:57:55  week.csv:8   Mara Osei - Long Way Home [faded for the news after 2:05]
  Coast  Fri 2027-01-15 07:28:00  week.csv:11  Mara Osei - Long Way Home

Commute: Long Way Home is heard on 5 mornings
  Coast  Mon 2027-01-11 07:40:00  week.csv:2   Mara Osei - Long Way Home
  Coast  Tue 2027-01-12 07:57:55  week.csv:8   Mara Osei - Long Way Home [faded for the news after 2:05]
  Coast  Wed 2027-01-13 08:03:00  week.csv:9   Mara Osei - Long Way Home (Live)
  Coast  Thu 2027-01-14 08:20:00  week.csv:10  Mara Osei - Long Way Home
  Coast  Fri 2027-01-15 07:28:00  week.csv:11  Mara Osei - Long Way Home

Song too soon: Paper Kite back after 5h 17m (the rule is 12h)
  Gold  Tue 2027-01-12 07:53:00  week.csv:12  Jun Sato + Ida Moss - Paper Kite
  Gold  Tue 2027-01-12 13:10:00  week.csv:14  Jun Sato + Ida Moss - Paper Kite

Simultaneous: Late Rain is on two stations for 1m 38s
  Coast  Tue 2027-01-12 07:55:00  week.csv:7   Otto Fenn - Late Rain
  Gold   Tue 2027-01-12 07:56:17  week.csv:13  Otto Fenn - Late Rain

5 findings in 13 plays.
