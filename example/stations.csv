station,time_zone,artist_minutes,song_minutes,same_hour_days,commute,commute_days,commute_mornings,shares_audience_with
Coast,Europe/London,60,180,3,07:30-08:30,mon-fri,,Gold
Gold,Europe/London,90,720,3,,,,
