track,title,artists,guests,length,overlap,version_of
sea,Open Sea,The Tides,,4:00,5,
neon,Neon,Kit Vale,Ann Reed,3:10,2,
home,Long Way Home,Mara Osei,,3:35,4,
home-live,Long Way Home (Live),Mara Osei,,4:50,,home
kite,Paper Kite,Jun Sato; Ida Moss,,3:20,3,
rain,Late Rain,Otto Fenn,,2:55,,
