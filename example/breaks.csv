station,days,at,length
Coast,,*:00,3:00
Gold,mon-fri,13:00,10:00
