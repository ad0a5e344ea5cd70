name,capacity,reserve,reading,read_on,burn_per_hour,outage_hours,relays_for
Gwagwalada,2000,300,900,2027-01-06,4.2,16,Kwali;Paiko;Dobi
Kwali,1500,200,700,2027-01-06,3.1,18,Yangoji;Abaji
Yangoji,1000,150,520,2027-01-05,2.4,20,
Abaji,1000,150,330,2027-01-06,2.6,22,
Paiko,1000,150,880,2027-01-07,2.2,14,
Dobi,750,100,610,2027-01-04,2,18,
Kuje,1500,200,640,2027-01-07,3.4,12,Rubochi
Rubochi,1000,150,420,2027-01-05,2.5,24,
Lugbe,1000,150,600,2027-01-07,2.8,6,
Zuba,1000,150,700,2027-01-06,3,9.5,
