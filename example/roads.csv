from,to,minutes
depot,Lugbe,20
Lugbe,Giri junction,25
Lugbe,Kuje,25
Giri junction,Gwagwalada,15
Giri junction,Zuba,20
Kuje,Gwagwalada,35
Kuje,Rubochi,110
Gwagwalada,Paiko,15
Paiko,Dobi,15
Gwagwalada,Kwali,20
Kwali,Yangoji,20
Yangoji,Abaji,35
Abaji,Rubochi,70
