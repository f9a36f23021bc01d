Player,Team,Position,Mins,Goals,Assists,Tackles,Interceptions,Save %,Conceded
Njål Brekkan,Skarvøy IF,GK,2398,0,0,1,0,65.4,37
Pål Lindqvist,Skarvøy IF,DF,2779,1,1,108,79,,
Vidar Myrvang,Skarvøy IF,DF,303,1,0,9,6,,
Pål Myrvang,Skarvøy IF,DF,2166,2,1,42,28,,
Kjell Nyland,Skarvøy IF,DF,1740,1,0,54,29,,
Odd Rask,Skarvøy IF,DF,1621,4,1,32,41,,
Tavish Rask,Skarvøy IF,MF,2536,1,6,39,23,,
Birk Tangen,Skarvøy IF,MF,294,1,2,5,0,,
Birk Grindhaug,Skarvøy IF,MF,2761,4,6,67,36,,
Eirik Isaksen,Skarvøy IF,MF,377,3,0,14,5,,
Pål Ulvestad,Skarvøy IF,FW,2653,16,3,22,5,,
Rune Rask,Skarvøy IF,FW,1142,5,2,7,8,,
Rune Rask,Vestnes BK,FW,1291,4,2,5,6,,
Rune Rask,,FW,2433,9,4,12,14,,
Magne Isaksen,Skarvøy IF,FW,490,1,1,3,0,,
Tavish Fossheim,Ravnholm,GK,2891,0,0,2,1,72.0,30
Dag Sellevold,Ravnholm,GK,180,0,0,0,1,63.6,4
Njål Grindhaug,Ravnholm,DF,1356,1,0,38,33,,
Njål Halvorn,Ravnholm,DF,1030,0,2,25,19,,
Magne Westray,Ravnholm,DF,1974,1,3,55,21,,
Gunnar Nordahl,Ravnholm,DF,95,0,0,2,1,,
Tavish Tangen,Ravnholm,DF,2576,0,2,49,61,,
Birk Orkney,Ravnholm,MF,412,1,0,15,8,,
Pål Holmvik,Ravnholm,MF,1150,0,3,18,21,,
Joar Holmvik,Ravnholm,MF,109,0,1,5,0,,
Aksel Holmvik,Ravnholm,MF,1401,4,2,39,13,,
Leif Nordahl,Ravnholm,FW,2609,13,7,20,4,,
Pål Stormo,Ravnholm,FW,307,3,2,2,1,,
Gunnar Fossheim,Ravnholm,FW,1761,4,7,9,5,,
Rune Tangen,Kelda Town,GK,2929,0,0,2,2,66.7,40
Håkon Aldersund,Kelda Town,DF,141,0,0,2,2,,
Joar Eidsvik,Kelda Town,DF,979,0,0,18,9,,
Håkon Halvorn,Kelda Town,DF,1099,0,0,44,27,,
Rune Kallio,Kelda Town,DF,1056,0,1,35,26,,
Njål Lindqvist,Kelda Town,DF,2297,0,2,65,50,,
Sindre Aldersund,Kelda Town,MF,1191,5,6,40,25,,
Sindre Halvorn,Kelda Town,MF,1853,1,3,26,21,,
Rune Eidsvik,Kelda Town,MF,1339,5,1,37,17,,
Tavish Kvalheim,Kelda Town,MF,2889,7,6,62,40,,
Gunnar Orkney,Kelda Town,FW,1833,15,8,16,8,,
Vidar Dalgaard,Kelda Town,FW,1576,7,2,10,2,,
Njål Dalgaard,Kelda Town,FW,1998,8,5,9,10,,
Tavish Jarlsby,Vestnes BK,GK,2767,0,0,2,1,70.1,40
Eero Sellevold,Vestnes BK,DF,227,0,0,5,4,,
Ulf Nyland,Vestnes BK,DF,2871,1,5,48,43,,
Leif Skarvik,Vestnes BK,DF,1115,2,0,27,25,,
Joar Orkney,Vestnes BK,DF,252,0,0,9,8,,
Eero Fossheim,Vestnes BK,DF,2161,0,0,32,24,,
Finn Aldersund,Vestnes BK,MF,2243,3,2,26,20,,
Finn Kvalheim,Vestnes BK,MF,1465,4,3,24,14,,
Ulf Westray,Vestnes BK,MF,2039,1,5,40,18,,
Torben Myrvang,Vestnes BK,MF,1164,2,1,16,10,,
Håkon Lindqvist,Vestnes BK,FW,2532,16,7,20,6,,
Joar Brekkan,Vestnes BK,FW,1807,7,4,7,2,,
Finn Eidsvik,Vestnes BK,FW,2351,8,4,12,8,,
Ivar Grindhaug,Ormsund,GK,2339,0,0,2,1,74.1,29
Håkon Kallio,Ormsund,GK,90,0,0,0,0,100.0,0
Magne Kvalheim,Ormsund,DF,1360,1,0,18,18,,
Håkon Westray,Ormsund,DF,1967,2,2,40,44,,
Odd Kallio,Ormsund,DF,2173,0,1,63,40,,
Torben Nyland,Ormsund,DF,1309,0,0,38,28,,
Magne Stormo,Ormsund,DF,2467,0,1,47,41,,
Håkon Stormo,Ormsund,MF,2680,3,4,51,34,,
Eirik Brekkan,Ormsund,MF,2967,7,3,47,18,,
Aksel Nordahl,Ormsund,MF,2600,5,5,43,32,,
Sindre Dalgaard,Ormsund,MF,2099,5,6,36,24,,
Magne Ulvestad,Ormsund,FW,907,4,3,11,4,,
Birk Skarvik,Ormsund,FW,2300,15,2,18,5,,
Ulf Ulvestad,Ormsund,FW,104,0,0,0,0,,
