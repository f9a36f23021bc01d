Player,Pos,Club,Minutes,Goals,Assists,Key passes,Pass %,Tackles,Interceptions,Errors,Save %,Conceded
Umar Holloway,GK,Aldwick City,2501,0,0,1,69.3,1,1,2,61.7,46
Cormac Dray,GK,Aldwick City,720,0,0,0,61.4,0,0,0,63.4,15
Femi Whitlock,DF,Aldwick City,1515,1,2,7,75.7,35,21,0,,
Remy Rookwood,DF,Aldwick City,316,0,0,2,84.7,7,6,0,,
Dario Yarrow,DF,Aldwick City,2852,0,2,13,79.5,61,53,1,,
Zeke Redfern,DF,Aldwick City,2809,0,2,10,80.7,49,33,2,,
Gideon Stannard,DF,Aldwick City,2141,0,3,7,86.0,64,35,2,,
Sami Ironwood,MF,Aldwick City,2387,4,1,34,80.2,30,23,2,,
Yann Elderby,MF,Aldwick City,1782,2,7,47,86.3,44,37,0,,
Lewin Ashgrove,MF,Aldwick City,2138,4,2,23,76.7,44,18,2,,
Otis Kestrell,MF,Aldwick City,2454,6,6,30,82.9,52,24,3,,
Quinn Underhay,FW,Aldwick City,2233,21,7,23,78.9,22,4,0,,
Gideon Redfern,FW,Aldwick City,1432,8,3,15,78.1,11,6,1,,
Gideon Redfern,FW,Dunholme,974,6,2,25,67.4,8,3,0,,
Gideon Redfern,FW,2 Clubs,2406,14,5,40,73.8,19,9,1,,
Gideon Nettleby,FW,Aldwick City,1253,1,4,8,72.5,2,3,1,,
Umar Thackery,GK,Brindle Rovers,2822,0,1,0,62.8,1,3,3,64.4,42
Quinn Dray,DF,Brindle Rovers,1296,0,0,7,82.0,27,17,2,,
Tobias Brandreth,DF,Brindle Rovers,2783,0,1,15,80.1,54,39,4,,
Lewin Nettleby,DF,Brindle Rovers,1681,2,1,11,76.7,17,15,3,,
Callum Varley,DF,Brindle Rovers,943,0,0,6,79.7,17,23,1,,
Remy Stannard,DF,Brindle Rovers,2605,3,1,18,85.8,79,48,0,,
Dele Hallam,MF,Brindle Rovers,1535,3,2,20,73.7,22,7,1,,
Quinn Oakhurst,MF,Brindle Rovers,1589,3,0,22,85.3,33,17,1,,
Idris Quarrie,MF,Brindle Rovers,2961,5,5,53,85.3,82,32,3,,
Quinn Kowalik,MF,Brindle Rovers,1862,6,5,37,79.3,32,15,2,,
Marek Calloway,FW,Brindle Rovers,2958,19,2,50,73.4,21,11,1,,
Umar Novakovic,FW,Brindle Rovers,2985,9,4,32,77.4,23,6,2,,
Harvey Blackmere,FW,Brindle Rovers,1299,5,2,19,75.6,4,3,0,,
Anton Dray,GK,Carrow Athletic,2997,0,0,1,67.6,0,2,1,70.1,40
Alfie Garrowby,DF,Carrow Athletic,2202,2,2,7,84.0,56,42,1,,
Zeke Hallam,DF,Carrow Athletic,1522,0,0,9,79.1,43,15,4,,
Yann Quarrie,DF,Carrow Athletic,1014,0,0,5,81.6,17,15,0,,
Dele Stannard,DF,Carrow Athletic,2129,0,2,7,76.2,43,34,4,,
Jonah Prewitt,DF,Carrow Athletic,1494,0,1,12,80.4,39,38,1,,
Nico Elderby,MF,Carrow Athletic,1370,2,7,31,86.4,37,24,1,,
Nico Elderby,MF,Foxhaven,1179,3,4,29,87.9,34,18,0,,
Nico Elderby,MF,2 Clubs,2549,5,11,60,87.1,71,42,1,,
Tobias Garrowby,MF,Carrow Athletic,2468,3,4,40,74.9,36,23,1,,
Lewin Okonjo,MF,Carrow Athletic,332,1,1,7,89.8,6,7,1,,
Umar Whitlock,MF,Carrow Athletic,1609,3,2,18,76.5,22,7,1,,
Nico Jessamy,FW,Carrow Athletic,2220,11,2,39,74.8,18,10,0,,
Umar Adeyemo,FW,Carrow Athletic,106,1,0,1,77.3,1,1,0,,
Sami Sallow,FW,Carrow Athletic,450,2,0,7,78.0,2,0,0,,
Nico Kestrell,GK,Dunholme,2425,0,1,2,69.6,1,0,1,66.7,36
Yann Ashgrove,DF,Dunholme,63,0,0,0,77.8,2,0,0,,
Dario Kestrell,DF,Dunholme,2405,0,1,12,74.9,71,39,1,,
Umar Prewitt,DF,Dunholme,2924,1,0,12,81.5,65,48,3,,
Tobias Jessamy,DF,Dunholme,2250,1,3,10,76.8,49,45,2,,
Zeke Fairbrook,DF,Dunholme,2866,0,0,16,74.5,46,38,6,,
Umar Ashgrove,MF,Dunholme,1242,3,2,25,88.9,29,15,1,,
Nico Thackery,MF,Dunholme,1876,1,1,15,78.8,23,10,3,,
Piers Marlowe,MF,Dunholme,2265,2,6,36,88.1,46,22,3,,
Lewin Hallam,MF,Dunholme,2834,4,6,43,83.1,59,27,1,,
Zeke Kowalik,FW,Dunholme,2645,11,5,29,77.1,14,8,1,,
Gideon Wexcombe,FW,Dunholme,2671,6,1,28,70.0,19,10,1,,
Anton Holloway,FW,Dunholme,1845,6,4,13,69.0,15,5,0,,
Piers Novakovic,GK,Eastmere United,2524,0,1,0,66.8,0,0,3,72.8,28
Alfie Okonjo,GK,Eastmere United,540,0,0,0,69.5,0,2,0,60.9,9
Ellis Jessamy,DF,Eastmere United,1256,0,1,6,88.4,37,13,0,,
Nico Calloway,DF,Eastmere United,2073,1,1,11,76.5,54,38,0,,
Idris Fairbrook,DF,Eastmere United,1527,3,0,8,78.7,29,22,1,,
Cormac Whitlock,DF,Eastmere United,1882,2,0,4,77.9,54,25,2,,
Nico Garrowby,DF,Eastmere United,1731,0,0,14,84.4,45,34,4,,
Gideon Oakhurst,MF,Eastmere United,1666,2,1,21,86.5,39,28,0,,
Tobias Oakhurst,MF,Eastmere United,2819,3,4,72,94,59,35,0,,
Yann Adeyemo,MF,Eastmere United,1858,0,3,29,80.1,26,25,1,,
Callum Nettleby,MF,Eastmere United,2411,0,6,41,78.3,46,23,1,,
Bram Dunmarsh,FW,Eastmere United,1496,7,7,33,80.1,8,6,0,,
Gideon Dunmarsh,FW,Eastmere United,2721,7,6,31,68.4,21,6,1,,
Piers Blackmere,FW,Eastmere United,906,4,1,17,78.7,9,8,0,,
Marek Tindall,GK,Foxhaven,2401,0,0,2,70.6,0,3,3,71.6,31
Jonah Underhay,GK,Foxhaven,90,0,0,0,77.0,0,0,0,100.0,0
Cormac Rookwood,DF,Foxhaven,2234,1,1,6,81.0,35,43,2,,
Cormac Wexcombe,DF,Foxhaven,2544,1,1,16,83.5,88,57,2,,
Kofi Fairbrook,DF,Foxhaven,2681,0,0,8,78.0,47,40,5,,
Nico Dunmarsh,DF,Foxhaven,2850,0,1,18,80.9,67,42,2,,
Vince Tindall,DF,Foxhaven,1563,0,0,13,79.5,36,27,0,,
Cormac Prewitt,MF,Foxhaven,2350,4,4,37,85.4,60,16,0,,
Callum Osei,MF,Foxhaven,2948,5,9,38,81.7,58,51,0,,
Gideon Brandreth,MF,Foxhaven,2782,5,7,45,82.4,49,19,1,,
Gideon Varley,MF,Foxhaven,1745,4,5,36,82.2,45,22,3,,
Zeke Blackmere,FW,Foxhaven,1452,7,2,17,77.7,10,5,1,,
Harvey Sallow,FW,Foxhaven,1979,4,3,16,69.1,13,6,0,,
Umar Elderby,FW,Foxhaven,2748,20,5,60,74.0,30,13,1,,
Adrián Olmedo,FW,Brindle Rovers,689,5,1,8,69.1,3,0,0,,
