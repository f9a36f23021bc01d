Player,Rating
Umar Holloway,69
Femi Whitlock,67
Remy Rookwood,75
Dario Yarrow,74
Zeke Redfern,65
Sami Ironwood,66
Yann Elderby,83
Lewin Ashgrove,69
Otis Kestrell,72
Quinn Underhay,74
Gideon Nettleby,65
Umar Thackery,64
Quinn Dray,70
Tobias Brandreth,68
Lewin Nettleby,58
Callum Varley,73
Remy Stannard,74
Dele Hallam,65
Quinn Oakhurst,75
Idris Quarrie,75
Quinn Kowalik,72
Umar Novakovic,73
Harvey Blackmere,67
Anton Dray,69
Alfie Garrowby,72
Zeke Hallam,74
Yann Quarrie,73
Dele Stannard,54
Jonah Prewitt,79
Nico Elderby,80
Tobias Garrowby,68
Lewin Okonjo,76
Umar Whitlock,64
Nico Jessamy,72
Umar Adeyemo,75
Nico Kestrell,75
Dario Kestrell,69
Umar Prewitt,75
Tobias Jessamy,70
Zeke Fairbrook,69
Umar Ashgrove,74
Nico Thackery,59
Piers Marlowe,73
Lewin Hallam,79
Zeke Kowalik,71
Anton Holloway,74
Piers Novakovic,73
Nico Calloway,69
Idris Fairbrook,74
Cormac Whitlock,70
Nico Garrowby,82
Gideon Oakhurst,78
Tobias Oakhurst,86
Yann Adeyemo,77
Callum Nettleby,72
Bram Dunmarsh,89
Gideon Dunmarsh,71
Piers Blackmere,77
Marek Tindall,67
Jonah Underhay,79
Cormac Rookwood,62
Cormac Wexcombe,78
Kofi Fairbrook,63
Nico Dunmarsh,68
Vince Tindall,69
Cormac Prewitt,76
Callum Osei,73
Gideon Brandreth,66
Gideon Varley,73
Zeke Blackmere,69
Harvey Sallow,68
Umar Elderby,81
Hugo Galindo,65
Xabi Trigueros,66
Eloy Ferrán,67
Hugo Navarrete,71
Adrián Herranz,65
Fabián Arrieta,64
Thiago Barragón,76
Óscar Riquel,61
Óscar Figueral,71
Vasco Trigueros,58
Ulises Herranz,61
Vasco Montalvo,64
Vasco Navarrete,68
Renzo Zamarra,68
Yago Herranz,79
Leandro Peñalba,70
Vasco Valcárcel,73
Adrián Galindo,69
Davi Urrutia,55
Vasco Ibarrola,68
Leandro Riquel,68
Adrián Olmedo,66
Davi Carvalhal,89
Adrián Cardeal,72
Yago Pardal,77
Davi Arrieta,74
Ulises Jurado,64
Eloy Jurado,74
Gael Carvalhal,66
Joaquín Riquel,65
Adrián Tavira,79
Ulises Pardal,59
Hugo Esteiro,63
Vasco Olmedo,82
Eloy Navarrete,76
Rafa Trigueros,70
Ulises Montalvo,80
Leandro Valcárcel,74
Eloy Ibarrola,58
Ciro Almonte,56
Joaquín Olmedo,76
Yago Sobral,66
Leandro Lobato,60
Leandro Almonte,78
Paulo Carvalhal,74
Iker Barragón,60
Gael Sobral,75
Renzo Duarte,73
Hugo Peñalba,58
Leandro Barragón,65
Emilio Pardal,69
Gael Figueral,65
Leandro Belmonte,74
Yago Valcárcel,68
Xabi Duarte,77
Renzo Escalona,69
Matías Jurado,68
Iker Cardeal,79
Bento Montalvo,67
Matías Belmonte,73
Fabián Esteiro,69
Rafa Lacerda,64
Fabián Escalona,70
Eloy Cardeal,56
Vasco Lobato,65
Bento Maravilla,82
Ciro Ferrán,66
Yago Esteiro,63
Xabi Ibarrola,60
Xabi Maravilla,81
Njål Brekkan,52
Pål Lindqvist,76
Pål Myrvang,55
Kjell Nyland,69
Odd Rask,64
Tavish Rask,63
Birk Tangen,59
Birk Grindhaug,64
Eirik Isaksen,58
Pål Ulvestad,63
Rune Rask,66
Magne Isaksen,56
Tavish Fossheim,60
Njål Grindhaug,68
Njål Halvorn,55
Magne Westray,63
Gunnar Nordahl,49
Tavish Tangen,59
Joar Holmvik,66
Aksel Holmvik,73
Leif Nordahl,61
Gunnar Fossheim,54
Rune Tangen,60
Joar Eidsvik,60
Håkon Halvorn,73
Rune Kallio,75
Njål Lindqvist,63
Sindre Aldersund,84
Sindre Halvorn,62
Rune Eidsvik,63
Tavish Kvalheim,67
Gunnar Orkney,72
Njål Dalgaard,62
Tavish Jarlsby,60
Eero Sellevold,60
Ulf Nyland,60
Leif Skarvik,66
Eero Fossheim,54
Finn Aldersund,50
Finn Kvalheim,53
Ulf Westray,69
Torben Myrvang,52
Håkon Lindqvist,64
Joar Brekkan,59
Finn Eidsvik,54
Ivar Grindhaug,66
Magne Kvalheim,49
Håkon Westray,60
Odd Kallio,59
Torben Nyland,63
Magne Stormo,48
Håkon Stormo,60
Eirik Brekkan,55
Aksel Nordahl,64
Sindre Dalgaard,68
Magne Ulvestad,67
Birk Skarvik,60
Ulf Ulvestad,63
