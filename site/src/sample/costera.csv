Name,Squad,Pos,Min,Gls,Ast,KP,Pass %,Tkl,Int,Err,Save %,GA
Hugo Galindo,Real Almadra,GK,2704,0,0,1,71.0,0,0,3,74.0,27
Xabi Trigueros,Real Almadra,GK,720,0,0,0,62.0,0,0,1,64.9,13
Eloy Ferrán,Real Almadra,DF,1424,1,1,6,81.2,37,20,2,,
Hugo Navarrete,Real Almadra,DF,2338,1,4,8,81.9,44,48,3,,
Adrián Herranz,Real Almadra,DF,2494,0,1,12,83.1,55,32,2,,
Fabián Arrieta,Real Almadra,DF,1995,3,3,8,71.4,44,21,3,,
Thiago Barragón,Real Almadra,DF,205,0,0,0,87.9,5,1,0,,
Nuno Figueral,Real Almadra,MF,508,1,1,5,81.1,14,7,0,,
Óscar Riquel,Real Almadra,MF,2404,2,6,35,81.7,54,23,3,,
Óscar Figueral,Real Almadra,MF,2234,2,1,22,85.3,52,21,4,,
Nuno Almonte,Real Almadra,MF,189,0,0,4,83.6,4,7,0,,
Vasco Trigueros,Real Almadra,FW,1573,10,1,25,72.4,1,2,0,,
Ulises Herranz,Real Almadra,FW,1801,5,1,16,69.7,7,3,1,,
Vasco Montalvo,Real Almadra,FW,1714,6,5,24,76.6,11,1,1,,
Vasco Navarrete,Puerto Bravo,GK,2856,0,0,0,70.2,1,1,4,63.6,48
Renzo Zamarra,Puerto Bravo,GK,180,0,0,0,61.3,0,0,0,87.5,2
Yago Herranz,Puerto Bravo,DF,1238,1,0,11,79.9,38,20,2,,
Emilio Escalona,Puerto Bravo,DF,169,0,0,1,80.8,3,3,0,,
Leandro Peñalba,Puerto Bravo,DF,1247,0,2,7,85.8,33,26,0,,
Vasco Valcárcel,Puerto Bravo,DF,1950,1,3,10,79.1,38,27,2,,
Adrián Galindo,Puerto Bravo,DF,2655,3,2,17,80.8,43,56,4,,
Davi Urrutia,Puerto Bravo,MF,1296,3,2,17,74.8,11,13,2,,
Simón Galindo,Puerto Bravo,MF,311,0,2,8,80.2,5,4,0,,
Vasco Ibarrola,Puerto Bravo,MF,1363,3,4,17,82.5,35,11,1,,
Leandro Riquel,Puerto Bravo,MF,1006,4,1,16,87.0,19,5,1,,
Adrián Olmedo,Puerto Bravo,FW,1271,5,0,8,72.1,12,4,0,,
Ulises Arrieta,Puerto Bravo,FW,1461,4,4,25,68.1,5,1,1,,
Davi Carvalhal,Puerto Bravo,FW,2734,18,9,59,81.8,19,18,1,,
Adrián Cardeal,CD Salinas,GK,2999,0,0,1,67.4,0,3,2,74.2,34
Yago Pardal,CD Salinas,DF,1320,0,0,15,86.7,34,10,3,,
Davi Arrieta,CD Salinas,DF,1937,0,0,12,85.7,82,29,0,,
Ulises Jurado,CD Salinas,DF,411,0,1,0,76.2,10,12,0,,
Eloy Jurado,CD Salinas,DF,2205,1,4,5,79.4,56,40,3,,
Gael Carvalhal,CD Salinas,DF,939,1,1,4,80.7,18,12,1,,
Joaquín Riquel,CD Salinas,MF,2500,8,3,41,81.8,44,26,1,,
Adrián Tavira,CD Salinas,MF,2314,4,2,49,90.2,77,39,1,,
Ulises Pardal,CD Salinas,MF,2231,3,5,32,83.0,41,25,1,,
Hugo Esteiro,CD Salinas,MF,2787,1,0,31,82.5,44,34,2,,
Vasco Olmedo,CD Salinas,FW,1770,6,4,26,79.8,12,5,1,,
Eloy Navarrete,CD Salinas,FW,358,1,0,8,76.4,6,0,0,,
Rafa Trigueros,CD Salinas,FW,475,5,2,3,67.0,1,2,0,,
Ulises Montalvo,Atlético Faro,GK,2714,0,0,0,76.8,0,2,1,73.0,33
Fabián Urrutia,Atlético Faro,GK,540,0,0,0,69.1,1,0,0,62.5,9
Leandro Valcárcel,Atlético Faro,DF,2380,0,2,11,84.4,64,47,3,,
Eloy Ibarrola,Atlético Faro,DF,1282,0,1,4,77.0,36,17,3,,
Eloy Ibarrola,Real Almadra,DF,957,0,0,5,79.9,24,16,1,,
Eloy Ibarrola,TOT,DF,2239,0,1,9,78.2,60,33,4,,
Ciro Almonte,Atlético Faro,DF,1436,0,1,8,76.3,28,13,0,,
Joaquín Olmedo,Atlético Faro,DF,2548,2,1,8,82.5,81,42,6,,
Yago Sobral,Atlético Faro,DF,2465,2,3,17,81.6,65,32,5,,
Leandro Lobato,Atlético Faro,MF,2756,7,4,34,83.0,44,25,3,,
Leandro Almonte,Atlético Faro,MF,1184,1,1,13,82.8,32,14,1,,
Paulo Carvalhal,Atlético Faro,MF,2152,9,5,33,82.3,44,28,3,,
Iker Barragón,Atlético Faro,MF,1465,1,4,15,76.5,30,13,2,,
Ulises Tavira,Atlético Faro,FW,255,0,0,1,69.2,2,1,0,,
Gael Sobral,Atlético Faro,FW,2934,12,8,52,73.6,24,8,1,,
Emilio Sobral,Atlético Faro,FW,1709,3,2,21,77.4,19,7,2,,
Renzo Duarte,Maresol,GK,2989,0,0,1,74.6,3,1,2,77.2,28
Thiago Urrutia,Maresol,GK,270,0,0,0,71.6,0,0,0,87.5,1
Hugo Peñalba,Maresol,DF,2684,0,1,10,78.3,55,31,1,,
Leandro Barragón,Maresol,DF,1395,1,1,5,80.0,33,15,1,,
Emilio Pardal,Maresol,DF,2854,2,3,18,80.0,61,59,5,,
Gael Figueral,Maresol,DF,1886,1,1,12,82.1,34,31,1,,
Leandro Belmonte,Maresol,DF,482,0,0,3,87.3,9,11,0,,
Yago Valcárcel,Maresol,MF,2379,2,8,49,77.7,60,27,2,,
Eloy Lobato,Maresol,MF,1284,4,3,23,77.2,19,16,0,,
Eloy Lobato,CD Salinas,MF,643,5,2,7,82.5,10,1,1,,
Eloy Lobato,TOT,MF,1927,9,5,30,79.0,29,17,1,,
Xabi Duarte,Maresol,MF,2115,4,2,44,83.8,43,28,1,,
Renzo Escalona,Maresol,MF,1982,2,1,41,77.9,26,13,1,,
Matías Jurado,Maresol,FW,1026,5,6,15,69.8,3,2,0,,
Gael Zamarra,Maresol,FW,2916,7,2,34,73.5,22,6,1,,
Iker Cardeal,Maresol,FW,2393,13,9,30,76.6,32,7,0,,
Bento Montalvo,Unión Caleta,GK,2573,0,0,0,66.0,1,0,2,72.6,37
Matías Belmonte,Unión Caleta,DF,1767,2,0,4,87.1,51,23,2,,
Fabián Esteiro,Unión Caleta,DF,1859,2,2,7,82.9,36,31,1,,
Rafa Lacerda,Unión Caleta,DF,2877,0,1,12,81.7,59,43,1,,
Fabián Escalona,Unión Caleta,DF,2611,1,1,14,80.1,31,41,3,,
Eloy Cardeal,Unión Caleta,DF,2998,0,1,19,75.4,33,50,2,,
Vasco Lobato,Unión Caleta,MF,359,1,0,5,78.8,7,3,0,,
Bento Maravilla,Unión Caleta,MF,2787,4,9,58,88.4,74,42,0,,
Ciro Ferrán,Unión Caleta,MF,2060,3,1,31,80.6,42,16,3,,
Yago Esteiro,Unión Caleta,MF,518,1,3,11,83.5,9,2,0,,
Ulises Maravilla,Unión Caleta,FW,1296,5,1,27,70.6,9,6,0,,
Xabi Ibarrola,Unión Caleta,FW,1613,7,2,22,71.9,13,2,5,,
Xabi Maravilla,Unión Caleta,FW,1659,13,3,32,78.8,21,8,0,,
Sindre Aldersund,Unión Caleta,MF,862,2,8,16,80.0,23,16,0,,
Tico Maravel,Maresol,FW,104,2,0,2,74.0,1,0,0,,
