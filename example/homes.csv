id,address,estate,rooms,rent,step_free,vacant_from,repaint_days
B-01,"Birkevej 1, st. tv",Birkeparken,2,5400,yes,,
B-02,"Birkevej 1, 2. th",Birkeparken,3,7100,no,,
B-03,"Birkevej 5, 1. tv",Birkeparken,4,8900,no,,21
B-04,Birkevej 12,Birkeparken,5,11200,yes,2027-03-01,
B-05,"Birkevej 7, 3. mf",Birkeparken,1,3600,no,,
S-01,"Søgade 3, st.",Søhusene,2,5900,yes,2027-04-01,7
S-02,"Søgade 3, 2. tv",Søhusene,3,7600,no,,
S-03,"Søgade 8, 1. th",Søhusene,4,9400,no,,
M-01,"Møllevænget 20, 1.",Møllegården,2,4900,no,,
M-02,"Møllevænget 22, 4.",Møllegården,1,3300,no,,
