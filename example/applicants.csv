id,name,since,people,lives_in,groups,min_rooms,max_rooms,max_rent,estates,step_free
101,Familien Holm,2012-05-14,5,B-03,children,5,,12000,,
102,Amina og Yusuf Demir,2016-09-01,4,B-02,children,4,,9500,Birkeparken,
103,Mette og Jonas Krogh,2018-02-20,3,M-01,children,3,3,7800,,
104,Freja Lund,2021-08-09,2,M-02,,2,2,5000,,
105,Oskar Bech,2023-01-16,1,,,,2,4000,,
106,Inger Mortensen,1998-11-02,1,S-03,,2,2,6500,Søhusene,yes
107,Familien Nguyen,2014-03-27,5,S-02,children,4,5,11500,,
108,Karim Haddad,2019-06-11,2,B-05,,2,3,7700,,
109,Sofie Aagaard,2009-10-30,2,,,2,3,8000,,
110,Poul Erik Juhl,2025-04-04,1,,urgent,1,1,3400,Møllegården,
111,Familien Østergaard,2015-01-22,4,,children,3,,12000,,
112,Lærke Thomsen,2024-07-19,1,,,,,5000,,
113,Bodil og Svend Friis,2003-12-05,2,,,2,3,7000,"Søhusene, Birkeparken",yes
