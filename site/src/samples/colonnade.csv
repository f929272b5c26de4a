time,action,tool,object,batch,shape
2027-01-04 09:00:00,create,Floor Slab,Terrace,,area 0 0 12 0 12 5 0 5 0 0
2027-01-04 09:01:10,create,Array,Column 1,a,wall 0.8 3.8 1.2 3.8 1.2 4.2 0.8 4.2 0.8 3.8
2027-01-04 09:01:10,create,Array,Column 2,a,wall 5.8 3.8 6.2 3.8 6.2 4.2 5.8 4.2 5.8 3.8
2027-01-04 09:01:10,create,Array,Column 3,a,wall 10.8 3.8 11.2 3.8 11.2 4.2 10.8 4.2 10.8 3.8
2027-01-04 09:01:40,undo
2027-01-04 09:02:40,create,Array,Column 4,b,wall 0.8 2.3 1.2 2.3 1.2 2.7 0.8 2.7 0.8 2.3
2027-01-04 09:02:40,create,Array,Column 5,b,wall 4.1 2.3 4.5 2.3 4.5 2.7 4.1 2.7 4.1 2.3
2027-01-04 09:02:40,create,Array,Column 6,b,wall 7.5 2.3 7.9 2.3 7.9 2.7 7.5 2.7 7.5 2.3
2027-01-04 09:02:40,create,Array,Column 7,b,wall 10.8 2.3 11.2 2.3 11.2 2.7 10.8 2.7 10.8 2.3
2027-01-04 09:03:05,undo
2027-01-04 09:04:30,create,Array,Column 8,c,wall 0.8 0.8 1.2 0.8 1.2 1.2 0.8 1.2 0.8 0.8
2027-01-04 09:04:30,create,Array,Column 9,c,wall 2.8 0.8 3.2 0.8 3.2 1.2 2.8 1.2 2.8 0.8
2027-01-04 09:04:30,create,Array,Column 10,c,wall 4.8 0.8 5.2 0.8 5.2 1.2 4.8 1.2 4.8 0.8
2027-01-04 09:04:30,create,Array,Column 11,c,wall 6.8 0.8 7.2 0.8 7.2 1.2 6.8 1.2 6.8 0.8
2027-01-04 09:04:30,create,Array,Column 12,c,wall 8.8 0.8 9.2 0.8 9.2 1.2 8.8 1.2 8.8 0.8
2027-01-04 09:04:30,create,Array,Column 13,c,wall 10.8 0.8 11.2 0.8 11.2 1.2 10.8 1.2 10.8 0.8
2027-01-04 09:05:15,delete,Delete,Column 10,d
2027-01-04 09:05:15,delete,Delete,Column 11,d
2027-01-04 09:06:00,create,Beam,Beam 1,,line 1 1 11 1
