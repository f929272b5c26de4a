time,action,tool,object,property,value,shape
2027-01-04 09:00:00,create,Floor Slab,Slab,,,area 0 0 8 0 8 5 0 5
2027-01-04 09:00:40,create,Wall,Wall 1,,,wall 5 0 0 0 0 5 8 5 8 0 6 0
2027-01-04 09:01:00,edit,Properties,Wall 1,height,240 cm
2027-01-04 09:01:30,edit,Properties,Wall 1,height,270 cm
2027-01-04 09:01:40,undo
2027-01-04 09:01:50,redo
2027-01-04 09:02:50,create,Stair Sketch,Stair 1,,,line 1 1 2 1 2 4 1 4 1 1; line 1 2 2 2; line 1 3 2 3
2027-01-04 09:03:15,edit,Railing,Stair 1,rail height,90 cm
2027-01-04 09:03:25,undo
2027-01-04 09:03:35,undo
2027-01-04 09:04:55,create,Stair Sketch,Stair 2,,,line 3 2 6 2 6 3 3 3 3 2; line 4 2 4 3; line 5 2 5 3
2027-01-04 09:05:30,edit,Railing,Stair 2,rail height,100 cm
2027-01-04 09:05:45,delete,Delete,Stair 2
2027-01-04 09:06:35,create,Stair Sketch,Stair 3,,,line 5 5 5 4 8 4; line 6 4 6 5; line 7 4 7 5
2027-01-04 11:06:35,create,Door,Door 1,,,line 5 0 5 1 5.7 0.7 6 0
2027-01-04 11:06:45,undo
2027-01-04 11:07:30,create,Door,Door 2,,,line 5 0 5 -1 5.7 -0.7 6 0
