part,grade,section,length,quantity
frame,E250,flat 50x10,1200,6
brace,E250,flat 50x10,450,2
tine,EN8,round 25,300,8
