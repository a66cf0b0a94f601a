order,item,min,max
Breakfast,kg,1000,1040
Breakfast,strength,7.5,8.5
Breakfast,brightness,6,
Breakfast,Assam %,40,70
Afternoon,kg,600,630
Afternoon,strength,6,7
Afternoon,brightness,7.5,
Afternoon,Malawi %,,10
