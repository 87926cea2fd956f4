variety,seeds,reference
Sahel,200,yes
PI-1,45,
PI-2,20,
PI-3,25,
