course,band,from
Maths,A,85
Maths,B,70
Maths,C,50
Maths,D,0
English,A,80
English,B,65
English,C,50
English,D,0
