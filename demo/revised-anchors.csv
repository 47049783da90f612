course,component,version,raw,scaled
Maths,algebra,B,0,0
Maths,algebra,B,28,50
Maths,algebra,B,64,85
Maths,algebra,B,80,100
