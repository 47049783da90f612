course,component,version,raw,scaled
Maths,algebra,A,0,0
Maths,algebra,A,40,50
Maths,algebra,A,80,100
Maths,algebra,B,0,0
Maths,algebra,B,30,50
Maths,algebra,B,60,85
Maths,algebra,B,80,100
Maths,calculus,A,0,0
Maths,calculus,A,27,50
Maths,calculus,A,60,100
Maths,project,A,0,0
Maths,project,A,20,100
English,exam,A,0,0
English,exam,A,45,50
English,exam,A,100,100
English,oral,A,0,0
English,oral,A,25,100
