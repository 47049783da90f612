course,component,weight
Maths,algebra,40
Maths,calculus,35
Maths,project,25
English,exam,60
English,oral,40
