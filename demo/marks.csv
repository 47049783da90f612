student,course,component,version,mark
1001,Maths,algebra,A,56
1001,Maths,calculus,A,44
1001,Maths,project,A,15
1001,English,exam,A,78
1001,English,oral,A,19
1002,Maths,algebra,B,61
1002,Maths,calculus,,excused
1002,Maths,project,A,17
1002,English,exam,A,56
1002,English,oral,,excused
1003,Maths,algebra,B,29
1003,Maths,calculus,A,27
1003,Maths,project,A,10
1003,English,exam,A,34
1003,English,oral,A,17
1004,Maths,algebra,,excused
1004,Maths,calculus,,excused
1004,Maths,project,A,18
1005,Maths,algebra,A,64
1005,Maths,calculus,A,49
1005,Maths,project,,absent
1005,English,exam,A,90
