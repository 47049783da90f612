student,course,mark,band,status,reason,next_band,short_by,decision,award,note
1003,Maths,49.33,D,graded,borderline,C,0.67,raise,,script re-read
1004,Maths,,,review,too little completed work,,,award,62.5,trial exam in term 3
1003,English,49.87,D,graded,borderline,C,0.13,confirm,,matches school rank
1005,English,,,review,a mark is missing,,,withhold,,left the course
