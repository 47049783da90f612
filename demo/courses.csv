course,top_mark,estimate,min_completed,borderline_margin
Maths,100,own_average,50,1
English,100,cohort_adjusted,60,0.5
