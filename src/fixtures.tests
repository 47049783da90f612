// A small scheme that several modules' tests share.
import ./anchors
import ./scheme { Course }
import ./sheet { Sheet }

pub fn anchor_sheet(rows: Str) -> Sheet {
  Sheet { file: "anchors.csv", text: "course,component,version,raw,scaled\n{rows}" }
}

pub fn courses_without_papers() -> List<Course> {
  courses = """
    course,top_mark,estimate,min_completed,borderline_margin
    Maths,100,own_average,50,1
    Art,50,cohort_adjusted,100,0
    """
  scheme.read_courses(
    Sheet { file: "courses.csv", text: courses },
    Sheet {
      file: "weights.csv",
      text: "course,component,weight\nMaths,exam,60\nMaths,project,40\nArt,folio,100",
    },
    Sheet { file: "bands.csv", text: "course,band,from\nMaths,fail,0\nMaths,pass,50\nArt,done,0" },
  )
}

pub fn sample_courses() -> List<Course> {
  var courses = courses_without_papers()
  rows = """
    Maths,exam,A,0,0
    Maths,exam,A,80,100
    Maths,exam,B,0,0
    Maths,exam,B,30,50
    Maths,exam,B,70,100
    Maths,project,A,0,0
    Maths,project,A,20,100
    Art,folio,A,0,10
    Art,folio,A,40,50
    """
  anchors.add_papers(edit courses, anchor_sheet(rows))
  courses
}
