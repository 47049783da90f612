// Courses and marks that several modules' tests share.
import sim
import ./anchors
import ./curve { Anchor, Curve }
import ./plain { Policy }
import ./scheme { Component, Course, Paper }
import ./sheet { Sheet }
import ./slots { Slot }
import ./units { Weight, full_weight }

pub fn anchor_sheet(rows: Str) -> Sheet {
  Sheet { file: "anchors.csv", text: "course,component,version,raw,scaled\n{rows}" }
}

pub fn courses_without_papers() -> List<Course> {
  courses = """
    course,top_mark,estimate,min_completed,borderline_margin
    Maths,100,own_average,50,1
    Art,50,cohort_adjusted,100,0
    """
  scheme.read_courses(
    Sheet { file: "courses.csv", text: courses },
    Sheet {
      file: "weights.csv",
      text: "course,component,weight\nMaths,exam,60\nMaths,project,40\nArt,folio,100",
    },
    Sheet { file: "bands.csv", text: "course,band,from\nMaths,fail,0\nMaths,pass,50\nArt,done,0" },
  )
}

pub fn sample_courses() -> List<Course> {
  var courses = courses_without_papers()
  rows = """
    Maths,exam,A,0,0
    Maths,exam,A,80,100
    Maths,exam,B,0,0
    Maths,exam,B,30,50
    Maths,exam,B,70,100
    Maths,project,A,0,0
    Maths,project,A,20,100
    Art,folio,A,0,10
    Art,folio,A,40,50
    """
  anchors.add_papers(edit courses, anchor_sheet(rows))
  courses
}

// A course with a component for each list, which has the full marks of its papers.
pub fn course_out_of(full_marks: [List<Int>]) -> Course {
  share = full_weight / full_marks.size
  var weights = List<Weight>.filled(full_marks.size, share)
  weights[0] = full_weight - share * (full_marks.size - 1)
  Course {
    name: "Long",
    policy: Policy {
      top: 10_000,
      estimator: :cohort_adjusted,
      min_completed: 5000,
      margin: 500,
      weights,
      cutoffs: [0, 5000],
    },
    components: List.filled_by(full_marks.size, at => Component {
      name: "part{at}",
      papers: List.filled_by(full_marks[at].size, version => Paper {
        version: "v{version}",
        curve: Curve.new([
          Anchor { raw: 0, scaled: 0 },
          Anchor { raw: u16(full_marks[at][version]), scaled: 10_000 },
        ]),
      }),
    }),
    bands: ["fail", "pass"],
  }
}

// Favours the ends of the range.
pub fn up_to(high: Int) -> Int {
  sim.one_of([0, high, Sim.below(high + 1), Sim.below(high + 1)])
}

// One slot in `odds` has no mark.
pub fn any_slot(component: Component, odds: Int) -> Slot {
  if Sim.below(odds) == 0 {
    return sim.one_of([slots.excused, slots.excused, slots.excused, slots.absent, slots.missing])
  }

  paper = Sim.below(component.papers.size)
  slots.of_mark(component, paper, u16(up_to(component.papers[paper].curve.full_marks())))
}
