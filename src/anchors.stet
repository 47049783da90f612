// Reads anchor points into the courses' papers.
import ./curve { Anchor, Curve, Flaw }
import ./scheme { Course, Paper }
import ./sheet { Sheet }
import ./slots
import ./units { Raw }

// A paper, with the positions of its course and component.
type Placed { course: Size, component: Size, paper: Paper }

pub fn add_papers(edit courses: [Course], sheet: Sheet) {
  // Every raw mark on every paper has a slot.
  claim if succeeds {
    every course in courses {
      every component in course.components { slots.after(component.papers) <= slots.max_count }
    }
  }

  for placed in read_papers(courses, sheet) {
    courses[placed.course].components[placed.component].papers.push(placed.paper)
  }

  for course in courses {
    if course.components.first_where(known => slots.count(known) > slots.max_count) is some(full) {
      fail sheet.mistake(
        none,
        "the papers of {course.name} {full.name} have too many raw marks between them",
      )
    }
  }
}

// Replaces the curve of each paper that the sheet names. A paper's full marks can't change, so raw
// marks that were read for the old courses fit the new ones.
pub fn revised(courses: [Course], sheet: Sheet) -> List<Course> {
  claim if succeeds { differ_only_in_anchors(courses, result) }

  // No part of the revision is left out.
  claim if succeeds {
    read_papers(courses, sheet) returns all and every placed in all { placed.is_in(result) }
  }

  var changed = copy courses
  for placed in read_papers(courses, sheet) {
    course = courses[placed.course]
    title = course.paper_title(placed.component, placed.paper.version)
    edit paper = changed[placed.course].components[placed.component].papers.first_where(
      known => known.version == placed.paper.version
    ) else fail sheet.mistake(none, "{title} has no anchors to revise")
    if placed.paper.curve.full_marks() != paper.curve.full_marks() {
      fail sheet.mistake(
        none,
        "{title} is out of {paper.curve.full_marks()}, so its last anchor must be there",
      )
    }

    paper = placed.paper
  }

  changed
}

spec fn Placed.is_in(self, courses: [Course]) -> Bool {
  courses.get(@course) is some(course)
    and course.components.get(@component) is some(component)
    and component.papers.has(@paper)
}

spec fn Placed.address(self) -> (Size, Size, Text) { (@course, @component, @paper.version) }

// So a slot means the same paper and raw mark in both, and a band has the same name and cutoff.
spec fn differ_only_in_anchors(before: [Course], after: [Course]) -> Bool {
  before.size == after.size and every number, was in before {
    now = after[number]
    now.name == was.name
      and now.policy == was.policy
      and now.bands == was.bands
      and every at, component in was.components {
        now.components[at].name == component.name
          and have_same_papers(component.papers, now.components[at].papers)
      }
  }
}

spec fn have_same_papers(before: [Paper], after: [Paper]) -> Bool {
  before.size == after.size and every at, was in before {
    after[at].version == was.version and after[at].curve.full_marks() == was.curve.full_marks()
  }
}

fn read_papers(courses: [Course], sheet: Sheet) -> List<Placed> {
  claim if succeeds {
    every j in 0..result.size {
      every i in 0..j { result[i].address() != result[j].address() }
    }
  }

  var points = Map<(Size, Size, Text), List<(Anchor, Int)>>()
  sheet.each_row(["course", "component", "version", "raw", "scaled"], row => {
    course = courses.find_where(known => known.name == row.cell("course"))
      else fail row.mistake(scheme.no_course(row.cell("course")))
    component = courses[course].find_component(row.cell("component"))
      else fail row.mistake(courses[course].no_component(row.cell("component")))
    raw = units.parse_raw(row.cell("raw"))
      else fail row.mistake("raw must be a whole number from 0 to {Raw.max_value()}")
    anchor = Anchor { raw, scaled: row.mark("scaled", courses[course].policy.top) }
    points.get_or_insert((course, component, row.name("version")), []).push((anchor, row.line()))
  })

  points.map(((course, component, version), rows) => {
    curve = Curve.new(rows.map(row => row.0).sorted_by(anchor => anchor.raw)) catch flaw {
      title = courses[course].paper_title(component, version)
      fail sheet.mistake(line_at_fault(flaw, rows), "{title} {describe(flaw)}")
    }

    Placed { course, component, paper: Paper { version, curve } }
  })
}

fn line_at_fault(flaw: Flaw, rows: [(Anchor, Int)]) -> Int? {
  match flaw {
    :too_few | :no_zero => none
    :repeated(raw) | :falls(raw) => rows.last_where(row => row.0.raw == raw).map(row => row.1)
  }
}

fn describe(flaw: Flaw) -> Text {
  match flaw {
    :too_few => "needs at least two anchors"
    :no_zero => "needs an anchor at a raw mark of 0"
    :repeated(raw) => "has two anchors at a raw mark of {raw}"
    :falls(raw) => "would scale a raw mark of {raw} below a lower one"
  }
}
