// Courses and marks that several modules' tests share.
import io
import sim
import ./anchors
import ./curve { Anchor, Curve }
import ./inputs { Inputs, PackedInputs, PlainInputs }
import ./keys { Names }
import ./marks { Cohort }
import ./packing { Packing, blank_word }
import ./panel { Action, Decision, Decisions, Seen }
import ./plain { Estimator, Policy }
import ./plain_cohort
import ./report { Counts }
import ./roll { Page, Register, Roll, page_size }
import ./scheme { Component, Course, Paper }
import ./sheet { Sheet }
import ./slots { Slot }
import ./units { Mark, Weight, full_weight, max_mark }

pub const courses_header = "course,top_mark,estimate,min_completed,borderline_margin\n"
pub const weights_header = "course,component,weight\n"
pub const bands_header = "course,band,from\n"
pub const anchors_header = "course,component,version,raw,scaled\n"
pub const marks_header = "student,course,component,version,mark\n"
pub const decisions_header = "student,course,mark,band,decision,award,note\n"

// Adds the last line's ending.
pub fn sheet_of(file: Str, lines: Str) -> Sheet { Sheet.decode(file, concat([lines, "\n"])) }

pub fn anchor_sheet(rows: Str) -> Sheet { sheet_of("anchors.csv", anchors_header + rows) }

pub fn courses_without_papers() -> List<Course> {
  scheme.read_courses(
    sheet_of(
      "courses.csv",
      courses_header + "Maths,100,own_average,50,1\nArt,50,cohort_adjusted,100,0",
    ),
    sheet_of("weights.csv", weights_header + "Maths,exam,60\nMaths,project,40\nArt,folio,100"),
    sheet_of("bands.csv", bands_header + "Maths,fail,0\nMaths,pass,50\nArt,done,0"),
  )
}

pub fn sample_courses() -> List<Course> {
  var courses = courses_without_papers()
  rows = """
    Maths,exam,A,0,0
    Maths,exam,A,80,100
    Maths,exam,B,0,0
    Maths,exam,B,30,50
    Maths,exam,B,70,100
    Maths,project,A,0,0
    Maths,project,A,20,100
    Art,folio,A,0,10
    Art,folio,A,40,50
    """
  anchors.add_papers(edit courses, anchor_sheet(rows))
  courses
}

// A course with a component for each list, which has the full marks of its papers.
pub fn course_out_of(full_marks: [List<Int>]) -> Course {
  share = full_weight / full_marks.size
  var weights = List<Weight>.filled(full_marks.size, share)
  weights[0] = full_weight - share * (full_marks.size - 1)
  Course {
    name: "Long",
    policy: Policy {
      top: 10_000,
      estimator: :cohort_adjusted,
      min_completed: 5000,
      margin: 500,
      weights,
      cutoffs: [0, 5000],
    },
    components: List.filled_by(full_marks.size, at => Component {
      name: "part{at}",
      papers: List.filled_by(full_marks[at].size, version => Paper {
        version: "v{version}",
        curve: Curve.new([
          Anchor { raw: 0, scaled: 0 },
          Anchor { raw: u16(full_marks[at][version]), scaled: 10_000 },
        ]),
      }),
    }),
    bands: ["fail", "pass"],
  }
}

// Every text of up to `most` of these characters.
pub fn all_texts(characters: Str, most: Size) -> List<Text> {
  if most == 0 { return [""] }
  shorter = all_texts(characters, most - 1)
  [""] + characters.char_list().flat_map(first => shorter.map(rest => "{first}{rest}"))
}

// The characters that README.md doesn't allow in an id.
pub fn invisible_chars() -> List<Char> {
  ranges = [
    (0, 0x1f),
    (0x7f, 0x9f),
    (0xa0, 0xa0),
    (0xad, 0xad),
    (0x2000, 0x200f),
    (0x2028, 0x202f),
    (0x205f, 0x206f),
    (0x3000, 0x3000),
    (0xfeff, 0xfeff),
  ]
  ranges.flat_map(((first, last)) => chars_between(first, last))
}

pub fn chars_between(first: Int, last: Int) -> List<Char> {
  List.filled_by(last - first + 1, at => first + at).filter_map(code => Char.of(u32(code)))
}

// Cells that have this character in their text, even after trimming.
pub fn cells_with(char: Char) -> List<Text> {
  if char == '\n' { return [] }
  if char == '\r' { return ["\"7\r7\""] }
  ids = ["{char}", "{char}7", "7{char}", "7{char}7", "Zoë with a long name{char}\u{200b}"]
  ids.filter(id => id.trim() == id).flat_map(id => ["{id}", " {id} ", "\"{id}\""])
}

pub fn invisible_message(char: Char) -> Text {
  "student has an invisible character, U+{Int(char).to_radix(16, 4).upper_ascii()}"
}

pub fn any_blank_cells() -> List<Text> {
  List.filled_by(1 + Sim.below(8), _ => {
    spaces = " ".repeat(sim.one_of([0, 0, 1, 3, 70]))
    if Sim.below(3) == 0 { "\"{spaces}\"" } else { spaces }
  })
}

// Puts blank rows below the first line. No cell may have a line break in it.
pub fn with_blank_rows(text: Str) -> Text {
  var padded = ""
  for line in text.lines() {
    padded.add("{line}\n")
    for _ in 0..Sim.below(3) {
      padded.add(any_blank_cells().join(",") + sim.one_of(["\n", "\r\n"]))
    }
  }

  padded
}

// Favours the ends of the range.
pub fn up_to(high: Int) -> Int {
  sim.one_of([0, high, Sim.below(high + 1), Sim.below(high + 1)])
}

// One slot in `odds` has no mark.
pub fn any_slot(component: Component, odds: Int) -> Slot {
  if Sim.below(odds) == 0 {
    return sim.one_of([slots.excused, slots.excused, slots.excused, slots.absent, slots.missing])
  }

  paper = Sim.below(component.papers.size)
  slots.of_mark(component, paper, u16(up_to(component.papers[paper].curve.full_marks())))
}

fn any_curve(top: Mark) -> Curve {
  scaled = List.filled_by(2 + Sim.below(3), _ => up_to(top)).sorted()
  var anchors = List<Anchor>(), raw = 0
  for mark in scaled {
    anchors.push(Anchor { raw: u16(raw), scaled: mark })
    raw += 1 + Sim.below(9)
  }

  Curve.new(anchors)
}

fn any_weights() -> List<Weight> {
  var weights = List<Weight>(), left = full_weight
  for _ in 0..Sim.below(6) {
    if left == 1 { break }
    weight = 1 + sim.one_of([up_to(left - 2), (left - 2) / 3])
    weights.push(weight)
    left -= weight
  }

  weights + [left]
}

pub fn any_course() -> Course {
  top: Mark = sim.one_of([3, 10_000, max_mark])
  weights = any_weights()
  var cutoffs: List<Mark> = [0]
  for _ in 0..Sim.below(6) { cutoffs.push_unique(up_to(top)) }

  Course {
    name: "any",
    components: weights.map(_ => Component {
      name: "any",
      papers: List.filled_by(1 + Sim.below(3), _ => Paper {
        version: "any",
        curve: any_curve(top),
      }),
    }),
    bands: cutoffs.map(cutoff => "{cutoff}"),
    policy: Policy {
      top,
      estimator: sim.one_of(Estimator.all),
      min_completed: sim.one_of([1, weights[0], 1 + up_to(full_weight - 1)]),
      margin: up_to(top / 3),
      weights,
      cutoffs: cutoffs.sorted(),
    },
  }
}

pub fn any_cohort(course: Course, students: [Text]) -> Cohort {
  columns = course.components.map(component => {
    odds = sim.one_of([1, 3, 3, 8, 8, 100])
    students.map(_ => any_slot(component, odds))
  })

  Cohort { students: copy students, columns }
}

// Most are made on the student's own result, and the rest on someone else's.
pub fn any_decisions(course: Course, cohort: Cohort) -> Decisions {
  outcomes = plain_cohort.outcomes(course, cohort.columns)
  odds = sim.one_of([1, 3, 1000])
  var decisions = Decisions()
  for at, student in reverse cohort.students {
    if Sim.below(odds) > 0 { continue }
    choices: [Action; 2] = match outcomes[sim.one_of([at, at, at, Sim.below(outcomes.size)])] {
      :graded(grade) => {
        seen = Seen { mark: grade.mark, band: course.bands[grade.band] }
        [:confirm(seen), :raise(seen)]
      }
      :review(_) => [:award(up_to(course.policy.top)), :withhold]
    }

    note = sim.one_of(["case ", "a, ", "=", "\"\n"]) + "{at}"
    decisions[student] = Decision { action: sim.one_of(choices), note }
  }

  decisions
}

// Packs cohorts without the reader.
pub fn register_of(courses: [Course], cohorts: [Cohort]) -> Register {
  var names = Names.new(), rolls = List<Roll>()
  for number, cohort in cohorts {
    packing = Packing.of(courses[number]) else panic("the course fits")
    var pages = List<Page>()
    for at, student in cohort.students {
      key = names.add(student) else panic("there are keys left")
      if at % page_size == 0 { pages.grow_by(packing.width, []) }
      edit group = pages.last_items(packing.width)
      for word, edit page in group { page.push(blank_word(key, word)) }
      for component, field in packing.fields {
        group[field.word][at % page_size] |= field.pack(key, cohort.columns[component][at])
      }
    }

    rolls.push(Roll { packing, pages })
  }

  Register { rolls, names }
}

pub fn undecided(courses: [Course], cohorts: [Cohort]) -> PlainInputs {
  Inputs { courses, marks: cohorts, decisions: panel.no_decisions(courses) }
}

pub fn one_course(course: Course, cohort: Cohort, decisions: Decisions) -> PlainInputs {
  Inputs { ..undecided([course], [cohort]), decisions: [decisions] }
}

pub fn with_any_decisions(inputs: PlainInputs) -> PlainInputs {
  (courses, cohorts) = (inputs.courses, inputs.marks)
  Inputs {
    ..inputs,
    decisions: List.filled_by(courses.size, at => any_decisions(courses[at], cohorts[at])),
  }
}

pub fn packed(inputs: PlainInputs) -> PackedInputs {
  register = register_of(inputs.courses, inputs.marks)
  Inputs { courses: inputs.courses, marks: register, decisions: inputs.decisions }
}

// Returns the text of the report that `write` writes, and its counts.
pub fn written(write: fn(fn([u8]) fails io.Error) -> Counts fails io.Error) -> (Text, Counts) {
  var bytes = List<u8>()
  counts = write(piece => bytes.extend(piece))
  (bytes.into_text() else panic("a report is UTF-8"), counts)
}
