// Reads the review panel's decisions.
import csv
import parallel
import ./panel { Action, Decision, Decisions, Seen }
import ./scheme { Course }
import ./sheet { Mistake, Row, Sheet }
import ./units { Mark, parse_hundredths }

// Returns the decisions for each course, or fails with the first mistake in the sheet. Given a
// course's position and some ids, `find_stranger` finds the first of them that isn't in the course.
pub fn read(
  courses: [Course],
  sheet: Sheet,
  find_stranger: pure fn(Size, [Text]) -> Size?,
) -> List<Decisions> {
  var all = panel.no_decisions(courses), lines = courses.map(_ => Map<Text, Int>())
  var mistakes = List<Mistake>()
  sheet.each_row(["student", "course", "mark", "band", "decision", "award", "note"], row => {
    (student, name) = (unguarded(row.student()), unguarded(row.cell("course")))
    number =
      courses.find_where(known => known.name == name) else fail row.mistake(scheme.no_course(name))
    if lines[number].has(student) { fail row.mistake("{student} already has a row for {name}") }
    lines[number][student] = row.line()
    if read_decision(row, courses[number].policy.top) is some(decision) {
      all[number][student] = decision
    }
  }) catch mistake {
    mistakes.push(mistake)
  }

  // A course has no index of its students, so they're all looked for in one pass.
  strangers =
    parallel.filled_by(courses.size, number => find_stranger(number, lines[number].keys()))
  for number, stranger in strangers {
    at = stranger else continue
    message = "there's no student \"{lines[number].key_at(at)}\" in {courses[number].name}"
    mistakes.push(sheet.mistake(lines[number].value_at(at), message))
  }

  if mistakes.min_by(mistake => mistake.line else 0) is some(first) { fail first }
  all
}

// The sheet is made from the review list, where a name that could run as a formula has a ' added.
fn unguarded(name: Str) -> Text { csv.unescape_formula(name) }

// Returns none if the decision is blank.
fn read_decision(row: Row, top: Mark) -> Decision? {
  (word, mark, band) = (row.cell("decision"), read_seen_mark(row), unguarded(row.cell("band")))
  action: Action? = match word {
    "" => none
    "confirm" | "raise" => {
      if mark is not some(saw) or band.is_empty() {
        fail row.mistake("{word} needs the mark and band that the panel saw")
      }

      seen = Seen { mark: saw, band }
      if word == "confirm" { :confirm(seen) } else { :raise(seen) }
    }
    "award" | "withhold" if mark is not none or not band.is_empty() =>
      fail row.mistake("{word} is only for a result with no mark or band")
    "award" => :award(row.mark("award", top))
    "withhold" => :withhold
    else => fail row.mistake("decision must be confirm, raise, award, withhold or blank")
  }

  if word != "award" and not row.cell("award").is_empty() {
    fail row.mistake("award must be blank unless the decision is award")
  }

  Decision { action: try action, note: row.name("note") }
}

// It has no upper limit, since the course's top mark may have come down after the panel met.
fn read_seen_mark(row: Row) -> Int? {
  text = row.cell("mark")
  if text.is_empty() { return none }
  if parse_hundredths(text) is some(mark) and mark >= 0 { return mark }
  fail row.mistake("mark must be blank, or 0 or more with at most two decimal places")
}
