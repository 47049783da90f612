// A worked explanation of one student's results, which they can check with a calculator.
part proofs/explain

import parallel
import printf
import ./curve { Curve }
import ./inputs { PackedInputs, PlainInputs }
import ./panel { Decision, Decisions, Issued, Ruling, Standing }
import ./plain { Grade, Part }
import ./plain_cohort
import ./precision { Precision }
import ./roll { Roll, finds_slot, locates, word_at }
import ./rules
import ./scheme { Component, Course }
import ./slots { Slot }
import ./units { Mark, Raw, divide_rounded, show }
import ./vector_grade { Grader }

// Returns none if the student is in no course.
pub fn explain(inputs: PackedInputs, student: Str, precision: Precision) -> Text? {
  key = try inputs.marks.names.find(student)
  join(parallel.filled_by(inputs.courses.size, number => {
    (course, roll) = (inputs.courses[number], inputs.marks.rolls[number])
    (group, at) = try roll.find(key)
    own = roll.slots(roll.group(group), at)
    parts = parts_of(course, roll, group, at, own)
    if plain.grade(course.policy, parts)
        != Grader.new(course, roll).grade(roll.group(group)).outcome(at) {
      panic("the working doesn't match the student's result")
    }

    section(student, course, own, parts, inputs.decisions[number], precision)
  }))
}

// The working starts from the same marks and means as the student's result in a report.
fn parts_of(course: Course, roll: Roll, group: Size, at: Size, own: [Slot]) -> List<Part> {
  proved require group < roll.group_count(), at < roll.page(group, 0).size
  proved require own
    == roll.packing.fields.map(field => field.slot(word_at(roll.pages_of(group), field.word, at)))
  spec student = roll.sizes()[..group].sum() + at
  claim if roll.is_level() {
    result == rules.parts_of(course, roll.all_columns(), student)
  }

  proof locates(roll.sizes(), group, at)
  prove every number, field in roll.packing.fields {
    not roll.is_level() or roll.column(field).get(student) == own[number]
  } by {
    finds_slot(roll, field, student)
  }

  plain_cohort.parts(course, own, baselines(course, roll))
}

// The same, from marks that weren't packed.
pub fn explain_plainly(inputs: PlainInputs, student: Str, precision: Precision) -> Text? {
  join(List.filled_by(inputs.courses.size, number => {
    (course, cohort) = (inputs.courses[number], inputs.marks[number])
    at = try cohort.students.find_where(known => known == student)
    own = cohort.columns.map(column => column[at])
    parts = plain_cohort.parts(course, own, plain_cohort.baselines(course, cohort.columns))
    section(student, course, own, parts, inputs.decisions[number], precision)
  }))
}

fn join(sections: [Text?]) -> Text? {
  found = sections.filter_map(text => text)
  if found.is_empty() { none } else { found.join("\n") }
}

// Counts the students in each slot, so that it's scaled just once. That's apart from the vector
// code, which the working is a check on.
fn baselines(course: Course, roll: Roll) -> List<Mark?> {
  claim result.size == course.components.size
  claim every at, component in course.components {
    result[at] == rules.baseline(
      course.policy.estimator,
      component.papers,
      roll.all_columns().get(at) else [],
    )
  }

  if course.policy.estimator is :own_average { return course.components.map(_ => 0) }
  parallel.filled_by(course.components.size, at => cohort_mean(course.components[at], roll, at))
}

fn cohort_mean(component: Component, roll: Roll, at: Size) -> Mark? {
  spec column = roll.all_columns().get(at) else []
  claim result == rules.baseline(:cohort_adjusted, component.papers, column)

  var total = 0, sat = 0
  tally = roll.tally(at, slots.count(component))
  for slot, students in tally {
    invariant (total, sat) == sums_below(component, column, slot)

    proof adds_slot(component, column, slot)
    if students > 0 and plain_cohort.work(component, Slot(slot)) is :sat(mark) {
      total += students * mark
      sat += students
    }
  }

  proof covers_column(component, column, tally.size)
  if sat == 0 { none } else { Mark(divide_rounded(total, sat)) }
}

fn section(
  student: Str,
  course: Course,
  own: [Slot],
  parts: [Part],
  decisions: Decisions,
  precision: Precision,
) -> Text {
  lines: List<Text> = ["Student {student}, {course.name}"]
    + working(course, own, parts, decisions.get(student), precision)
  lines.map(line => "{printf.replace_control_chars(line)}\n").join("")
}

fn working(
  course: Course,
  own: [Slot],
  parts: [Part],
  decision: Decision?,
  precision: Precision,
) -> List<Text> {
  // The last line has the text that a report prints for the final mark.
  claim if precision is :whole and final_mark(course, own, parts, decision) is some(issued) {
    result.last()?.bytes
      == "  Whole mark: "
        + precision.written(precision.rounded(course.policy, issued.mark, issued.band))
  }

  outcome = plain.grade(course.policy, parts)
  var lines = List<Text>()
  for at, component in course.components {
    add_component(edit lines, component, parts[at], own[at])
  }

  completed = percent(plain.completed_weight(parts))
  lines.push(
    "  Completed: {completed}, and at least {percent(course.policy.min_completed)} is needed"
  )
  if outcome is :graded(Grade { is_estimated: true, .. }) | :review(:no_estimate) {
    add_estimates(edit lines, course, parts)
  }

  match outcome {
    :graded(grade) => add_grade(edit lines, course, parts, grade)
    :review(reason) => lines.push("  Sent to review, with no mark or band: {reason.text}")
  }

  standing = Standing { outcome, ruling: decision.map(made => made.apply(course, own, outcome)) }
  if standing.ruling is some(ruling) { lines.push(panel_line(course, ruling)) }
  if precision is :whole and standing.issued() is some(issued) {
    lines.push("  Whole mark: {precision.text(course.policy, issued.mark, issued.band)}")
  }

  lines
}

spec fn final_mark(course: Course, own: [Slot], parts: [Part], decision: Decision?) -> Issued? {
  outcome = plain.grade(course.policy, parts)
  Standing { outcome, ruling: decision.map(made => made.apply(course, own, outcome)) }.issued()
}

fn panel_line(course: Course, ruling: Ruling) -> Text {
  effect: Text = match ruling.effect {
    :issued(status, issued) =>
      "{status.name}, {show(issued.mark)}, band {course.bands[issued.band]}"
    :withheld => "withheld"
    :lapsed => "lapsed"
  }

  "  Panel: {effect} ({ruling.note})"
}

fn percent(weight: Int) -> Text { "{show(weight).without_trailing_zeros()}%" }

fn add_component(edit lines: List<Text>, component: Component, part: Part, slot: Slot) {
  title = "  {component.name}, worth {percent(part.weight)}"
  match slots.entry(component, slot) {
    :missing => lines.push("{title}: no mark was supplied")
    :excused => lines.push("{title}: excused absence")
    :absent => lines.push("{title}: absent without an excuse, which counts as 0.00")
    :sat(at, raw) => {
      paper = component.papers[at]
      lines.push("{title}: {raw} out of {paper.curve.full_marks()} on version {paper.version}")
      add_scaling(edit lines, paper.curve, raw)
    }
  }
}

fn add_scaling(edit lines: List<Text>, curve: Curve, raw: Raw) {
  end = curve.line_end(raw)
  (low, high) = (curve.anchors[end - 1], curve.anchors[end])
  scaled = show(curve.scale(raw))
  if raw == low.raw or raw == high.raw {
    lines.push("    {raw} is an anchor, and scales to {scaled}")
    return
  }

  (from, to) = (show(low.scaled), show(high.scaled))
  lines.push("    between the anchors {low.raw} -> {from} and {high.raw} -> {to}")
  lines.push(
    "    scaled: {from} + ({to} - {from}) x {raw - low.raw}/{high.raw - low.raw} = {scaled}"
  )
}

fn add_estimates(edit lines: List<Text>, course: Course, parts: [Part]) {
  if plain.has_both_absences(parts) {
    lines.push("  No estimate is made, since there's also an absence with no excuse")
    return
  }

  is_adjusted = course.policy.estimator is :cohort_adjusted
  terms = parts.filter_map(part => {
    :sat(mark) = part.work else return none
    from = try part.baseline
    amount = if is_adjusted { "({show(mark)} - {show(from)})" } else { show(mark) }
    "{amount} x {percent(part.weight)}"
  })

  lead = plain.lead(parts)
  title = if is_adjusted { "Lead over the cohort's means" } else { "Average of completed work" }
  lines.push(
    "  {title}: ({terms.join(" + ")}) / {percent(plain.completed_weight(parts))} = {show(lead)}"
  )
  for at, part in parts {
    if part.work is :excused {
      lines.push("  Estimate for {course.components[at].name}: {estimate_text(course, part, lead)}")
    }
  }
}

fn estimate_text(course: Course, part: Part, lead: Int) -> Text {
  from = part.baseline else return "none, since nobody sat it"
  sum = match course.policy.estimator {
    :own_average => "that average, {show(lead)}"
    :cohort_adjusted => {
      sign = if lead < 0 { "-" } else { "+" }
      "{show(from)} (the cohort's mean) {sign} {show(lead.abs())} = {show(from + lead)}"
    }
  }

  top = course.policy.top
  capped = if from + lead > top { "{sum}, capped at {show(top)}" } else { sum }
  if plain.estimate(part, lead, top) is not none { return capped }
  if part.floor == 0 {
    return "{capped}, which isn't used, since it isn't above zero"
  }

  "{capped}, which isn't used, since a raw 0 can scale to {show(part.floor)}"
}

fn add_grade(edit lines: List<Text>, course: Course, parts: [Part], grade: Grade) {
  lead = plain.lead(parts)
  terms = parts.map(part => {
    mark = plain.counted(part, lead, course.policy.top) else panic("a graded part has a mark")
    "{show(mark)} x {percent(part.weight)}"
  })

  cutoffs = course.policy.cutoffs
  lines.push("  Mark: {terms.join(" + ")} = {show(grade.mark)}")
  lines.push("  Band: {course.bands[grade.band]}, which starts at {show(cutoffs[grade.band])}")
  if grade.is_borderline {
    next = grade.band + 1
    short_by = show(cutoffs[next] - grade.mark)
    lines.push("  Borderline: {short_by} short of {course.bands[next]}, so it's listed for review")
  }
}
