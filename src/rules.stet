// README.md's "How a result is worked out", as definitions for claims. None of this is compiled.
// The plain version and the vector code are each proved to follow it, so it calls neither.
import ./plain { Estimator, Grade, Outcome, Part, Policy, Reason, Work }
import ./scheme { Course, Paper }
import ./slots { Slot }
import ./units { Mark, Raw, Weight, full_weight, max_mark, nearest }

// What a slot counts as, in a component with these papers. A raw mark goes on its own paper's
// curve.
pub spec fn work_in(papers: [Paper], slot: Int) -> Work {
  claim 0 <= earned(result) <= max_mark

  if slot == slots.excused { return :excused }
  if slot == slots.absent { return :absent }
  last = papers.last() else return :missing
  earlier = papers[..papers.size - 1]
  raw = slot - slots.after(earlier)
  if 0 <= raw <= last.curve.full_marks() {
    :sat(last.curve.scale(Raw(raw)))
  } else {
    work_in(earlier, slot)
  }
}

pub proof fn scales_on_own_paper(papers: [Paper], paper: Int, raw: Raw) {
  require 0 <= paper < papers.size, raw <= papers[paper].curve.full_marks()
  claim work_in(papers, slots.after(papers[..paper]) + raw) == :sat(papers[paper].curve.scale(raw))

  if paper < papers.size - 1 { scales_on_own_paper(papers[..papers.size - 1], paper, raw) }
}

pub proof fn is_missing_otherwise(papers: [Paper], slot: Int) {
  require slot == slots.missing or slot >= slots.after(papers)
  claim work_in(papers, slot) == :missing

  if papers.size > 0 { is_missing_otherwise(papers[..papers.size - 1], slot) }
}

// An absence of any kind has no mark of its own.
pub spec fn earned(work: Work) -> Int {
  if work is :sat(mark) { mark } else { 0 }
}

pub spec fn completed(parts: [Part]) -> Int {
  parts.sum(part => if part.work is :sat(_) { part.weight } else { 0 })
}

pub spec fn lead_total(parts: [Part]) -> Int {
  parts.sum(part => {
    if part.work is :sat(mark) { part.weight * (mark - (part.baseline else 0)) } else { 0 }
  })
}

// The weighted average of the student's lead over the baselines, in the components that they sat.
pub spec fn lead(parts: [Part]) -> Int {
  if completed(parts) > 0 { nearest(lead_total(parts), completed(parts)) } else { 0 }
}

// This is 0 if there's no estimate.
pub spec fn estimate(part: Part, student_lead: Int, top: Int) -> Int {
  from = part.baseline else return 0
  capped = min(from + student_lead, top)
  if capped > part.floor { capped } else { 0 }
}

pub spec fn counted(part: Part, student_lead: Int, top: Int) -> Int {
  if part.work is :excused { estimate(part, student_lead, top) } else { earned(part.work) }
}

pub spec fn total(parts: [Part], student_lead: Int, top: Int) -> Int {
  parts.sum(part => part.weight * counted(part, student_lead, top))
}

pub spec fn has_missing(parts: [Part]) -> Bool { parts.any(part => part.work is :missing) }

pub spec fn has_excused(parts: [Part]) -> Bool { parts.any(part => part.work is :excused) }

pub spec fn has_absent(parts: [Part]) -> Bool { parts.any(part => part.work is :absent) }

pub spec fn lacks_estimate(parts: [Part], student_lead: Int, top: Int) -> Bool {
  parts.any(part => part.work is :excused and estimate(part, student_lead, top) == 0)
}

pub spec fn reason_for_review(policy: Policy, parts: [Part]) -> Reason? {
  if has_missing(parts) { return :missing_mark }
  if completed(parts) < policy.min_completed { return :too_little }
  if has_excused(parts) and has_absent(parts) { return :no_estimate }
  if lacks_estimate(parts, lead(parts), policy.top) { :no_estimate } else { none }
}

// The mark reaches this band and no higher one.
pub spec fn is_in_band(cutoffs: [Mark], mark: Int, band: Int) -> Bool {
  0 <= band < cutoffs.size and every at in 0..cutoffs.size { (cutoffs[at] <= mark) == (at <= band) }
}

pub spec fn is_borderline(cutoffs: [Mark], margin: Int, mark: Int) -> Bool {
  cutoffs.any(cutoff => mark < cutoff <= mark + margin)
}

pub spec fn is_outcome(policy: Policy, parts: [Part], outcome: Outcome) -> Bool {
  match outcome {
    :review(reason) => reason_for_review(policy, parts) == reason
    :graded(grade) => reason_for_review(policy, parts) is none
      and grade.mark == nearest(total(parts, lead(parts), policy.top), full_weight)
      and is_in_band(policy.cutoffs, grade.mark, grade.band)
      and grade.is_estimated == has_excused(parts)
      and grade.is_borderline == is_borderline(policy.cutoffs, policy.margin, grade.mark)
  }
}

// `review` lists the results with no mark, and the borderline ones.
pub spec fn needs_review(outcome: Outcome) -> Bool {
  if outcome is :graded(grade) { grade.is_borderline } else { true }
}

// `compare` lists those with another band. Going to review, or coming back from it, counts.
pub spec fn changes_band(before: Outcome, after: Outcome) -> Bool {
  match (before, after) {
    (:graded(was), :graded(now)) => was.band != now.band
    (:review(_), :review(_)) => false
    (:graded(_), :review(_)) | (:review(_), :graded(_)) => true
  }
}

// So any two pieces of code that follow the rules agree.
pub proof fn allow_one_outcome(policy: Policy, parts: [Part], one: Outcome, other: Outcome) {
  require is_outcome(policy, parts, one), is_outcome(policy, parts, other)
  claim one == other

  if one is :graded(first) and other is :graded(second) {
    prove policy.cutoffs[first.band] <= first.mark and policy.cutoffs[second.band] <= first.mark
  }
}

// `works` has each student's work in one component.
pub spec fn cohort_mean(works: [Work]) -> Mark? {
  sat = works.count(work => work is :sat(_))
  total = works.sum(work => earned(work))
  prove 0 <= total <= max_mark * sat
  if sat > 0 { nearest(total, sat) } else { none }
}

// What a component's marks are measured from in an estimate. `column` has every student's slot.
pub spec fn baseline(estimator: Estimator, papers: [Paper], column: [Slot]) -> Mark? {
  match estimator {
    :own_average => 0
    :cohort_adjusted => cohort_mean(column.map(slot => work_in(papers, slot)))
  }
}

// An estimate has to be above this, in a component with these papers.
pub spec fn floor_of(papers: [Paper]) -> Mark {
  claim every paper in papers { paper.curve.scale(0) <= result }
  claim result == 0 or any paper in papers { paper.curve.scale(0) == result }

  last = papers.last() else return 0
  max(floor_of(papers[..papers.size - 1]), last.curve.scale(0))
}

// A component that a student sat always has a mean, so the 0 here is never used.
pub spec fn part_of(weight: Weight, work: Work, from: Mark?, floor: Mark) -> Part {
  claim result.weight == weight and result.work == work and result.floor == floor

  Part { weight, work, baseline: if work is :sat(_) { from else 0 } else { from }, floor }
}

// One student's parts. `columns` has every student's slot in each component.
pub spec fn parts_of(course: Course, columns: [List<Slot>], student: Int) -> [Part] {
  claim result.size == course.components.size
  claim every at, component in course.components { result[at].floor == floor_of(component.papers) }

  range_list(0, course.components.size).map(at => {
    (papers, column) = (course.components[at].papers, columns.get(at) else [])
    part_of(
      course.policy.weights[at],
      work_in(papers, column.get(student) else slots.missing),
      baseline(course.policy.estimator, papers, column),
      floor_of(papers),
    )
  })
}

// In a result that has a mark, an excused absence counts for more than scoring nothing would, on
// any version of that component.
pub proof fn estimate_beats_raw_zero(
  course: Course,
  columns: [List<Slot>],
  student: Int,
  grade: Grade,
) {
  spec parts = parts_of(course, columns, student)

  require is_outcome(course.policy, parts, :graded(grade))

  claim every at, component in course.components {
    every paper in component.papers {
      if parts[at].work is :excused {
        counted(parts[at], lead(parts), course.policy.top) > paper.curve.scale(0)
      }
    }
  }
}

// A student who gets a mark despite skipping work would get at least that by sitting it, however
// badly they did, and whatever that did to the cohort's means.
pub proof fn skipping_never_beats_sitting(
  policy: Policy,
  skipped: [Part],
  grade: Grade,
  sat: [Part],
  outcome: Outcome,
) {
  require skipped.size == sat.size, skipped.any(part => part.work is :absent)
  require every at, part in skipped {
    part.weight == sat[at].weight
      and (part.work == sat[at].work or (part.work is :absent and sat[at].work is :sat(_)))
  }

  require is_outcome(policy, skipped, :graded(grade)), is_outcome(policy, sat, outcome)
  claim outcome is :graded(other) and other.mark >= grade.mark
}
