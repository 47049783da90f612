// What a review panel's decision does to one student's result in one course.
import ./plain { Outcome }
import ./plain_cohort
import ./scheme { Course }
import ./slots { Slot }
import ./units { Mark, divide_rounded, full_weight }

// The mark and band that the panel saw. The course may no longer have either.
pub data Seen { mark: Int, band: Text }

pub type Action = confirm(Seen) | raise(Seen) | award(Mark) | withhold

pub data Decision { action: Action, note: Text }

// One course's decisions, by the student's id.
pub type Decisions = Map<Text, Decision>

pub fn no_decisions(courses: [Course]) -> List<Decisions> { courses.map(_ => Decisions()) }

// A mark that's issued. `band` is a position in the policy's cutoffs.
pub data Issued { mark: Mark, band: Size }

pub type Status = confirmed | raised | awarded

pub type Effect = issued(Status, Issued) | withheld | lapsed

// What came of a decision.
pub data Ruling { effect: Effect, note: Text }

// A result as it's worked out without the panel, and the ruling on it, if it has a decision.
pub data Standing { outcome: Outcome, ruling: Ruling? = none }

// The final mark and band.
pub fn Standing.issued(self) -> Issued? {
  if @ruling?.effect is some(:issued(_, given)) { return given }
  if @outcome is :graded(grade) { Issued { mark: grade.mark, band: grade.band } } else { none }
}

pub fn Standing.has_lapsed(self) -> Bool { @ruling?.effect == :lapsed }

pub fn Standing.needs_review(self) -> Bool {
  if @ruling is not none { return @has_lapsed() }
  if @outcome is :graded(grade) { grade.is_borderline } else { true }
}

// `own` has the student's slot for each component, and `outcome` is their result without the panel.
pub fn Decision.apply(self, course: Course, own: [Slot], outcome: Outcome) -> Ruling {
  Ruling { effect: @action.effect(course, own, outcome), note: @note }
}

fn Action.effect(self, course: Course, own: [Slot], outcome: Outcome) -> Effect {
  cutoffs = course.policy.cutoffs
  match outcome {
    :graded(grade) if not grade.is_borderline => :lapsed
    :graded(grade) => {
      now = Seen { mark: grade.mark, band: course.bands[grade.band] }
      match self {
        :confirm(seen) if seen == now => issue(:confirmed, cutoffs, grade.mark)
        :raise(seen) if seen == now => issue(:raised, cutoffs, cutoffs[grade.band + 1])
        :confirm(_) | :raise(_) | :award(_) | :withhold => :lapsed
      }
    }
    :review(_) => match self {
      :award(mark) if is_enough(course, own, mark) => issue(:awarded, cutoffs, mark)
      :withhold => :withheld
      :confirm(_) | :raise(_) | :award(_) => :lapsed
    }
  }
}

fn issue(status: Status, cutoffs: [Mark], mark: Mark) -> Effect {
  :issued(status, Issued { mark, band: plain.band_of(cutoffs, mark) })
}

// An award of just what was earned would treat an excused absence as zero.
fn is_enough(course: Course, own: [Slot], award: Mark) -> Bool {
  least = earned(course, own)
  if own.has(slots.excused) and award != course.policy.top { award > least } else { award >= least }
}

// The weighted total, with zero for each component that the student didn't sit.
fn earned(course: Course, own: [Slot]) -> Int {
  var total = 0
  for at, component in course.components {
    if plain_cohort.work(component, own[at]) is :sat(mark) {
      total += course.policy.weights[at] * mark
    }
  }

  divide_rounded(total, full_weight)
}
