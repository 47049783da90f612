// What a review panel's decision does to one student's result in one course.
import ./plain { Grade, Outcome, Policy }
import ./plain_cohort
import ./rules
import ./scheme { Course }
import ./slots { Slot }
import ./units { Mark, divide_rounded, full_weight, nearest }

// The mark and band that the panel saw. The course may no longer have either.
pub data Seen { mark: Int, band: Text }

pub type Action = confirm(Seen) | raise(Seen) | award(Mark) | withhold

pub data Decision { action: Action, note: Text }

// One course's decisions, by the student's id.
pub type Decisions = Map<Text, Decision>

pub fn no_decisions(courses: [Course]) -> List<Decisions> { courses.map(_ => Decisions()) }

// A mark that's issued. `band` is a position in the policy's cutoffs.
pub data Issued { mark: Mark, band: Size }

pub type Status = confirmed | raised | awarded

pub type Effect = issued(Status, Issued) | withheld | lapsed

// What came of a decision.
pub data Ruling { effect: Effect, note: Text }

// A result as it's worked out without the panel, and the ruling on it, if it has a decision.
pub data Standing { outcome: Outcome, ruling: Ruling? = none }

// The final mark and band.
pub fn Standing.issued(self) -> Issued? {
  claim match (@ruling?.effect, @outcome) {
    (some(:issued(_, given)), _) => result == given
    (_, :graded(grade)) => result?.mark == grade.mark and result?.band == grade.band
    (_, :review(_)) => result is none
  }

  if @ruling?.effect is some(:issued(_, given)) { return given }
  if @outcome is :graded(grade) { Issued { mark: grade.mark, band: grade.band } } else { none }
}

pub fn Standing.has_lapsed(self) -> Bool { @ruling?.effect == :lapsed }

pub fn Standing.needs_review(self) -> Bool {
  claim result
    == if @ruling is some(ruling) { ruling.effect is :lapsed } else { rules.needs_review(@outcome) }

  if @ruling is not none { return @has_lapsed() }
  if @outcome is :graded(grade) { grade.is_borderline } else { true }
}

// The weighted total of the first `count` components, with zero for each that wasn't sat.
spec fn sat_total(course: Course, own: [Slot], count: Int) -> Int {
  range_list(0, count).sum(at => {
    work = rules.work_in(course.components.get(at)?.papers else [], own.get(at) else slots.missing)
    (course.policy.weights.get(at) else 0) * rules.earned(work)
  })
}

spec fn is_too_low(course: Course, own: [Slot], award: Mark) -> Bool {
  least = nearest(sat_total(course, own, course.components.size), full_weight)
  award < least or (award == least and own.has(slots.excused) and award != course.policy.top)
}

spec fn Action.was_made_on(self, course: Course, outcome: Outcome) -> Bool {
  match self {
    :confirm(seen) | :raise(seen) => outcome is :graded(grade)
      and grade.mark == seen.mark
      and course.bands.get(grade.band) == seen.band
    :award(_) | :withhold => outcome is :review(_)
  }
}

spec fn Action.lapses(self, course: Course, own: [Slot], outcome: Outcome) -> Bool {
  not @was_made_on(course, outcome)
    or (outcome is :graded(grade) and not grade.is_borderline)
    or (self is :award(mark) and is_too_low(course, own, mark))
}

// README.md's "The panel's decisions", as a definition for claims.
pub spec fn Decision.gives(
  self,
  course: Course,
  own: [Slot],
  outcome: Outcome,
  ruling: Ruling,
) -> Bool {
  cutoffs = course.policy.cutoffs
  ruling.note == @note
    and (ruling.effect is :lapsed) == @action.lapses(course, own, outcome)
    and match ruling.effect {
      :lapsed => true
      :withheld => @action is :withhold
      :issued(status, given) => rules.is_in_band(cutoffs, given.mark, given.band) and match status {
        :confirmed => @action is :confirm(seen) and given.mark == seen.mark
        :raised => @action is :raise(_)
          and outcome is :graded(grade)
          and cutoffs.get(grade.band + 1) == given.mark
        :awarded => @action is :award(mark) and given.mark == mark
      }
    }
}

// `own` has the student's slot for each component, and `outcome` is their result without the panel.
pub fn Decision.apply(self, course: Course, own: [Slot], outcome: Outcome) -> Ruling {
  claim @gives(course, own, outcome, result)

  // A panel never lowers a mark, or lifts it by more than the margin or by more than one band.
  claim if result.effect is :issued(_, given)
      and outcome is :graded(grade)
      and is_placed(course.policy, grade) {
    grade.mark <= given.mark <= grade.mark + course.policy.margin
      and grade.band <= given.band <= grade.band + 1
  }

  // Nor does it take a mark away, or give one where there was none, except by an award.
  claim if result.effect is :withheld { outcome is :review(_) }
  claim if result.effect is :issued(_, given) and outcome is :review(_) {
    @action == :award(given.mark)
  }

  // An award leaves something for an excused absence, even before rounding, if the scale has room.
  claim if result.effect is :issued(:awarded, given) and own.has(slots.excused) {
    given.mark == course.policy.top
      or given.mark * full_weight > sat_total(course, own, course.components.size)
  }

  Ruling { effect: @action.effect(course, own, outcome), note: @note }
}

spec fn is_placed(policy: Policy, grade: Grade) -> Bool {
  rules.is_in_band(policy.cutoffs, grade.mark, grade.band)
    and grade.is_borderline == rules.is_borderline(policy.cutoffs, policy.margin, grade.mark)
}

fn Action.effect(self, course: Course, own: [Slot], outcome: Outcome) -> Effect {
  cutoffs = course.policy.cutoffs
  match outcome {
    :graded(grade) if not grade.is_borderline => :lapsed
    :graded(grade) => {
      now = Seen { mark: grade.mark, band: course.bands[grade.band] }
      match self {
        :confirm(seen) if seen == now => issue(:confirmed, cutoffs, grade.mark)
        :raise(seen) if seen == now => issue(:raised, cutoffs, cutoffs[grade.band + 1])
        :confirm(_) | :raise(_) | :award(_) | :withhold => :lapsed
      }
    }
    :review(_) => match self {
      :award(mark) if is_enough(course, own, mark) => issue(:awarded, cutoffs, mark)
      :withhold => :withheld
      :confirm(_) | :raise(_) | :award(_) => :lapsed
    }
  }
}

fn issue(status: Status, cutoffs: [Mark], mark: Mark) -> Effect {
  :issued(status, Issued { mark, band: plain.band_of(cutoffs, mark) })
}

// An award of just what was earned would treat an excused absence as zero.
fn is_enough(course: Course, own: [Slot], award: Mark) -> Bool {
  least = earned(course, own)
  if own.has(slots.excused) and award != course.policy.top { award > least } else { award >= least }
}

// The weighted total, with zero for each component that the student didn't sit.
fn earned(course: Course, own: [Slot]) -> Int {
  claim result == nearest(sat_total(course, own, course.components.size), full_weight)

  var total = 0
  for at, component in course.components {
    invariant total == sat_total(course, own, at)

    if plain_cohort.work(component, own[at]) is :sat(mark) {
      total += course.policy.weights[at] * mark
    }
  }

  divide_rounded(total, full_weight)
}
