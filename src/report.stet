// The kinds of report, and what their summaries count. Both fast_reports and plain_reports use
// this, so comparing those two doesn't check it.
import ./panel { Ruling, Standing }
import ./precision { Precision }
import ./rules
import ./scheme { Course }

// `changes` holds the courses with other anchors. Whole cohorts are graded again, because a cohort
// mean can move the estimate of a student who sat none of the revised papers.
pub type Report = results(Precision) | review | changes(revised: List<Course>)

// The panel works to two places, so only results can have whole marks.
pub inline fn Report.precision(self) -> Precision {
  if self is :results(chosen) { chosen } else { :two_places }
}

pub fn Report.header(self) -> Str {
  match self {
    :results(_) => "student,course,mark,band,status,reason\n"
    :review => "student,course,mark,band,status,reason,next_band,short_by\n"
    :changes(_) => "student,course,old_mark,old_band,new_mark,new_band,change\n"
  }
}

// The numbers in a report's summary. Those that its summary doesn't give stay at 0.
pub data Counts {
  graded: Int = 0,      // Results that have a final mark.
  borderline: Int = 0,  // Results that are up for review, and just short of a band.
  unmarked: Int = 0,    // Results that are up for review, and have no mark.
  changed: Int = 0,     // Results that would change band.
  down: Int = 0,        // Results that would go to a lower band.
  decided: Int = 0,     // Decisions that were applied.
  lapsed: Int = 0,      // Decisions that weren't.
}

pub fn Counts.add(edit self, more: Counts) {
  @graded += more.graded
  @borderline += more.borderline
  @unmarked += more.unmarked
  @changed += more.changed
  @down += more.down
  @decided += more.decided
  @lapsed += more.lapsed
}

pub fn Counts.add_ruling(edit self, ruling: Ruling) {
  if ruling.effect is :lapsed { @lapsed += 1 } else { @decided += 1 }
}

// A line for the person who ran the command.
pub fn Report.summary(self, counts: Counts) -> Text {
  match self {
    :results(_) => "{counts.graded} graded, {counts.unmarked} sent to review"
    :review => "{counts.borderline} borderline, {counts.unmarked} with no mark"
    :changes(_) => "{counts.changed} would change band, {counts.down} of them down"
  }
}

pub type Change = up | down | to_review | from_review

pub fn band_change(before: Standing, after: Standing) -> Change? {
  claim if before.ruling is none and after.ruling is none {
    (result is not none) == rules.changes_band(before.outcome, after.outcome)
  }

  claim (result is not none) == (before.issued()?.band != after.issued()?.band)
  claim (result == :to_review) == (before.issued() is not none and after.issued() is none)
  claim (result == :from_review) == (before.issued() is none and after.issued() is not none)
  claim if before.issued() is some(was) and after.issued() is some(now) {
    (result == :up) == (now.band > was.band)
  }

  claim never panics

  match (before.issued(), after.issued()) {
    (some(was), some(now)) if now.band > was.band => :up
    (some(was), some(now)) if now.band < was.band => :down
    (some(_), none) => :to_review
    (none, some(_)) => :from_review
    (some(_), some(_)) | (none, none) => none
  }
}
