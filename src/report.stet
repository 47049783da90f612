// The kinds of report, and what their summaries count. Both fast_reports and plain_reports use
// this, so comparing those two doesn't check it.
import ./panel { Ruling, Standing }
import ./precision { Precision }
import ./rules
import ./scheme { Course }

// `changes` holds the courses with other anchors. Whole cohorts are graded again, because a cohort
// mean can move the estimate of a student who sat none of the revised papers.
pub type Report = results(Precision) | review | changes(revised: List<Course>)

// The panel works to two places, so only results can have whole marks.
pub inline fn Report.precision(self) -> Precision {
  if self is :results(chosen) { chosen } else { :two_places }
}

pub fn Report.header(self) -> Str {
  match self {
    :results(_) => "student,course,mark,band,status,reason\n"
    :review => "student,course,mark,band,status,reason,next_band,short_by\n"
    :changes(_) => "student,course,old_mark,old_band,new_mark,new_band,change\n"
  }
}

// How many rows a report has, and how many of those have no mark or, for changes, go down. That
// leaves out a withheld result, and one that's only up for review because its decision lapsed.
pub data Counts { rows: Int = 0, adverse: Int = 0, decided: Int = 0, lapsed: Int = 0 }

pub fn Counts.add(edit self, more: Counts) {
  @rows += more.rows
  @adverse += more.adverse
  @decided += more.decided
  @lapsed += more.lapsed
}

pub fn Counts.add_ruling(edit self, ruling: Ruling) {
  if ruling.effect is :lapsed { @lapsed += 1 } else { @decided += 1 }
}

// A line for the person who ran the command.
pub fn Report.summary(self, counts: Counts) -> Text {
  match self {
    :results(_) => "{counts.rows - counts.adverse} graded, {counts.adverse} sent to review"
    :review => "{counts.rows - counts.adverse} borderline, {counts.adverse} with no mark"
    :changes(_) => "{counts.rows} would change band, {counts.adverse} of them down"
  }
}

pub type Change = up | down | to_review | from_review

pub fn band_change(before: Standing, after: Standing) -> Change? {
  claim if before.ruling is none and after.ruling is none {
    (result is not none) == rules.changes_band(before.outcome, after.outcome)
  }

  claim (result is not none) == (before.issued()?.band != after.issued()?.band)
  claim (result == :to_review) == (before.issued() is not none and after.issued() is none)
  claim (result == :from_review) == (before.issued() is none and after.issued() is not none)
  claim if before.issued() is some(was) and after.issued() is some(now) {
    (result == :up) == (now.band > was.band)
  }

  claim never panics

  match (before.issued(), after.issued()) {
    (some(was), some(now)) if now.band > was.band => :up
    (some(was), some(now)) if now.band < was.band => :down
    (some(_), none) => :to_review
    (none, some(_)) => :from_review
    (some(_), some(_)) | (none, none) => none
  }
}
