# markscale

markscale turns a state's raw exam marks into final marks and grade bands. Students sit different
versions of an exam, and some versions are harder than others, so it first puts every mark on a common
scale. It then estimates a mark for each excused absence, weights the parts of each course, and lists
the results that a person should look at.

An education department's exams officers run it from a terminal. The department's review panel decides
the results that it lists, and a student can be given the working behind their own result.

## From marks to final results
Build the program with `stet build -o tmp/markscale`. The steps below use the folder demo/, which has
five students and two courses. Run them from the top of this project.

**1. Work out the results.** Put the marks in a folder, with the department's courses, weights, bands
and anchors (see [The input](#the-input)). An anchor says what one raw mark is worth on the common
scale. Each report is CSV, and the summary below it goes to standard error.

```console
$ tmp/markscale results demo
student,course,mark,band,status,reason
1001,Maths,73.27,B,graded,
1002,Maths,85.46,A,estimated,
1003,Maths,49.33,D,graded,
1004,Maths,,,review,too little completed work
1005,Maths,61.17,C,graded,
1001,English,78.40,B,graded,
1002,English,61.93,C,estimated,
1003,English,49.87,D,graded,
1005,English,,,review,a mark is missing
7 graded, 2 sent to review
```

**2. Make the review list.** It has the results that just miss a band, and those that got no mark.
Add `--out FILE` to save it for the panel.

```console
$ tmp/markscale review demo
student,course,mark,band,status,reason,next_band,short_by
1003,Maths,49.33,D,graded,borderline,C,0.67
1004,Maths,,,review,too little completed work,,
1003,English,49.87,D,graded,borderline,C,0.13
1005,English,,,review,a mark is missing,,
2 borderline, 2 with no mark
```

**3. Record the panel's decisions.** The panel adds three columns to that list, and fills them in (see
[The panel's decisions](#the-panels-decisions)). The demo has a finished one.

```console
$ cat demo/decisions.csv
student,course,mark,band,status,reason,next_band,short_by,decision,award,note
1003,Maths,49.33,D,graded,borderline,C,0.67,raise,,script re-read
1004,Maths,,,review,too little completed work,,,award,62.5,trial exam in term 3
1003,English,49.87,D,graded,borderline,C,0.13,confirm,,matches school rank
1005,English,,,review,a mark is missing,,,withhold,,left the course
```

**4. Write the final results.** Add `--whole-marks` if they're for certificates.

```console
$ tmp/markscale results demo --decisions demo/decisions.csv --out tmp/final.csv
8 graded, 0 sent to review
4 decided, 0 lapsed
$ cat tmp/final.csv
student,course,mark,band,status,reason
1001,Maths,73.27,B,graded,
1002,Maths,85.46,A,estimated,
1003,Maths,50.00,C,raised,script re-read
1004,Maths,62.50,C,awarded,trial exam in term 3
1005,Maths,61.17,C,graded,
1001,English,78.40,B,graded,
1002,English,61.93,C,estimated,
1003,English,49.87,D,confirmed,matches school rank
1005,English,,,withheld,left the course
```

If a result has changed since the panel saw it, its decision lapses, and it's listed for review again.
So check that the list is now empty.

```console
$ tmp/markscale review demo --decisions demo/decisions.csv
student,course,mark,band,status,reason,next_band,short_by
0 borderline, 0 with no mark
4 decided, 0 lapsed
```

### Explaining a result
`explain` shows the working for each of one student's courses.

```console
$ tmp/markscale explain demo 1002
Student 1002, Maths
  algebra, worth 40%: 61 out of 80 on version B
    between the anchors 60 -> 85.00 and 80 -> 100.00
    scaled: 85.00 + (100.00 - 85.00) x 1/20 = 85.75
  calculus, worth 35%: excused absence
  project, worth 25%: 17 out of 20 on version A
    between the anchors 0 -> 0.00 and 20 -> 100.00
    scaled: 0.00 + (100.00 - 0.00) x 17/20 = 85.00
  Completed: 65%, and at least 50% is needed
  Average of completed work: (85.75 x 40% + 85.00 x 25%) / 65% = 85.46
  Estimate for calculus: that average, 85.46
  Mark: 85.75 x 40% + 85.46 x 35% + 85.00 x 25% = 85.46
  Band: A, which starts at 85.00

Student 1002, English
  exam, worth 60%: 56 out of 100 on version A
    between the anchors 45 -> 50.00 and 100 -> 100.00
    scaled: 50.00 + (100.00 - 50.00) x 11/55 = 60.00
  oral, worth 40%: excused absence
  Completed: 60%, and at least 60% is needed
  Lead over the cohort's means: ((60.00 - 67.17) x 60%) / 60% = -7.17
  Estimate for oral: 72.00 (the cohort's mean) - 7.17 = 64.83
  Mark: 60.00 x 60% + 64.83 x 40% = 61.93
  Band: C, which starts at 50.00
```

### Trying revised anchors
`compare` shows who would change bands if some papers had other anchors.

```console
$ tmp/markscale compare demo demo/revised-anchors.csv
student,course,old_mark,old_band,new_mark,new_band,change
1002,Maths,85.46,A,83.20,B,down
1003,Maths,49.33,D,50.39,C,up
2 would change band, 1 of them down
```

### Options and exit codes
Every command takes `--decisions FILE` and `--out FILE`. Only `results` and `explain` take
`--whole-marks`.

The exit code is 1 for a mistake in the input or an unknown student, 2 for a bad command line or a
file that can't be read or changes as it's read, and 3 if the output can't be written. A second
`--decisions` or `--out` is a bad command line, even if it names the same file, and so is an `--out`
that names an input, including the decisions. A second `--whole-marks` is harmless.

## The input
A folder holds five CSV files, in UTF-8. Rows and columns may be in any order.

| File | Columns | Rules |
|-|-|-|
| courses.csv | course, top_mark, estimate, min_completed, borderline_margin | The scale runs from 0 to `top_mark`, which is at most 1000. `estimate` is `own_average` or `cohort_adjusted`. `min_completed` is a percentage above 0. |
| weights.csv | course, component, weight | A course's weights add up to 100. |
| bands.csv | course, band, from | `from` is the band's lowest mark. One band starts at 0. |
| anchors.csv | course, component, version, raw, scaled | Each paper has an anchor at 0, one at its full marks, and any number between. `scaled` never falls as `raw` rises. |
| marks.csv | student, course, component, version, mark | `mark` is a raw mark, `excused`, or `absent` for an absence with no excuse. It can't be blank. |

Raw marks are whole numbers up to 65535, so a paper that's marked in halves has to be entered in
half-mark units, with anchors to match. Other numbers have up to two decimal places. Revised anchors
have the columns of anchors.csv, and list all the anchors of just the papers that change.

Every input, including revised anchors and decisions, must end with a line ending, LF or CRLF. One
that doesn't may have been cut short, so it's refused. **A file that's cut just after a line ending
can't be told from a whole one,** and is graded if what's left is valid. The same goes for one whose
writer pauses there for the whole time that it's being read.

**No cell can span lines.** In every input, header included, a quote that's still open at the end of
its line is a mistake on that line. So a ditto mark, `"`, is refused.

Once ASCII whitespace is trimmed from around it, a student's id in any input is a mistake if it has a
control character, U+00A0, U+00AD, U+2000 to U+200F, U+2028 to U+202F, U+205F to U+206F, U+3000 or
U+FEFF. A file may still begin with a byte-order mark. **Other ids that look alike remain different
students,** such as those with O for 0, or with an accent that's encoded in another way.

Below the header, a row whose cells are all empty or only spaces is passed over, quoted or not, and
however many cells it has. Its line still counts in the line numbers of mistakes.

## How a result is worked out
Each step rounds to the nearest 0.01, and a tie goes up.

1. A raw mark is scaled along the straight line between the anchors on either side of it.
2. The result goes to review, with no mark, if a component has no row in marks.csv, or if the
   components that the student sat weigh less than `min_completed`.
3. A result with both an `excused` and an `absent` component goes to review, with no estimate.
   Otherwise each excused absence is estimated by the course's rule:
   - `own_average` gives the weighted average of the components that the student sat.
   - `cohort_adjusted` gives the mean of everyone who sat the missed component, plus the student's
     weighted average lead over those means in the components that they sat. A mean includes
     students whose own results go to review.

   An estimate is capped at `top_mark`, and must then be above what a raw 0 scales to on every
   version of that component, even one that nobody sat. If it isn't, or needs a mean that doesn't
   exist, the result goes to review. `compare` goes by each side's own anchors.
4. The marks are weighted, with `absent` as zero, and the total decides the band.
5. A mark that's `borderline_margin` or less below a band is borderline. It keeps its mark and band,
   and is listed for review.

## The panel's decisions
The panel adds the columns `decision`, `award` and `note` to the review list. Of the list's own
columns, `--decisions` needs `student`, `course`, and the `mark` and `band` that the panel saw. In a
spreadsheet, open `student` as text, since 007 and 7 are different students. **All meetings' decisions
go in one file.**

    student,course,mark,band,decision,award,note
    1003,Maths,49.33,D,raise,,script re-read
    1004,Maths,,,award,62.5,"trial exam, term 3"

| Decision | For a result that | Effect | Status |
|-|-|-|-|
| `confirm` | is borderline | The mark stays. | `confirmed` |
| `raise` | is borderline | The mark becomes the next band's lowest. | `raised` |
| `award` | has no mark | The mark is `award`, from 0 to `top_mark`. | `awarded` |
| `withhold` | has no mark | No mark or band is issued. | `withheld` |

The band is the one that the final mark falls in. Each row names a student in one of their own
courses, at most once, and each decision needs a note. A row with a blank decision is checked, and
changes nothing.

Marks and anchors may change after the panel meets. A decision lapses, and isn't applied, if:
- the result, worked out without it, doesn't have the mark and band that the panel saw;
- that result has a mark and isn't borderline; or
- its award is below what the student has earned: the rounded weighted total, with zero for each
  component not sat. With an excused absence, an award must be above that, unless it's `top_mark`.

| Command | A decided result | One whose decision lapsed |
|-|-|-|
| `results` | has the status above, and the note as its reason | keeps its status, and its reason gains `decision lapsed` |
| `review` | is left out | is listed, likewise, even if it isn't borderline |
| `explain` | has its usual working, and then a line such as `Panel: raised, 50.00, band C (NOTE)` | has its usual working, and then `Panel: lapsed (NOTE)` |

`compare` applies the decisions to each side separately, and takes a withheld result as one in review.
Each report's summary gains a line such as `3 decided, 1 lapsed`, which `compare` counts under the
revised anchors. A withheld result is counted as neither graded nor sent to review.

## Whole marks
With `--whole-marks`, `results` prints each final mark, after any decision, as the nearest whole
number **in its band**, and never above `top_mark`. A half goes up. No band or other column changes.

| Mark | In a course where | Is printed as |
|-|-|-|
| 72.49 | no cutoff is near | 72 |
| 72.50 | no cutoff is near | 73 |
| 99.95 | `top_mark` is 99.95 | 99 |
| 49.87 | the next band starts at 50 | 49 |
| 72.40 | its band starts at 72.25 | 73 |
| 72.40 | its band starts at 72.25, and the next at 72.75 | 72.40, since no whole number is in the band |

`explain` ends each course that has a final mark with the same number, as in `Whole mark: 78`. The
panel works to two places, so decisions are still matched that way, and `review` and `compare` refuse
the option.

## What's proved and what's tested
A rule is *proved* if the compiler has checked that it holds for every possible input. It's *tested*
if it has been tried on many examples, which could still miss a case.

**The arithmetic is proved.** Provided that the files were read correctly:
- On the same paper, a higher raw mark never scales lower.
- Every mark, band and borderline case follows "How a result is worked out". A result goes to review
  for the reasons given there, such as too little completed work, and for no others.
- An estimate for an excused absence is always more than a raw mark of 0 would have given.
- A decision has the effect that "The panel's decisions" gives, and lapses for just the reasons there.
  It never lowers a mark or takes one away.
- A whole mark stays in its band.

**Reading the files is only tested,** apart from a few small steps. That includes noticing mistakes in
them. **Much of the printing is only tested too,** including every row that has a panel's decision, the
summaries and the wording of explanations. Nor is it proved that a valid input can't stop the program.
One test compares every row for 100,000 students with a separate program's answers.

### In detail, for programmers
The program has two versions. The *fast version* does the work with SIMD, on all cores. The *plain
version* takes one student at a time. It's the check on the fast one, and takes over if that can't read
marks.csv. Every proof is about calls that return, and those of reports are for the fast version.

**Grading** is proved from the courses and each student's marks. Both versions follow src/rules.stet,
so they give the same results. These are proved as well:
- Under `own_average`, a student who sat or was excused from everything never gets less than their
  lowest scaled mark.
- A student who's graded despite an `absent` would get at least that mark by sitting the work. That
  doesn't cover what a panel may then decide.
- A result with no mark gets one only by an award. With an excused absence, an award other than
  `top_mark` is above even the unrounded total that was earned. No decision lifts a mark by more than
  the margin, or by more than one band.
- A whole mark follows "Whole marks", and is less than 1 from the final mark. In the same course, a
  higher mark never gets a lower whole mark.

The SIMD proof needs a student's marks to line up in memory, which is checked on every run.

**Reports** are made in groups of up to 4,096 students. These are proved:
- Each student is paired with their own result and their own decision, on each side of a comparison,
  and `review` and `compare` choose just the students that they should list.
- A revised paper gets its new anchors, and no weight, band or paper's full marks changes.
- Every group is queued for printing once, in order. A course is only skipped if it's empty, or if the
  revision leaves it alone and it has no decisions.
- If all of a group is *simple*, each chosen student gets exactly one row, in order, with the right id,
  mark and band. A student's row is simple if they have no decision, their id has only ASCII letters
  and digits, and the names of the course and its bands were found to need no quotes.

The rows of other groups are only tested, even as to whether a chosen student gets one, and with
`--decisions` that's most groups. So are the headers, finding which names need quotes, printing the
queued groups, and that other papers keep their anchors in a revision. Only tests show that a report is
the same from both versions, and on any number of cores.

**Explanations** are proved to start from the same scaled marks and cohort means as the fast version's
reports, and to round a whole mark by the same rule. On every such run, `explain` checks that its
result is the SIMD code's, and stops if it isn't. Finding the student and their decision is only
tested, and so is the finished text.

**Reading** is only tested as a whole, by giving both readers valid and damaged files. The vector
parser, which reads most rows of marks.csv, is only tested too. These single steps are proved:
- A row's mark is looked up in the paper that it names, and reads back as it was stored.
- Two ids are the same student exactly when they're the same text, so 7 isn't 007.
- The plain reader's step that enters a mark never replaces one. The fast reader checks on every run
  that it has as many marks as rows. That catches a second mark, provided that it counts each row, lists
  each student once and invents no mark. Those three are only tested.
- A file is only accepted if its last line has a line ending. The fast reader has its own check of that
  for marks.csv, which is only tested.

**The command** is proved to write no report or explanation until each input has been read without a
mistake being found, and it has checked that `--out` isn't an input. It starts from the decisions that
were read, and asks for whole marks just with `--whole-marks`. Parsing the options, choosing the report,
passing those choices on and the check of `--out` itself are only tested. Only tests show that `--out`
leaves the old file or the whole new one, and that an input which changes as it's read stops the run.

## Speed
Marks are scaled, filled in, weighted and graded 16 students at a time with SIMD, all in whole numbers.
The times below are for 2,000,000 students in six courses each (48 million marks, 1.4 GB), on four
cores with AVX-512, with the input in the page cache and the output thrown away.
`PROGRAM=tmp/markscale slow/full_size.py FOLDER` makes that load and times it. Runs vary by 15%.

| Rows come | results | review | compare | explain | Memory |
|-|-|-|-|-|-|
| student by student | 0.33 s | 0.31 s | 0.29 s | 0.28 s | 125 MB |
| paper by paper | 0.41 s | 0.39 s | 0.35 s | 0.33 s | 210 MB |

Writing the 465 MB of results to a pipe or a file adds about 0.2 s. With only AVX2 it all takes about
15% longer. Applying 600,000 decisions adds about 0.3 s, or 0.6 s on one core, and up to 210 MB.
`--whole-marks` adds about 0.01 s.

marks.csv is read a block at a time, and a student's id and marks in a course are usually packed into
8 bytes. A row is quickest to read if the file has just the five columns, in the order above, and the
row has no quotes or padding, and an id of up to eight digits that's as long as its neighbours'. If no
rows are like that, a run takes five to eight times as long. A mistake in marks.csv is found by
reading it again plainly, on one core and all in memory, which takes about 15 s and 3 GB at this size.

## Working on the code
A change has to pass `stet prove --thorough`, and then `stet test --thorough --scripts`. NOTES.md has
the rules that must always hold, and each module begins by saying what it's for.

| To find | Start in |
|-|-|
| the command line, and all use of files | src/main.stet |
| the definitions that the proofs are about | src/rules.stet and src/row_rules.stet |
| the plain version | src/marks.stet, src/plain.stet and src/plain_reports.stet |
| the fast version | src/parallel_marks.stet, src/vector_grade.stet and src/fast_reports.stet |
| what both versions of a report share | src/report.stet, src/csv_rows.stet, src/panel.stet and src/precision.stet |
| tests of whole commands, by subject | src/end_to_end/ |
| the separate reference, in Python | test/statewide.py |
