# Notes

## Rules that must always hold
1. On the same paper, a higher raw mark never scales lower.
2. My excused absence is never treated as zero. It's never estimated at or below what a raw 0 could
   give, or when I also skipped work in that course.
3. If I completed too little of a course, or one of my marks is missing, my result goes to review
   with no mark. A result that goes to review with no mark gets one only by a panel's award.
4. My band is the one that my printed mark falls in. A whole mark never leaves its band, and keeps two
   places if that has no whole number.
5. Every mark from the vector code is exactly the plain version's, and so is the one that my
   explanation works out.
6. No file that I name, or row with anything in it, is silently dropped or overridden. A mistake
   stops the run, and says where it is.
7. Nothing is written until all of the input has been checked.
8. A report is the same whichever way its rows were read, and on any number of cores.
9. No result comes from a file whose last line has no line ending.
10. Blank rows never change a result.
11. A decision changes only the result that it names, and only while that's the result that the
    panel saw. One that lapses is always listed for review.
12. My explanation gives the same whole mark as my result.

## Other rules
- A student is in a course if marks.csv has any row for them in it. Someone with no rows gets no result.
- A second row for the same student and component is a mistake, even if it agrees with the first.
- A missing line ending is reported ahead of any other mistake in the same file, even if the last
  line is the header or only spaces. A file of no bytes is refused for its missing columns.
- Only the ordinary space can fill a blank row. A row with a tab or a no-break space is checked like
  any other. Above the header, only empty lines are passed over.
- A quote only opens at the start of a cell. Elsewhere it's a mistake with another message. An open
  quote is reported ahead of a wrong number of cells on its line. A lone CR doesn't end a line.
- A blank mark is a mistake. The version of an `excused` or `absent` row is ignored.
- Names and ids are case-sensitive. Spaces around a cell's text, empty lines and extra columns are
  ignored. A space outside a cell's quotes is a mistake, and so is a repeated column name.
- The control characters that an id can't have are U+0000 to U+001F and U+007F to U+009F. An id with
  an invisible character that's given to `explain` is just an unknown student.
- A raw mark is a whole number, so a paper that's marked in halves has to be entered in half-mark
  units, with anchors to match.
- An input that's a link to a file outside the folder can't be read.
- Each course chooses `own_average` or `cohort_adjusted` to estimate an excused absence.
- An estimate has to beat a raw 0 even on a version that nobody sat. If it's capped and still doesn't,
  its explanation shows the cap, and then why it isn't used.
- An absence without an excuse counts as zero, and isn't completed work.
- Only a mark below a cutoff is borderline.
- A cohort mean covers everyone who sat the component, even if their own result goes to review.
- If several reasons for review apply, a missing mark is given first, and then too little work.
- The papers of one component can have at most 4,294,967,293 possible raw marks between them.
  There's no further limit on versions, though grading takes 4 bytes for each possible raw mark.
- A revision can't add a paper or change its full marks.
- `compare` counts going to review, or coming back from it, as a change of band. It leaves out a
  student whose mark moves within a band.
- Reports list courses in the order of courses.csv, and students as they first appear in that course.
- In a report, a name that a spreadsheet could run as a formula gets a ' before it.
- `--out` refuses to overwrite an input, including the decisions.
- A second `--decisions` or `--out` is refused even if it names the same file. A second
  `--whole-marks` changes nothing.
- A panel confirms or raises a borderline result, and awards or withholds one with no mark.
- A `raise` gives the next band's present cutoff, even if bands.csv has moved it, so long as the mark
  and band are those that the panel saw and are still borderline.
- A decided result's working still says that it was listed or sent for review, since that's how it
  reached the panel.
- An award lapses if it's below what the student has earned. With an excused absence it also lapses
  if it equals that, unless it's `top_mark`.
- In the decisions, a student, course or band is read as the review list writes it, so a ' that
  guards a formula is dropped. A note is taken as it's typed.
- If the panel saw a band that the course doesn't have, or a mark above `top_mark`, the decision
  lapses, since the course may have changed. A negative mark is a malformed number.
- A row with a blank decision still counts as that student's one row for the course. It may have a
  note, or just one of mark and band, but no award.
- `review`'s summary counts a result that's listed only for its lapse as neither borderline nor
  without a mark. `compare`'s counts every decision, even in a course that the revision leaves alone.
- A whole mark is rounded from the final mark at two places, after any decision. A half goes up, but
  never past `top_mark`.
- The panel works to two places, so `review` and `compare` refuse `--whole-marks`, and decisions are
  matched to two places even with it.
