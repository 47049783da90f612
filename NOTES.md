# Notes

## Rules that must always hold
1. On the same paper, a higher raw mark never scales lower.
2. My excused absence is never treated as zero. It's never estimated at or below what a raw 0 could
   give, or when I also skipped work in that course.
3. If I completed too little of a course, or one of my marks is missing, my result goes to review
   with no mark. A result that goes to review with no mark gets one only by a panel's award.
4. My band is the one that my printed mark falls in. A whole mark never leaves its band, and keeps two
   places if that has no whole number.
5. Every mark from the vector code is exactly the plain version's, and a report is the same whichever
   way its rows were read, and on any number of cores.
6. My explanation gives the same mark, and the same whole mark, as my result.
7. No file that I name, or row with anything in it, is silently dropped or overridden. Blank rows
   never change a result.
8. Nothing is written until all of the input has been checked. A mistake stops the run, and says where
   it is. A last line with no line ending is always a mistake.
9. A decision changes only the result that it names, and only while that's the result that the panel
   saw. One that lapses is always listed for review.

## Other rules
These are the rules that neither SPEC.md nor README.md gives.

### Every input
- Names and ids are case-sensitive. Spaces around a cell's text, empty lines and extra columns are
  ignored. A repeated column name is a mistake, and a file of no bytes is refused for its missing
  columns.
- A quote only opens at the start of a cell. One elsewhere is a mistake, and so is a space outside a
  cell's quotes. A lone CR doesn't end a line.
- Only the ordinary space can fill a blank row. A row with a tab or a no-break space is checked like
  any other. Above the header, only empty lines are passed over.
- A missing line ending is reported ahead of any other mistake in its file, even if the last line is
  the header or only spaces. An open quote is reported ahead of a wrong number of cells on its line.
- The control characters that an id can't have are U+0000 to U+001F and U+007F to U+009F. An id with
  an invisible character that's given to `explain` is just an unknown student.
- An input that's a link to a file outside the folder can't be read.

### Marks and anchors
- A student is in a course if marks.csv has any row for them in it. Someone with no rows gets no result.
- A second row for the same student and component is a mistake, even if it agrees with the first.
- The version of an `excused` or `absent` row is ignored.
- The papers of one component can have at most 4,294,967,293 possible raw marks between them.
  There's no further limit on versions, though grading takes 4 bytes for each possible raw mark.
- A revision can't add a paper or change its full marks.

### Reports and explanations
- Reports list courses in the order of courses.csv, and students as they first appear in that course.
- If several reasons for review apply, a missing mark is given first, and then too little work.
- `compare` counts going to review, or coming back from it, as a change of band.
- In a report, a name that a spreadsheet could run as a formula gets a ' before it. That ' is dropped
  again from a student, course or band in the decisions, but a note is taken as it's typed.
- If an estimate is capped and is still too low to use, its explanation shows the cap, and then why it
  isn't used.

### Decisions
- A `raise` gives the next band's present cutoff, even if bands.csv has moved it since the panel met.
- If the panel saw a band that the course doesn't have, or a mark above `top_mark`, the decision
  lapses, since the course may have changed. A negative mark is a malformed number.
- A row with a blank decision still counts as that student's one row for the course. It may have a
  note, or just one of mark and band, but no award.
- `review`'s summary counts a result that's listed only for its lapse as neither borderline nor
  without a mark. `compare`'s counts every decision, even in a course that the revision leaves alone.
