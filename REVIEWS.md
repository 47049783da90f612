# Reviews

## 2027-01-08, at 32d3e69

### Bug: a second `--decisions` silently drops the first file
`review` leaves out decided results, so a panel's second meeting makes a second file.

    first.csv:   student,course,mark,band,decision,award,note
                 1003,Maths,49.33,D,raise,,re-read
    second.csv:  student,course,mark,band,decision,award,note
                 1004,Maths,,,award,62.5,trial

    markscale results demo --decisions first.csv --decisions second.csv

- **Right answer:** exit 2 for a bad command line, or both files applied, which gives
  `1003,Maths,50.00,C,raised,re-read`. Rule 6 says that no row is skipped or overridden.
- **What it did:** exit 0 with `1003,Maths,49.33,D,graded,`, a band below the panel's. The only sign
  is the count in `1 decided, 0 lapsed`.
- **It can also lose that file.** With `--out first.csv` added, it exits 0 and replaces the panel's
  decisions with the results. NOTES.md says that `--out` refuses to overwrite them.

No bug was found with each option given once.

### For the owner to decide
Each of these follows README.md or NOTES.md, but could hurt a student. The examples are from demo/.
1. **A whole mark isn't always the nearest, or whole,** though the ticket asks for both (see the open
   questions in NOTES.md). 1003's English is explained as 49.87 and then `Whole mark: 49`, with no
   reason given. If B starts at 73.25, 73.27 gives 74. In a band from 78.25 to below 78.75, 78.40
   stays 78.40, and the summary doesn't warn whoever prints the certificates.
2. **A withheld result is issued once it has a mark.** Withhold 1005's English, and then supply 20 for
   the oral. `results` gives `86.55,A,graded,decision lapsed`. It's listed for review, but someone
   who prints certificates from the mark and band wouldn't see that.
3. **An award has a floor, but no ceiling below `top_mark`.** 1005's English can come to at most 94.55
   with full marks in the missing oral. An award of 100 is applied.
4. **Two stray quotes swallow a row.** If a hand-typed sheet has the ditto mark `"` as the note on two
   rows running, that's valid CSV, and the second row becomes the first one's note. Of two raises
   for 1003, English stayed a D, with exit 0. Refusing a line break in a note would catch it.
5. **A file cut just after a line ending is graded,** as the owner has already accepted. It also
   changes results whose own rows are all there. With the first 11 lines of marks.csv, 1002's English
   goes from 61.93 to 62.40, through the cohort means. If bands.csv runs from the lowest band up and
   loses its last two lines, 1001's 78.40 in English is a C.

### What was tried
- About 1,370 generated departments, against a new reference written from README.md. It checked
  each report's rows and the explanations' whole marks, with and without decisions and
  `--whole-marks`, on 1 to 16 cores. They had up to 40 components and 30,000 students, top marks from
  0.01 to 1000, cutoffs between whole numbers, awards at their floor, many orders of rows, blank rows,
  and names that look like formulas or rows. A second or invalid mark was always refused.
- Odd numbers, line endings and encodings; the same content twice; links, pipes and a full disk; a
  review list piped back in as decisions; marks.csv added to or replaced while it was read; and a
  kill during `--out`, which kept the old file and left a hidden partial one beside it.
- 2,000,000 students, by student, by paper and shuffled, each in about 0.5 s. Two cases are well
  outside README.md's times. With 36-character ids, paper by paper, a run took 13 s and 1.5 GB. With
  999 versions of most components, a valid run took 5 s, but finding a mistake on the last line took
  111 s, against 11 s with three versions. That isn't counted as a bug, since so many versions are
  unlikely.

## 2027-01-08, at f9a0305

No new bug was found. A second `--decisions` still drops the first file.

### For the owner to decide
Each of these follows README.md or NOTES.md, but could hurt a student. The examples start from demo/.
1. **An excused absence can count for less than a raw mark of zero,** if that scales above 0. Anchor
   calculus at 0 -> 30, and give a student 16 in algebra A and 4 in the project. Excused from calculus,
   they get 20.00, and with a raw 0 in it, 23.50. Neither is listed for review. Rule 2 only covers
   zero on the common scale. Should an estimate have to beat the paper's lowest scaled mark?
2. **Skipping work with no excuse can beat doing it.** Let Maths need 40% completed, and take a student
   with 80 in algebra A who's excused from calculus. With 4 in the project they get 69.23, a C. If
   they're `absent` from it they get 75.00, a B, since only work that was sat lowers the estimate.
3. **An award outlives the excuse that it was given for.** Award 1004 90 in Maths, and then correct both
   of their `excused` rows to `absent`. It stays `90.00,A,awarded`, and isn't listed for review.
4. **A raise lapses even if the student did nothing worse.** Raise 1003's Maths to C, and revise algebra
   B's anchor at 30 from 50 to 51. Their own mark rises to 49.72, so they go down to D. Under
   `cohort_adjusted`, another student's late mark can undo a raise too. Both count as lapses.
5. **A cohort mean can rest on one student.** Excuse 1001 from the oral, and give 1003, who alone sat
   it, 9. 1002's English goes from 61.93, a C, to 45.63, a D, with no review. The explanation doesn't
   say how many sat it.
6. **An invisible character makes another student,** and hides a second mark. Add the row
   `1003,Maths,algebra,B,35` after a byte-order mark, as joining two exports can. 1003 keeps 49.33, and
   another "1003" goes to review. A no-break space after an id also splits a student in two.
7. **A folder that's replaced as a run starts can give a result from neither version.** In a copy, start
   Maths B at 75 and give 1001 57 in algebra. The old folder gives 73.27, B, and the new one 73.77, C.
   Switching a link to the new one within 2 ms of the start gave 73.77, B, with exit 0, in 34 of 1,000
   runs. Each file was whole, and the window is tiny, so it isn't counted as a bug.

### What was tried
- About 60,000 generated copies of marks.csv, most with a byte or two damaged, against a new strict
  parser, on 1 to 192 cores. Both refused the same files, and gave the same marks in the same order for
  the other 17,000. They had damage at the edge of a block, quoted notes full of valid rows, rows longer
  than a block, 70,000 blank rows together, and papers with names such as `absent` and `10`.
- All 27,144 sums in 7,981 explanations, done again in exact fractions, and each explanation's mark,
  band or reason against `results`.
- 360,000 review rows fed back as decisions, with quotes, formula signs, line breaks and invisible
  characters in their ids, courses and bands. Each reached its own result.
- Odd command lines, paths and awards; files with only a header; a slow pipe in and out; and `--out`
  with two runs at once, a private file, a size limit, and an input reached by a link or standard input.
- 2,000,000 students with extra columns (5.7 GB, 3 s), ten-digit ids (4 s), a stray quote, only CRs, and
  all 12,000,000 results as a sheet of blank decisions (5 s).
- Two unlikely loads are costly, and aren't counted as bugs. At full size with 2,000 courses, a valid run
  took 1 s, but finding a mistake on the last line took 109 s (21 s with 300 courses). One course of 100
  components and 100,000 students, shuffled (0.3 GB), took 0.7 GB on 4 cores, but 5.3 GB with
  `STET_CORES=64`.
