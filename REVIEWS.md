# Reviews

## 2027-01-08, at 32d3e69

### Bug: a second `--decisions` silently drops the first file
`review` leaves out decided results, so a panel's second meeting makes a second file.

    first.csv:   student,course,mark,band,decision,award,note
                 1003,Maths,49.33,D,raise,,re-read
    second.csv:  student,course,mark,band,decision,award,note
                 1004,Maths,,,award,62.5,trial

    markscale results demo --decisions first.csv --decisions second.csv

- **Right answer:** exit 2 for a bad command line, or both files applied, which gives
  `1003,Maths,50.00,C,raised,re-read`. Rule 6 says that no row is skipped or overridden.
- **What it did:** exit 0 with `1003,Maths,49.33,D,graded,`, a band below the panel's. The only sign
  is the count in `1 decided, 0 lapsed`.
- **It can also lose that file.** With `--out first.csv` added, it exits 0 and replaces the panel's
  decisions with the results. NOTES.md says that `--out` refuses to overwrite them.

No bug was found with each option given once.

### For the owner to decide
Each of these follows README.md or NOTES.md, but could hurt a student. The examples are from demo/.
1. **A whole mark isn't always the nearest, or whole,** though the ticket asks for both (see the open
   questions in NOTES.md). 1003's English is explained as 49.87 and then `Whole mark: 49`, with no
   reason given. If B starts at 73.25, 73.27 gives 74. In a band from 78.25 to below 78.75, 78.40
   stays 78.40, and the summary doesn't warn whoever prints the certificates.
2. **A withheld result is issued once it has a mark.** Withhold 1005's English, and then supply 20 for
   the oral. `results` gives `86.55,A,graded,decision lapsed`. It's listed for review, but someone
   who prints certificates from the mark and band wouldn't see that.
3. **An award has a floor, but no ceiling below `top_mark`.** 1005's English can come to at most 94.55
   with full marks in the missing oral. An award of 100 is applied.
4. **Two stray quotes swallow a row.** If a hand-typed sheet has the ditto mark `"` as the note on two
   rows running, that's valid CSV, and the second row becomes the first one's note. Of two raises
   for 1003, English stayed a D, with exit 0. Refusing a line break in a note would catch it.
5. **A file cut just after a line ending is graded,** as the owner has already accepted. It also
   changes results whose own rows are all there. With the first 11 lines of marks.csv, 1002's English
   goes from 61.93 to 62.40, through the cohort means. If bands.csv runs from the lowest band up and
   loses its last two lines, 1001's 78.40 in English is a C.

### What was tried
- About 1,370 generated departments, against a new reference written from README.md. It checked
  each report's rows and the explanations' whole marks, with and without decisions and
  `--whole-marks`, on 1 to 16 cores. They had up to 40 components and 30,000 students, top marks from
  0.01 to 1000, cutoffs between whole numbers, awards at their floor, many orders of rows, blank rows,
  and names that look like formulas or rows. A second or invalid mark was always refused.
- Odd numbers, line endings and encodings; the same content twice; links, pipes and a full disk; a
  review list piped back in as decisions; marks.csv added to or replaced while it was read; and a
  kill during `--out`, which kept the old file and left a hidden partial one beside it.
- 2,000,000 students, by student, by paper and shuffled, each in about 0.5 s. Two cases are well
  outside README.md's times. With 36-character ids, paper by paper, a run took 13 s and 1.5 GB. With
  999 versions of most components, a valid run took 5 s, but finding a mistake on the last line took
  111 s, against 11 s with three versions. That isn't counted as a bug, since so many versions are
  unlikely.
