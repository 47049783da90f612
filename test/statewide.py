#!/usr/bin/env python3
"""Runs the built program, $PROGRAM, on a made-up state, and compares every line of its reports with
a reference that's written here from README.md. Unlike the other tests, this runs real vector
instructions. It works in the current folder. An argument sets the number of students."""
import os
import random
import subprocess
import sys
import time
from bisect import bisect
from collections import Counter, namedtuple
from fractions import Fraction

STUDENTS = int(sys.argv[1]) if len(sys.argv) > 1 else 100_000
rng = random.Random(2027)

# Marks and weights are in hundredths. `papers` maps a component and a version to its anchors.
Course = namedtuple("Course", "name top rule minimum margin weights bands papers")
Result = namedtuple("Result", "mark band status reason")
Decision = namedtuple("Decision", "mark band action award note")


def show(hundredths):
    return f"{hundredths // 100}.{hundredths % 100:02}"


def make_anchors(full_marks, top):
    raws = [0, *sorted(rng.sample(range(1, full_marks), 4)), full_marks]
    scaled = sorted(rng.randint(0, top) for _ in range(4))
    return list(zip(raws, [rng.choice([0, 0, 0, scaled[0]]), *scaled, top]))


def make_course(number):
    top = rng.choice([5000, 10_000, 100_000])
    cuts = [0, *sorted(rng.sample(range(1, 10_000), rng.randint(2, 4))), 10_000]
    weights = {f"part{n}": cuts[n + 1] - cuts[n] for n in range(len(cuts) - 1)}
    papers = {(part, version): make_anchors(rng.choice([20, 80, 120]), top)
              for part in weights for version in "ABC"}
    bands = [top * percent // 100 for percent in (0, 50, 60, 70, 80, 90)]
    if number % 5 == 4:
        # These start between whole numbers, and the fourth band has none in it.
        bands[1:4] = [bands[1] + 25, bands[2] + 75, bands[3] + 10, bands[3] + 90]
    rule = ("own_average", "cohort_adjusted")[number % 2]
    return Course(f"Course {number}", top, rule, 5000, top // 200, weights, bands, papers)


def make_marks(courses):
    """Everyone takes the first course, and five others."""
    for student in range(30_000_000, 30_000_000 + STUDENTS):
        ability = rng.random()
        for course in [courses[0], *rng.sample(courses[1:], 5)]:
            for part in course.weights:
                luck, version = rng.random(), rng.choice("ABC")
                share = min(1, max(0, ability + rng.random() * 0.4 - 0.2))
                mark = int(share * course.papers[part, version][-1][0])
                if luck > 0.001:
                    mark = "excused" if luck < 0.03 else "absent" if luck < 0.04 else mark
                    yield student, course.name, part, version, mark


def write(path, header, rows):
    with open(path, "w") as file:
        file.write(header + "\n")
        file.writelines(",".join(map(str, row)) + "\n" for row in rows)


def write_anchors(path, courses):
    write(path, "course,component,version,raw,scaled",
          ((course.name, *paper, raw, show(scaled)) for course in courses
           for paper, anchors in course.papers.items() for raw, scaled in anchors))


def nearest(numerator, denominator):
    return (2 * numerator + denominator) // (2 * denominator)


def scale(anchors, raw):
    (x0, y0), (x1, y1) = next(pair for pair in zip(anchors, anchors[1:]) if raw <= pair[1][0])
    return nearest(*(y0 + Fraction(raw - x0, x1 - x0) * (y1 - y0)).as_integer_ratio())


def grade(course, work, means, floors):
    sat = {part: mark for part, mark in work.items() if isinstance(mark, int)}
    completed = sum(course.weights[part] for part in sat)
    if len(work) < len(course.weights):
        return Result(None, None, "review", "a mark is missing")
    if completed < course.minimum:
        return Result(None, None, "review", "too little completed work")

    lead = nearest(sum(course.weights[part] * (sat[part] - means[part]) for part in sat), completed)
    excused = [part for part in work if work[part] == "excused"]
    if any("absent" in work.values() or part not in means
           or min(means[part] + lead, course.top) <= floors[part] for part in excused):
        return Result(None, None, "review", "an excused absence can't be estimated")

    counted = sat | {part: min(means[part] + lead, course.top) for part in excused}
    mark = nearest(sum(course.weights[part] * counted[part] for part in counted), 10_000)
    band = sum(mark >= cutoff for cutoff in course.bands)
    return Result(mark, band, "estimated" if excused else "graded", "")


def grade_course(course, rows):
    """Returns each student's result, and their scaled work."""
    tables = {paper: [scale(anchors, raw) for raw in range(anchors[-1][0] + 1)]
              for paper, anchors in course.papers.items()}
    students, totals, counts = {}, Counter(), Counter()
    for student, _, part, version, mark in rows:
        if isinstance(mark, int):
            mark = tables[part, version][mark]
            totals[part] += mark
            counts[part] += 1
        students.setdefault(student, {})[part] = mark

    means = {part: nearest(totals[part], counts[part]) for part in counts}
    if course.rule == "own_average":
        means = dict.fromkeys(course.weights, 0)
    floors = {part: max(tables[part, version][0] for version in "ABC") for part in course.weights}
    return {student: (grade(course, work, means, floors), work) for student, work in students.items()}


def mark_and_band(result):
    return "," if result.mark is None else f"{show(result.mark)},{result.band}"


def review_cells(course, result):
    if result.mark is None:
        return f"{result.reason},,"
    if result.band < len(course.bands) and course.bands[result.band] - result.mark <= course.margin:
        return f"borderline,{result.band + 1},{show(course.bands[result.band] - result.mark)}"


def earned(course, work):
    return nearest(sum(course.weights[part] * mark
                       for part, mark in work.items() if isinstance(mark, int)), 10_000)


def decide(course, result, work, decision):
    """Returns None if the decision lapses."""
    if (result.mark, result.band) != (decision.mark, decision.band):
        return None
    if result.mark is not None and not review_cells(course, result):
        return None
    if decision.action == "withhold":
        return Result(None, None, "withheld", decision.note)

    if decision.action == "award":
        mark, status = decision.award, "awarded"
        must_exceed = "excused" in work.values() and mark != course.top
        if mark < earned(course, work) + must_exceed:
            return None
    elif decision.action == "raise":
        mark, status = min(cutoff for cutoff in course.bands if cutoff > result.mark), "raised"
    else:
        mark, status = result.mark, "confirmed"
    return Result(mark, sum(mark >= cutoff for cutoff in course.bands), status, decision.note)


def change(old, new):
    if old.band is None or new.band is None:
        return "from_review" if old.band is None else "to_review"
    return "up" if new.band > old.band else "down"


def run(*arguments, cores=None, summary=None):
    start = time.monotonic()
    settings = os.environ | ({"STET_CORES": str(cores)} if cores else {})
    done = subprocess.run([os.environ["PROGRAM"], *arguments], capture_output=True, text=True,
                          env=settings)
    print(f"{arguments[0]}: {time.monotonic() - start:.2f} s. {done.stderr.strip()}")
    assert done.returncode == 0
    assert summary in (None, done.stderr), f"expected {summary}"
    return done.stdout


def check(expected, *arguments, summary=None):
    report = run(*arguments, summary=summary)
    for cores in (1, 3, 8):
        assert run(*arguments, cores=cores, summary=summary) == report, f"it differs on {cores} cores"

    found = report.splitlines()[1:]
    for line, wanted in zip(found, expected):
        assert line == wanted, f"expected {wanted}, but got {line}"
    assert len(found) == len(expected) > 0


courses = [make_course(number) for number in range(100)]
revised = [course._replace(papers=course.papers | {
    ("part0", "B"): make_anchors(course.papers["part0", "B"][-1][0], course.top)})
    for course in courses[:40]]
marks = list(make_marks(courses))
write("courses.csv", "course,top_mark,estimate,min_completed,borderline_margin",
      ((c.name, show(c.top), c.rule, show(c.minimum), show(c.margin)) for c in courses))
write("weights.csv", "course,component,weight",
      ((c.name, part, show(weight)) for c in courses for part, weight in c.weights.items()))
write("bands.csv", "course,band,from",
      ((c.name, n + 1, show(cutoff)) for c in courses for n, cutoff in enumerate(c.bands)))
write_anchors("anchors.csv", courses)
write_anchors("revised.csv", revised)
print(f"{STUDENTS} students, {len(marks)} marks")


def grade_state(marks):
    """Yields each course and student, with their result and work before and after the revision."""
    rows_by_course = {course.name: [] for course in courses}
    for row in marks:
        rows_by_course[row[1]].append(row)

    for number, course in enumerate(courses):
        rows = rows_by_course[course.name]
        before = grade_course(course, rows)
        after = grade_course(revised[number], rows) if number < 40 else before
        for student in before:
            yield course, student, before[student], after[student]


def expected_reports(state, decisions):
    results, review, changes = [], [], []
    for course, student, (old, old_work), (new, new_work) in state:
        cells = review_cells(course, old)
        if decision := decisions.get((student, course.name)):
            new = decide(course, new, new_work, decision) or new
            if decided := decide(course, old, old_work, decision):
                old, cells = decided, None
            else:
                reason, rest = (cells or ",,").split(",", 1)
                old, cells = old._replace(reason=lapsed(old.reason)), f"{lapsed(reason)},{rest}"

        start = f"{student},{course.name},{mark_and_band(old)}"
        results.append(f"{start},{old.status},{old.reason}")
        if cells:
            review.append(f"{start},{old.status},{cells}")
        if new.band != old.band:
            changes.append(f"{start},{mark_and_band(new)},{change(old, new)}")
    return results, review, changes


def lapsed(reason):
    return f"{reason} (decision lapsed)" if reason else "decision lapsed"


def whole_marks_by_band(course):
    ends = [*course.bands[1:], course.top + 1]
    return [[number for number in range(0, end, 100) if number >= start]
            for start, end in zip(course.bands, ends)]


def with_whole_mark(row, choices):
    student, name, mark, band, rest = row.split(",", 4)
    if mark and (numbers := choices[name][int(band) - 1]):
        hundredths = int(mark.replace(".", ""))
        at = bisect(numbers, hundredths)
        nearby = numbers[max(at - 1, 0):at + 1]
        mark = min(nearby, key=lambda number: (abs(number - hundredths), -number)) // 100
    return f"{student},{name},{mark},{band},{rest}"


def check_whole_marks(results, status, *options):
    choices = {course.name: whole_marks_by_band(course) for course in courses}
    expected = [with_whole_mark(row, choices) for row in results]
    check(expected, "results", ".", "--whole-marks", *options)

    student, name, mark, *_ = next(row for row in expected if f",{status}," in row).split(",")
    text = run("explain", ".", student, "--whole-marks", *options)
    assert text.split(f", {name}\n")[1].split("\n\n")[0].splitlines()[-1] == f"  Whole mark: {mark}"


def make_decisions(state):
    """The panel sees some results under the revised anchors, and a few that aren't up for review."""
    for course, student, before, after in state:
        seen, work = rng.choice([before, before, after])
        if rng.random() < (0.9 if review_cells(course, seen) else 0.002):
            action = rng.choice(["award", "withhold"] if seen.mark is None else ["confirm", "raise"])
            award = earned(course, work) + rng.choice([-1, 0, 1, rng.randint(0, course.top)])
            yield (student, course.name), Decision(
                seen.mark, seen.band, action, min(max(award, 0), course.top), f"case {student}")


def check_decisions(state):
    decisions = dict(make_decisions(state))
    rows = [(*key, mark_and_band(d), d.action, show(d.award) if d.action == "award" else "", d.note)
            for key, d in decisions.items()]
    rng.shuffle(rows)
    write("panel.csv", "student,course,mark,band,decision,award,note", rows)
    results, review, changes = expected_reports(state, decisions)

    def count(lines, *words):
        return sum(f",{word}" in line for line in lines for word in words)

    def tally(side):
        held = sum(decide(course, *sides[side], decisions[student, course.name]) is not None
                   for course, student, *sides in state if (student, course.name) in decisions)
        return f"{held} decided, {len(decisions) - held} lapsed\n"

    option = ("--decisions", "panel.csv")
    graded = count(results, "graded", "estimated", "confirmed", "raised", "awarded")
    check(results, "results", ".", *option,
          summary=f"{graded} graded, {count(results, 'review')} sent to review\n{tally(0)}")
    check(review, "review", ".", *option,
          summary=f"{count(review, 'borderline')} borderline, "
                  f"{count(review, 'review')} with no mark\n{tally(0)}")
    check(changes, "compare", ".", "revised.csv", *option,
          summary=f"{len(changes)} would change band, "
                  f"{count(changes, 'down')} of them down\n{tally(1)}")

    student, name, mark, band, _, note = next(row for row in results if "awarded," in row).split(",")
    working = run("explain", ".", student, *option).split(f", {name}\n")[1].split("\n\n")[0]
    assert working.splitlines()[-1] == f"  Panel: awarded, {mark}, band {band} ({note})"

    run("results", ".", "--out", "results.csv", *option)
    with open("results.csv") as saved:
        assert saved.read().splitlines()[1:] == results

    check_whole_marks(results, "awarded", *option)


def with_blank_rows(rows):
    for row in rows:
        yield row
        if rng.random() < 0.1:
            yield rng.choices(["", "", "  ", '""', '" "'], k=rng.randint(1, 8))
    # A spreadsheet may export every row down to its last, so whole parts of the file are blank.
    yield from [[""] * 5] * 1_000_000


def check_commands(marks, has_blank_rows=False):
    write("marks.csv", "student,course,component,version,mark",
          with_blank_rows(marks) if has_blank_rows else marks)
    state = list(grade_state(marks))
    results, review, changes = expected_reports(state, {})
    check(results, "results", ".")
    check(review, "review", ".")
    check(changes, "compare", ".", "revised.csv")

    student, name, mark, band, *_ = next(row for row in results if "estimated," in row).split(",")
    assert f"= {mark}\n  Band: {band}," in run("explain", ".", student).split(f", {name}\n")[1]

    run("results", ".", "--out", "results.csv")
    with open("results.csv") as saved:
        assert saved.read().splitlines()[1:] == results

    check_whole_marks(results, "estimated")
    check_decisions(state)


def check_second_mark(row):
    with open("marks.csv", "a") as file:
        file.write(",".join(map(str, row)) + "\n")
    done = subprocess.run([os.environ["PROGRAM"], "results", "."], capture_output=True, text=True)
    assert (done.returncode, done.stdout) == (1, "") and "already has a mark" in done.stderr


def check_cut_short(last_line):
    os.truncate("marks.csv", os.path.getsize("marks.csv") - 2)
    done = subprocess.run([os.environ["PROGRAM"], "results", "."], capture_output=True, text=True)
    assert (done.returncode, done.stdout) == (1, "")
    assert f"marks.csv, line {last_line}: there's no line ending" in done.stderr


def add_huge_course():
    small = [f"Huge,part{number}" for number in range(1024)]
    papers = [f"{part},A" for part in small] + [f"Huge,last,v{number}" for number in range(512)]
    for path, rows in (("courses.csv", ["Huge,100,own_average,50,1"]),
                       ("bands.csv", ["Huge,pass,0"]),
                       ("weights.csv", [f"{part},0.09" for part in small] + ["Huge,last,7.84"]),
                       ("anchors.csv", [f"{paper},0,0\n{paper},65535,100" for paper in papers])):
        with open(path, "a") as file:
            file.writelines(row + "\n" for row in rows)


check_commands(marks)
check_second_mark(marks[0])
check_cut_short(last_line=len(marks) + 2)

# Some of the students again, paper by paper, with blank rows, and then with ids that aren't numbers.
by_paper = sorted((row for row in marks if row[0] % 4 == 0), key=lambda row: row[1:4])
check_commands(by_paper)
check_second_mark(by_paper[0])
check_commands(by_paper, has_blank_rows=True)
named = [(f"S{student}", *rest) for student, *rest in by_paper if student % 5 == 0]
check_commands(named)
check_second_mark(named[0])

# The same again by the plain reader and reports, since this course is too much to pack.
add_huge_course()
check_commands(named)
