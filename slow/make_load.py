"""Makes up a state's marks, for timing. Each student takes six of 60 courses, and each course has four
components in three versions. FOLDER/by_student and FOLDER/by_paper get the same marks in two orders.
Usage: python3 make_load.py FOLDER [STUDENTS], where STUDENTS is 2,000,000 if it's left out."""
import os
import random
import sys
from array import array

SUBJECTS = ("English Maths Biology Chemistry Physics History Geography Economics Business Legal "
            "Music Drama Art French Japanese Design Software Health Dance Latin").split()
COURSES = [subject + level for level in ("", " 2", " Ext") for subject in SUBJECTS]
WEIGHTS = {"exam": 40, "trial": 25, "project": 20, "oral": 15}
VERSIONS = "ABC"
MARKS_HEADER = "student,course,component,version,mark"


def write(path, header, lines):
    with open(path, "w") as file:
        file.write(header + "\n")
        file.writelines(lines)


def anchor_lines(rng, papers):
    for (course, component, version), full_marks in papers.items():
        raws = [0, *sorted(rng.sample(range(1, full_marks), 5)), full_marks]
        scaled = [0, *sorted(rng.randint(1, 9999) for _ in range(5)), 10_000]
        for raw, mark in zip(raws, scaled):
            yield f"{course},{component},{version},{raw},{mark / 100:.2f}\n"


def write_scheme(folder, papers):
    rng = random.Random(1)
    os.makedirs(folder, exist_ok=True)
    write(f"{folder}/courses.csv", "course,top_mark,estimate,min_completed,borderline_margin",
          (f"{course},100,{('cohort_adjusted', 'own_average')[n % 2]},50,0.5\n"
           for n, course in enumerate(COURSES)))
    write(f"{folder}/weights.csv", "course,component,weight",
          (f"{course},{part},{weight}\n" for course in COURSES for part, weight in WEIGHTS.items()))
    write(f"{folder}/bands.csv", "course,band,from",
          (f"{course},Band {n + 1},{cutoff}\n" for course in COURSES
           for n, cutoff in enumerate((0, 50, 60, 70, 80, 90))))
    header = "course,component,version,raw,scaled"
    write(f"{folder}/anchors.csv", header, anchor_lines(rng, papers))
    revised = {paper: full for paper, full in papers.items()
               if paper[0] in COURSES[::6] and paper[1:] == ("exam", "B")}
    write(f"{folder}/revised.csv", header, anchor_lines(rng, revised))


def make_load(folder, students):
    rng = random.Random(2027)
    papers = {(course, component, version): rng.randint(40, 100)
              for course in COURSES for component in WEIGHTS for version in VERSIONS}
    # For each paper: the text of its rows, its full marks, and who sat it with what mark.
    sittings = {paper: (",".join(paper), full, array("I"), array("B"))
                for paper, full in papers.items()}
    choices = [[[sittings[course, component, version] for version in VERSIONS]
                for component in WEIGHTS] for course in COURSES]
    electives = [n for n in range(1, len(COURSES)) for _ in range(600 // (n + 2))]
    marks = [*map(str, range(101)), "excused", "absent"]

    def by_student():
        for student in rng.sample(range(10_000_000, 100_000_000), students):
            ability, taken = rng.random() * 0.7, {0: None}
            while len(taken) < 6:
                taken[rng.choice(electives)] = None
            for course in taken:
                for versions in choices[course]:
                    luck = rng.random()
                    text, full, ids, codes = versions[int(luck * 3e6) % 3]
                    if luck >= 0.001:
                        code = (101 if luck < 0.021 else 102 if luck < 0.026
                                else int((ability + rng.random() * 0.3) * (full + 1)))
                        ids.append(student)
                        codes.append(code)
                        yield f"{student},{text},{marks[code]}\n"

    def by_paper():
        for text, _, ids, codes in sittings.values():
            rows = [f"{student},{text},{marks[code]}\n" for student, code in zip(ids, codes)]
            rng.shuffle(rows)
            yield "".join(rows)

    for rows in (by_student, by_paper):
        write_scheme(f"{folder}/{rows.__name__}", papers)
        write(f"{folder}/{rows.__name__}/marks.csv", MARKS_HEADER, rows())


if __name__ == "__main__":
    make_load(sys.argv[1], int(sys.argv[2]) if len(sys.argv) > 2 else 2_000_000)
