#!/usr/bin/env python3
"""Times each command of $PROGRAM on two million students, without a panel's decisions and with
600,000, and checks that both orders of the rows give the same report rows. Usage: full_size.py
FOLDER. The load is made there once, and takes 3 GB."""
import os
import subprocess
import sys
import time
from itertools import chain, islice, product

ORDERS = ("by_student", "by_paper")
RUNS = 5
DECISIONS = 600_000


def run(arguments):
    """Returns the seconds and the peak megabytes of one run, whose output is thrown away."""
    start = time.monotonic()
    child = subprocess.Popen(arguments, stdout=subprocess.DEVNULL, stderr=subprocess.DEVNULL)
    _, status, usage = os.wait4(child.pid, 0)
    assert status == 0, arguments
    return time.monotonic() - start, usage.ru_maxrss // 1024


def digest_in_any_order(arguments):
    with subprocess.Popen(arguments, stdout=subprocess.PIPE, stderr=subprocess.DEVNULL) as child:
        return sum(map(hash, child.stdout))


def report_rows(command):
    arguments = [os.environ["PROGRAM"], command, f"{folder}/by_student"]
    with subprocess.Popen(arguments, stdout=subprocess.PIPE, text=True) as child:
        next(child.stdout)
        yield from (line.split(",")[:4] for line in child.stdout)


def write_decisions(path):
    """Decides the review list, and makes up the number with decisions on top marks, which lapse."""
    top_marks = (row for row in report_rows("results") if row[3] == "Band 6")
    with open(path, "w") as file:
        file.write("student,course,mark,band,decision,award,note\n")
        for number, row in enumerate(islice(chain(report_rows("review"), top_marks), DECISIONS)):
            choices = ("confirm,", "raise,") if row[2] else ("award,50", "withhold,")
            file.write(f'{",".join(row)},{choices[number % 2]},"re-read, case {number}"\n')
    assert number + 1 == DECISIONS


folder = sys.argv[1]
if not os.path.exists(f"{folder}/by_paper/marks.csv"):
    subprocess.run([sys.executable, f"{os.path.dirname(__file__)}/make_load.py", folder], check=True)
with open(f"{folder}/by_student/marks.csv") as marks:
    student = marks.readlines(100)[1].split(",")[0]

write_decisions(f"{folder}/panel.csv")

commands = (["results"], ["review"], ["compare", f"{folder}/by_paper/revised.csv"],
            ["explain", student], ["results", "--whole-marks"],
            ["explain", student, "--whole-marks"])
for options, (command, *rest) in product(([], ["--decisions", f"{folder}/panel.csv"]), commands):
    digests = set()
    for order in ORDERS:
        arguments = [os.environ["PROGRAM"], command, f"{folder}/{order}", *rest, *options]
        seconds, megabytes = sorted(run(arguments) for _ in range(RUNS))[RUNS // 2]
        flags = [word for word in arguments if word.startswith("--")]
        print(f"{command:8} {order:11} {seconds:6.3f} s {megabytes:5} MB", *flags, flush=True)
        digests.add(digest_in_any_order(arguments))
    assert len(digests) == 1, f"{command} depends on the order of the rows"
