#!/usr/bin/env python3
# Runs the built program on a large random scenario, and checks what it prints against the spec.
# usage: large.py [EDITS [RESHAPES]]
import os
import random
import re
import subprocess
import sys

EDITS = int(sys.argv[1]) if len(sys.argv) > 1 else 200_000
RESHAPES = int(sys.argv[2]) if len(sys.argv) > 2 else 300
READERS = 8
MS_PER_RESHAPE = 2000
rng = random.Random(1)


def title(number):
    return f"P{number:05}"


def write_edits():
    pages = [title(rng.randrange(20_000)) for _ in range(EDITS)]
    with open("edits", "w") as file:
        for number, page in enumerate(pages):
            print(f"{number * RESHAPES * MS_PER_RESHAPE // EDITS}ms {page}", file=file)
    return pages


# Returns each log's parents.
def write_script():
    parents, open_logs, lines = {"all": []}, [("all", 0, 20_000)], []
    for step in range(RESHAPES):
        at = f"{step * MS_PER_RESHAPE}ms"
        lane = rng.randrange(len(open_logs))
        name, low, high = open_logs[lane]
        if rng.random() > len(open_logs) / 30 and high - low > 1:
            middle, left, right = rng.randrange(low + 1, high), f"a{step}", f"b{step}"
            lines.append(f"{at} split {name} at {title(middle)} into {left} {right}")
            open_logs[lane:lane + 1] = [(left, low, middle), (right, middle, high)]
            parents[left] = parents[right] = [name]
        elif lane + 1 < len(open_logs):
            other, _, end = open_logs[lane + 1]
            lines.append(f"{at} merge {name} {other} into m{step}")
            open_logs[lane:lane + 2] = [(f"m{step}", low, end)]
            parents[f"m{step}"] = [name, other]
        fault = rng.choice(["crash", "disconnect"] + ["restart", "reconnect"] * 3)
        lines.append(f"{at} {fault} r{rng.randrange(2, READERS + 1)}")
    with open("script", "w") as file:
        print("\n".join(lines), file=file)
    return parents


# Returns how many edits were lost in gaps.
def check_run(pages, parents, retention, repair=False):
    options = f"--readers {READERS} --batch 100 --loss 10 --retention {retention} --applied"
    command = [os.environ["PROGRAM"], "edits", "script", *options.split()] + ["--repair"] * repair
    run = subprocess.run(command, capture_output=True, text=True)
    copies, finished, applied, lost, skipped = {}, set(), 0, 0, 0
    for line in run.stdout.splitlines():
        if found := re.search(r"(applies from|refreshes in) (\w+): #(\d+) (\w+)", line):
            log, number, page = found[2], int(found[3]), found[4]
            assert pages[number - 1] == page and number > copies.get(page, 0), line
            assert log not in finished, line
            copies[page] = number
            applied += found[1] == "applies from"
        elif found := re.search(r"skips from \w+: #(\d+) (\w+)", line):
            assert repair and copies[found[2]] >= int(found[1]), line
        elif found := re.search(r"begins (\w+)", line):
            assert finished.issuperset(parents[found[1]]), line
        elif found := re.search(r"finishes (\w+)", line):
            finished.add(found[1])
        elif found := re.search(r"reports a GAP in \w+: ([\d,]+)", line):
            lost += int(found[1].replace(",", ""))
        elif repair and (found := re.search(r"applied, ([\d,]+) skipped", line)):
            skipped = int(found[1].replace(",", ""))
    assert applied + skipped + lost == EDITS, (applied, skipped, lost, run.stderr)
    assert finished == {parent for each in parents.values() for parent in each}
    assert run.returncode == (0 if not lost else 4 if repair else 1)
    if repair:
        assert copies == {page: number for number, page in enumerate(pages, 1)}
        assert run.stdout.endswith(f"{len(copies):,} pages: {len(copies):,} up to date, 0 stale\n")
    return lost


# Ten edits a second to 2,000 pages, with fetches paused for the first five minutes of a repair. The
# fetches then take less than the retention, so one repair is enough.
def check_long_repair():
    with open("edits", "w") as file:
        for number in range(9000):
            print(f"{number * 100}ms {title(rng.randrange(2000))}", file=file)
    with open("script", "w") as file:
        print("200s crash r1\n200s pause fetches\n280s restart r1\n580s resume fetches", file=file)
    options = "--readers 1 --retention 60s --loss 0 --repair"
    command = [os.environ["PROGRAM"], "edits", "script", *options.split()]
    run = subprocess.run(command, capture_output=True, text=True)
    assert run.returncode == 4 and run.stdout.endswith(" 0 stale\n"), run.stderr
    [position] = re.findall(r"repairs all up to position (\d+)", run.stdout)
    assert int(position) > 5800 and run.stdout.count("reports a GAP") == 1


pages, parents = write_edits(), write_script()
assert check_run(pages, parents, retention="24h") == 0
assert check_run(pages, parents, retention="4s") > 0
assert check_run(pages, parents, retention="4s", repair=True) > 0
check_long_repair()
