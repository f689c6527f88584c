#!/usr/bin/env python3
"""Times the working tree against an earlier commit, on the cases in hosts/cpp/timed_cases.cpp.

It fails if a case's answers differ, or if it's slower by more than the noise between two runs of the
earlier version. It takes about a quarter of an hour, needs Linux, and runs in the package's folder.
"""
import argparse
import os
import random
import statistics
import subprocess
import sys
import tempfile

CASES = ["rain", "no-dry-days", "damp-alone", "house", "repair"]
SEEDS = [str(seed) for seed in range(9)]

# Where a loop lies in memory can change its time, so each version is linked at several addresses.
PADDINGS = [64 + 576 * step for step in range(8)]


def shell(command):
    subprocess.run(command, shell=True, check=True, stdout=subprocess.DEVNULL)


def build(source, out):
    """Returns a program for each link address."""
    shell(f"cd {source} && stet build --lib c earthwall.stet -o {out}")
    shell(f"cd {out} && cc -O2 -c earthwall_rt.c earthwall_try.c")
    shell(f"c++ -std=c++20 -O2 -isystem {out} -c hosts/cpp/timed_cases.cpp -o {out}/cases.o")
    for padding in PADDINGS:
        shell(f"""cd {out} && echo 'asm(".text; .skip {padding}");' | cc -x c -c - -o padding.o""")
        shell(f"cd {out} && c++ cases.o padding.o earthwall_rt.o earthwall_try.o libearthwall.a -pthread -o {padding}")
    return [f"{out}/{padding}" for padding in PADDINGS]


def time_once(programs, case, in_turns):
    """Returns each program's time. Sharing one core, they all meet the same load from the machine."""
    runs = {}
    for index in random.sample(range(len(programs)), len(programs)):
        runs[index] = subprocess.Popen([programs[index], case], stdout=subprocess.PIPE, text=True)
        if in_turns:
            runs[index].wait()

    outputs = [runs[index].communicate()[0].split() for index in sorted(runs)]
    if any(run.returncode != 0 for run in runs.values()):
        sys.exit(f"{case} failed")
    if any(output[1:] != outputs[0][1:] for output in outputs):
        sys.exit(f"{case} has different answers")
    return [float(output[0]) for output in outputs]


def keeps_its_speed(case, old, new, options):
    pairs = list(zip(old, new)) * 2
    turns = [time_once([before, before, now], case, options.in_turns) for before, now in pairs]
    change = statistics.median(now / before - 1 for before, _, now in turns)

    # Two runs of one version are this close in three turns out of four.
    noise = statistics.quantiles(abs(again / before - 1) for before, again, _ in turns)[2]

    medians = "".join(f"{statistics.median(times):10.2f}" for times in zip(*turns))
    print(f"{case:12}{medians}{change:+9.1%}{noise:8.1%}{'  slower' if change > noise else ''}", flush=True)
    return change <= noise


def main():
    parser = argparse.ArgumentParser(description=__doc__)
    parser.add_argument("cases", nargs="*", default=CASES + SEEDS, help="names of cases, or seeds to draw them from")
    parser.add_argument("--against", default="97723c9", help="the commit whose speed is to be kept")
    parser.add_argument("--in-turns", action="store_true", help="run one at a time, for true times but more noise")
    options = parser.parse_args()

    with tempfile.TemporaryDirectory() as folder:
        shell(f"mkdir {folder}/source && git archive {options.against} | tar -x -C {folder}/source")
        old, new = build(f"{folder}/source", f"{folder}/old"), build(".", f"{folder}/new")
        os.sched_setaffinity(0, {max(os.sched_getaffinity(0))})
        print(f"{'Median ms':12}{'before':>10}{'again':>10}{'now':>10}{'change':>9}{'noise':>8}")
        verdicts = [keeps_its_speed(case, old, new, options) for case in options.cases]
    sys.exit(0 if all(verdicts) else 1)


main()
