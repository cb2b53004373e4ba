#!/usr/bin/env python3
"""Gives the built program, PROGRAM, large tables whose quotients are known from the textbooks."""
import itertools
import os
import subprocess


def check(elements, times, settings=""):
    names = {element: f"g{index}" for index, element in enumerate(elements)}
    with open("table.txt", "w") as file:
        print(settings, file=file)
        print("*", *names.values(), file=file)
        for a in names:
            print(names[a], *(names[times(a, b)] for b in names), file=file)
    command = [os.environ["PROGRAM"], "--check", "table.txt"]
    return subprocess.run(command, capture_output=True, text=True, timeout=60)


def lane_counts(elements, times):
    result = check(elements, times)
    assert result.returncode == 0, result.stderr
    return [int(line.split()[-2]) for line in result.stdout.splitlines()]


def shuffles(cards):
    return list(itertools.permutations(range(cards)))


def compose(a, b):
    return tuple(a[place] for place in b)


assert lane_counts(shuffles(4), compose) == [2, 6]
assert lane_counts(shuffles(6), compose) == [2]

# Eight switches have 417,199 normal subgroups, so the search mustn't list them all.
assert lane_counts(range(256), lambda a, b: a ^ b) == [2, 4, 8, 16, 32, 64, 128]

unwinnable = check(shuffles(5), compose, "lanes: 5")
assert unwinnable.returncode == 1 and unwinnable.stderr.endswith("can: 1, 2, 120\n"), unwinnable

one_typo = check(range(256), lambda a, b: 7 if (a, b) == (255, 254) else a ^ b)
assert one_typo.returncode == 1 and "isn't a group" in one_typo.stderr, one_typo
