#!/usr/bin/env python3
"""Starts two runs at once, in two folders that share one history."""
import os
import subprocess

# The long past makes a run last, so that two of them overlap.
CUSTOMERS = 100


def start(folder, today):
    command = [os.environ["PROGRAM"], "issue", "--allow-old", "--today", today]
    return subprocess.Popen(
        command, cwd=folder, stdout=subprocess.PIPE, stderr=subprocess.PIPE, text=True
    )


def finish(run):
    stdout, stderr = run.communicate(timeout=120)
    return subprocess.CompletedProcess(run.args, run.returncode, stdout, stderr)


def bill_january(folder):
    os.makedirs(folder)
    with open(f"{folder}/agreements.txt", "w") as file:
        file.write("firm Northwind\ncurrency EUR\n")
        for number in range(CUSTOMERS):
            file.write(f"customer c{number} C\nagreement w monthly\n2016-01-01 start Basic at 30\n")
    assert finish(start(folder, "2026-01-01")).returncode == 0


def issued_labels(result):
    return [line.split()[0] for line in result.stdout.splitlines() if line.startswith("INV-")]


bill_january("a")
os.mkdir("b")
for name in ["agreements.txt", "history.json"]:
    os.symlink(f"../a/{name}", f"b/{name}")

runs = [start("a", "2026-02-01"), start("b", "2026-03-01")]
labels = [label for run in runs for label in issued_labels(finish(run))]
assert len(labels) == len(set(labels)), "a number was used twice"
for folder in "ab":
    assert finish(start(folder, "2026-03-01")).returncode == 0
