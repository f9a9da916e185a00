#!/usr/bin/env python3
"""Starts runs at once, in folders that share one history by each kind of link."""
import glob
import itertools
import json
import os
import subprocess

# The long past makes a run last, so that two of them overlap.
CUSTOMERS = 100


def start(folder, today):
    command = [os.environ["PROGRAM"], "issue", "--allow-old", "--today", today]
    return subprocess.Popen(
        command, cwd=folder, stdout=subprocess.PIPE, stderr=subprocess.PIPE, text=True
    )


def finish(run):
    stdout, stderr = run.communicate(timeout=120)
    return subprocess.CompletedProcess(run.args, run.returncode, stdout, stderr)


def bill_january(folder):
    os.makedirs(folder)
    with open(f"{folder}/agreements.txt", "w") as file:
        file.write("firm Northwind\ncurrency EUR\n")
        for number in range(CUSTOMERS):
            file.write(f"customer c{number} C\nagreement w monthly\n2016-01-01 start Basic at 30\n")
    assert finish(start(folder, "2026-01-01")).returncode == 0


def issued_labels(result):
    return [line.split()[0] for line in result.stdout.splitlines() if line.startswith("INV-")]


def share(top, link, shares_issued):
    """Bills January in top/a, and gives top/b a link to its history, and top/c a link to that."""
    bill_january(f"{top}/a")
    for source, folder in ["ab", "bc"]:
        os.mkdir(f"{top}/{folder}")
        os.symlink("../a/agreements.txt", f"{top}/{folder}/agreements.txt")
        link(os.path.abspath(f"{top}/{source}/history.json"), f"{top}/{folder}/history.json")
        if shares_issued:
            os.symlink("../a/issued", f"{top}/{folder}/issued")


def run_at_once(top, folders):
    runs = [start(f"{top}/{folder}", f"2026-0{2 + at}-01") for at, folder in enumerate(folders)]
    return [finish(run) for run in runs]


def check_billed_once(top, results):
    """Checks these runs, and a later one on its own in each folder."""
    for result in results:
        assert result.returncode == 0 or (result.returncode, result.stdout) == (1, ""), result
    later = [finish(start(f"{top}/{folder}", "2026-04-01")) for folder in "abc"]
    labels = [label for result in results + later for label in issued_labels(result)]
    assert len(labels) == len(set(labels)), f"{top}: a number was used twice"
    assert all(result.returncode == 0 for result in later), later

    with open(f"{top}/a/history.json") as file:
        documents = json.load(file)["documents"]
    assert sorted(labels) == [f"INV-{each['number']:06}" for each in documents[CUSTOMERS:]]
    periods = [
        (each["customer"], line["period"]["from"]) for each in documents for line in each["lines"]
    ]
    assert len(periods) == len(set(periods)) == 124 * CUSTOMERS

    for each in documents:
        texts = []
        for path in glob.glob(f"{top}/?/issued/INV-{each['number']:06}.txt"):
            with open(path) as file:
                texts.append(file.read())
        assert texts == [texts[0]] * 3


for folders, shares_issued in itertools.product(["ab", "ba", "cba"], [False, True]):
    top = f"symbolic-{folders}-{shares_issued}"
    share(top, os.symlink, shares_issued)
    results = run_at_once(top, folders)
    assert any(result.returncode == 0 for result in results), results
    check_billed_once(top, results)

# A save would part a hard link's names, so every run is refused until the links are symbolic.
share("hard", os.link, shares_issued=False)
results = run_at_once("hard", "abc")
assert all(result.returncode == 1 and "hard link" in result.stderr for result in results), results
for folder in "bc":
    os.remove(f"hard/{folder}/history.json")
    os.symlink("../a/history.json", f"hard/{folder}/history.json")
check_billed_once("hard", results)
