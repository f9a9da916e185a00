#!/usr/bin/env python3
"""Bills far more than a small firm would have: 2,000 customers with ten years to catch up on."""
import json
import os
import subprocess
from decimal import Decimal

CUSTOMERS = 2000


def write_agreements(last_line, firm_lines=""):
    with open("agreements.txt", "w") as file:
        file.write(f"firm Northwind\n{firm_lines}currency EUR\n")
        for number in range(CUSTOMERS):
            file.write(f"customer c{number} Customer {number}\nagreement web monthly\n")
            file.write(f"2010-01-31 start Basic at 999999999.99\n{last_line}\n")


def run(*arguments, exit_code=0):
    command = [os.environ["PROGRAM"], *arguments, "--today", "2020-01-30"]
    result = subprocess.run(command, capture_output=True, text=True)
    assert result.returncode == exit_code, result.stderr
    return result.stdout if exit_code == 0 else result.stderr


def total(periods):
    return f"{Decimal('999999999.99') * periods * CUSTOMERS:,}"


write_agreements("")
assert f"Would issue 2,000 invoices for EUR {total(120)}." in run("preview")
refusal = run("issue", exit_code=1)
assert all(f" c{number}/web from 2010-01-31" in refusal for number in range(CUSTOMERS))
assert "--allow-old" in refusal
assert f"Issued 2,000 invoices for EUR {total(120)}." in run("issue", "--allow-old")

write_agreements("2019-01-31 cancel")
assert f"Issued 2,000 credit notes for EUR {total(12)}." in run("issue", "--allow-old")
assert run("issue") == "Nothing to issue through 2020-01-30.\n"

with open("history.json") as file:
    assert len(json.load(file)["documents"]) == len(os.listdir("issued")) == 2 * CUSTOMERS

# The firm backdates a tax at the highest rate, so all that stands is credited and invoiced afresh.
# By now it has the longest terms and payment details too, which only the new invoices show.
write_agreements(
    "2019-01-31 cancel",
    "terms 365\npay Quay Bank\npay Account 4417\ntaxed VAT\ntax VAT\n2010-01-01 rate 100\n",
)
assert (
    f"Issued 2,000 invoices for EUR {total(2 * 108)} and 2,000 credit notes for EUR {total(108)}."
    in run("issue", "--allow-old")
)
assert run("issue") == "Nothing to issue through 2020-01-30.\n"

for name in os.listdir("issued"):
    with open(f"issued/{name}") as file:
        closing = file.read().split("\n\n")[4:]
    if name > f"INV-{CUSTOMERS:06}.txt":
        assert closing == ["Payment is due by 2021-01-29.\nPay:  Quay Bank\n      Account 4417\n"]
    else:
        assert closing == []

tax_return = run("tax", "--from", "2020-01-01", "--to", "2020-03-31")
assert [" ".join(line.split()) for line in tax_return.splitlines()] == [
    f"VAT at 100% on {total(108)} {total(108)}",
    "No tax on 0.00 0.00",
    f"Total tax EUR {total(108)}",
]
