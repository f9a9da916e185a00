# Notes

## Rules that must always hold
1. After a run, my invoices minus my credit notes equal what my agreements now say, to the cent,
   both before tax and with it. Each period's tax is its rate on its cost, despite any corrections,
   and nothing stays billed under any other tax or rate.
2. Tax is only credited under the name and rate at which it was invoiced, and never more than was
   invoiced.
3. If I'm billed on the 31st, I'm billed on the last day of a shorter month, and then on the 31st
   again. No day falls in two of my periods, or in none.
4. I pay for each day at the price that applied on that day, and nothing for a day that's paused or
   cancelled. A whole period at one price costs exactly that price, before tax.
5. An invoice's due date is its own date plus its customer's terms, which are their own or else the
   firm's. With no terms it has no due date, and a credit note never has one. Terms and payment
   details never change an amount.
6. An invoice or a credit note that I've been issued never changes, even in its layout, and never
   disappears.
7. No number is skipped or used twice, and no period is billed twice, even after a crash or when
   runs overlap on one machine's history. Running again straight away issues nothing.
8. A preview changes nothing, and shows just what a run would issue.
9. No run invoices or credits a period that ended more than 180 days before its date, unless it was
   given the option that allows it. `--allow-old` and `--credit-removed` only decide whether a run
   goes ahead, never what it issues.
10. A return only succeeds if it has read a history, and it equals the issued documents, so returns
    for adjoining ranges add up to the return for the whole. Asking for it changes nothing.
11. A name, an address or a line of payment details is printed whole, or the run is refused.
12. A dated line that gives `at` and a price twice, outside a comment, is refused.

## Other rules
Reading the agreements:
- Any mistake stops the whole run, and the first one found is reported.
- Years run from 0001 to 9998. A price has only digits and at most two decimal places, and a rate
  only digits, with no `%`. The days of `terms` may have leading zeros.
- Words are matched exactly, so the tax `VAT` isn't `vat`, and a plan may be called
  `Desk At 12 High St`.
- A customer's `terms` go above their first agreement. A `tax` heading ends the customer above it,
  so an `agreement` can't come next. `currency` isn't a heading, so a `terms` or a `pay` after it is
  still under the heading above.
- A `taxed` line has to name a tax even if it covers no agreement, and an agreement needs one even
  if it ended before any tax began.

Periods and amounts:
- An agreement's first period comes due on the day that it starts. A later one comes due on its
  first day, and changes that are already entered for later in that period count at once.
- A pause moves neither the billing day nor the day on which a period comes due.
- Editing an agreement's frequency or billing day credits the old periods in full, and invoices the
  new ones.
- Half a cent rounds up, once for each period's cost, and once for the tax on that cost. So a row's
  tax, which is the sum of its lines', may not be just its rate on the row's amount.
- A correction's tax is the gap between the period's tax now and the tax that stands billed for it.
  A period that's no longer due gets back just the tax that it was billed.

Documents and returns:
- A customer's invoice and credit note from one run are never netted against each other.
- A document has a line for each period that it bills. One that costs nothing, or whose cost and tax
  haven't changed, gets no line. So a new name or address alone issues nothing.
- If a billed period's tax changes name or rate, or it gains or loses one, both the credit's line
  and the new invoice's say so. If the period now costs nothing, there's only the credit, which is
  explained by that.
- An invoice that corrects or replaces an earlier one is due from its own date.
- A firm that deregisters can add a rate of 0, but its documents then still name the tax.
- A return's range may have any date. The return ignores `--today`, and counts a document whose file
  is missing.

Refusals:
- `preview` accepts a date after the machine's own. Like `issue`, it refuses a date before the
  latest document's, and a currency other than that document's.
- A line's age counts from its period's last day, even if the agreement was cancelled before that.
  The warning gives the period's first day, even if the agreement started after that.

The folder:
- A first run needn't be asked for. If the history and the files in `issued/` are all lost, billing
  starts over from number 1.
- The history's checksum ignores its spacing and line endings. A document's file has to match its
  record byte for byte, so even a note such as "Paid" stops every command.
- Files in `issued/` that aren't named like a document are ignored. A name needn't have six digits
  to count, so `INV-2026.txt` is taken for invoice 2026.
- Every command stops if `history.json`, `issued/` or a document's file is there but can't be read,
  as with a link that leads nowhere.
- `issue` names each document before it writes its file, and stops if it can't print the names. Any
  file that's missing from `issued/` is named as missing by the next `issue`, and written again. So
  copy the files out to send them, and don't move them.
- If `issued/` is moved or replaced after a run has saved the history, the run's files go with it.
- A hard link to `history.json` only stops an `issue` that has something to issue.
